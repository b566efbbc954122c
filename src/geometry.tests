test "a rotation with one face twisted isn't rigid" {
  solid = each(Solid.all)
  var rotation = copy solid.shape().rotations[0]
  expect is_rigid(solid, rotation)
  rotation[1].shift = (rotation[1].shift + 1) % solid.side_count
  expect not is_rigid(solid, rotation)
}
