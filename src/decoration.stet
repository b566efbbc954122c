// A solid with a picture on each face, and the views of it that are possible.
import random { Rng }
import ./geometry { is_rotation }
import ./solid { Arrival, Edge, Rotation, Solid }
import ./symbol { Family, Picture, Symbol }

// There's one picture for each face.
pub data Decoration { solid: Solid, pictures: List<Picture> }

// The pictures at the places that can be seen. A view may be false.
pub type View = List<Picture>

table symbol_count(solid: Solid, family: Family) -> Size {
  :tetrahedron | :lopsided => 2
  :tetrahedron | _         => 1
  :octahedron  | :lopsided => 4
  _            | _         => 2
}

// No symbol is used twice, so that the key can name a face by its symbol. Some are printed in
// mirror image, so that a backward letter doesn't give a false view away.
pub fn decorate(solid: Solid, edit rng: Rng) -> Decoration {
  claim result.solid == solid and result.pictures.size == solid.shape().faces.size

  var pictures = List<Picture>()
  for at, family in Family.all {
    invariant pictures.size == Family.all[..at].sum(done => symbol_count(solid, done))

    symbols =
      Symbol.all.filter(symbol => symbol.family == family and symbol.suits(solid.side_count))
    for symbol in rng.sample(symbols, symbol_count(solid, family)) {
      base = rng.below(solid.side_count)
      pictures.push(Picture { symbol, base, is_mirrored: rng.below(2) == 1 })
    }
  }

  rng.shuffle(edit pictures)
  Decoration { solid, pictures }
}

// Moves and turns the pictures at random, but in such a way that this view of them is true.
pub fn Decoration.rearranged_to_show(self, view: [Picture], edit rng: Rng) -> Decoration {
  claim result.solid == @solid and result.pictures.size == @solid.shape().faces.size

  var hidden = @pictures.filter(picture => not view.any(shown => shown.symbol == picture.symbol))
  rng.shuffle(edit hidden)
  for edit picture in hidden { picture.base = rng.below(@solid.side_count) }

  // A pattern's faces are drawn in order, so its source would give away a view of the first few.
  held = Decoration { solid: @solid, pictures: view + hidden }
  rotations = @solid.shape().rotations
  pictures = rotations[rng.below(rotations.size)].map(arrival => held.picture(arrival))
  Decoration { solid: @solid, pictures }
}

// Returns a face's picture as it stands at the place where a rotation brings it.
pub fn Decoration.picture(self, arrival: Arrival) -> Picture {
  // It still stands on the same side of its face, wherever that side has gone.
  spec printed = @pictures[arrival.face]
  claim result.symbol == printed.symbol and result.is_mirrored == printed.is_mirrored
  claim (result.base + arrival.shift) % @solid.side_count == printed.base % @solid.side_count

  @pictures[arrival.face].turned(-arrival.shift, @solid.side_count)
}

// Returns the face that has this picture's symbol.
pub fn Decoration.face_with(self, picture: Picture) -> Size {
  @pictures.find_where(printed => printed.symbol == picture.symbol)
    else panic("a view only has the pattern's symbols")
}

pub fn Decoration.view(self, rotation: Rotation) -> View {
  claim is_seen(self, rotation, result)

  rotation[..@solid.shown_count].map(arrival => @picture(arrival))
}

// Whether the solid can be held so that it looks like this view.
pub spec fn is_possible(decoration: Decoration, view: [Picture]) -> Bool {
  any rotation: Rotation {
    is_rotation(decoration.solid, rotation) and is_seen(decoration, rotation, view)
  }
}

pub spec fn is_seen(decoration: Decoration, rotation: [Arrival], view: [Picture]) -> Bool {
  view.size == decoration.solid.shown_count <= rotation.size and every place, shown in view {
    rotation[place].face < decoration.pictures.size
      and shown.looks_like(decoration.picture(rotation[place]), decoration.solid.side_count)
  }
}

pub fn Decoration.can_show(self, view: [Picture]) -> Bool {
  require view.size == @solid.shown_count
  claim result == is_possible(self, view)

  prove every rotation: Rotation {
    @solid.shape().rotations.has(rotation) == is_rotation(@solid, rotation)
  } by {
    geometry.rotations_are_exact(@solid, rotation)
  }

  proof geometry.only_rotations_are_listed(@solid)
  for rotation in @solid.shape().rotations {
    if @shows(rotation, view) { return true }
  }

  false
}

// Whether the solid can be held so that the two faces along this edge look like the view's.
pub spec fn is_edge_possible(decoration: Decoration, view: [Picture], edge: Edge) -> Bool {
  any rotation: Rotation {
    is_rotation(decoration.solid, rotation)
      and is_seen_at(decoration, rotation, view, edge.first.face)
      and is_seen_at(decoration, rotation, view, edge.second.face)
  }
}

spec fn is_seen_at(
  decoration: Decoration,
  rotation: [Arrival],
  view: [Picture],
  place: Int,
) -> Bool {
  shown = view.get(place) else return false
  arrival = rotation.get(place) else return false
  arrival.face < decoration.pictures.size
    and shown.looks_like(decoration.picture(arrival), decoration.solid.side_count)
}

pub fn Decoration.can_show_edge(self, view: [Picture], edge: Edge) -> Bool {
  claim result == is_edge_possible(self, view, edge)

  prove every rotation: Rotation {
    @solid.shape().rotations.has(rotation) == is_rotation(@solid, rotation)
  } by {
    geometry.rotations_are_exact(@solid, rotation)
  }

  for rotation in @solid.shape().rotations {
    if @shows_at(rotation, view, edge.first.face) and @shows_at(rotation, view, edge.second.face) {
      return true
    }
  }

  false
}

fn Decoration.shows_at(self, rotation: Rotation, view: [Picture], place: Size) -> Bool {
  claim result == is_seen_at(self, rotation, view, place)

  view[place].looks_like(@picture(rotation[place]), @solid.side_count)
}

pub fn Decoration.shows(self, rotation: Rotation, view: [Picture]) -> Bool {
  require view.size == @solid.shown_count <= rotation.size
  claim result == is_seen(self, rotation, view)

  for place, shown in view {
    if not shown.looks_like(@picture(rotation[place]), @solid.side_count) { return false }
  }

  true
}
