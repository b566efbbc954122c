// These hold the table of symmetries against the ink that's really drawn.
import ./portraits { Portrait, portraits }
import ./solid { SideCount }

// A regular face whose inscribed circle has radius 1.
fn face(side_count: SideCount) -> Polygon {
  reach = 1.0 / (tau / 2.0 / F64(side_count)).cos()
  repeated(side_count, [vec2(reach, 0.0)])
}

fn all_pictures(side_count: SideCount) -> List<Picture> {
  var pictures = List<Picture>()
  for symbol in Symbol.all.filter(symbol => symbol.suits(side_count)) {
    for base in 0..side_count {
      for is_mirrored in [false, true] { pictures.push(Picture { symbol, base, is_mirrored }) }
    }
  }

  pictures
}

// Returns whether there's ink at each point of a grid, which is offset to stay off straight edges.
fn ink(polygons: [Polygon]) -> List<Bool> {
  var grid = List<Bool>()
  for row in -16..16 {
    y = (F64(row) + 0.4321) / 16.0
    var crossings = List<F64>()
    for polygon in polygons {
      for i, a in polygon {
        b = polygon[(i + 1) % polygon.size]
        if (a.y < y) != (b.y < y) { crossings.push(a.x + (b.x - a.x) * (y - a.y) / (b.y - a.y)) }
      }
    }

    for column in -16..16 {
      grid.push(crossings.count(x => x < (F64(column) + 0.5678) / 16.0) % 2 == 1)
    }
  }

  grid
}

// Of the points where either picture has ink, the percentage where only one does.
fn difference(a: [Bool], b: [Bool]) -> Int {
  var either = 0, only_one = 0
  for i, has_ink in a {
    if has_ink or b[i] { either += 1 }
    if has_ink != b[i] { only_one += 1 }
  }

  (100 * only_one).ceil_div(either)
}

test "pictures that count as alike are drawn the same, and all others plainly differ" {
  side_count: SideCount = each(3, 4)
  pictures = all_pictures(side_count)
  inks = pictures.map(picture => ink(on_face(picture, face(side_count))))
  for i, a in pictures {
    for j, b in pictures[..i] {
      percent = difference(inks[i], inks[j])
      if a.looks_like(b, side_count) {
        expect (a, b, percent) == (a, b, 0)
      } else {
        expect (a, b, min(percent, 25)) == (a, b, 25)
      }
    }
  }
}

test "every picture stays inside its face" {
  side_count: SideCount = each(3, 4)
  for picture in all_pictures(side_count) {
    for polygon in on_face(picture, face(side_count)) {
      expect polygon.all(point => point.length() < 0.95)
    }
  }
}

test "a picture stands on its base, and isn't mirrored unless it says so" {
  square = points([(-1, -1), (1, -1), (1, 1), (-1, 1)])
  flag = Picture { symbol: :flag, base: 0, is_mirrored: false }
  tip = on_face(flag, square)[0][3]
  expect tip.x > 0.5 and tip.y > 0.0
  expect on_face(flag.mirrored(), square)[0][3].x < -0.5
  expect on_face(flag.turned(1, 4), square)[0][3].y > 0.5
}

// Draws a symbol upright in text. Characters are tall, so this takes every other row of its ink.
fn in_text(symbol: Symbol) -> Text {
  square = points([(-1, -1), (1, -1), (1, 1), (-1, 1)])
  grid = ink(on_face(Picture { symbol, base: 0, is_mirrored: false }, square))
  var rows = List<Text>()
  for row in reverse 1..15 {
    dots = grid[64 * row + 2..64 * row + 30]
    rows.push(dots.map(has_ink => if has_ink { "#" } else { "." }).join(""))
  }

  rows.join("\n")
}

test "each symbol is drawn as the portrait that has its name" {
  symbol = each(Symbol.all)
  expect portraits.filter(portrait => portrait.name == symbol.title)
    == [Portrait { name: symbol.title, color: color(symbol), drawing: in_text(symbol) }]
}
