// The symbols that decorate a solid, and the rule for when two pictures of them look the same.
import ./solid { SideCount }

pub type Family = arrow | lopsided | symmetric

// How many times a symbol looks the same in one full turn. The ring's 12 covers every turn that a
// square or a triangle can make.
pub type Order = Int where 1 <= it <= 12

// A symbol is handed if no turn makes it look like its mirror image. Each of the others is drawn
// with its left and right halves alike.
pub table Symbol | family: Family | order: Order | is_handed: Bool | title: Str {
  arrow          | :arrow         | 1            | false           | "straight arrow"
  bent_arrow     | :arrow         | 1            | true            | "bent arrow"
  double_arrow   | :arrow         | 2            | false           | "double arrow"
  flag           | :lopsided      | 1            | true            | "flag"
  letter_f       | :lopsided      | 1            | true            | "letter F"
  letter_j       | :lopsided      | 1            | true            | "letter J"
  letter_r       | :lopsided      | 1            | true            | "letter R"
  note           | :lopsided      | 1            | true            | "musical note"
  heart          | :symmetric     | 1            | false           | "heart"
  bolt           | :symmetric     | 2            | true            | "lightning bolt"
  clover         | :symmetric     | 3            | false           | "clover"
  propeller      | :symmetric     | 3            | true            | "propeller"
  cross          | :symmetric     | 4            | false           | "cross"
  pinwheel       | :symmetric     | 4            | true            | "pinwheel"
  ring           | :symmetric     | 12           | false           | "ring"
}

// A cross on a triangle, or a clover on a square, would seem to move by only 30 degrees when the
// face turns. That's too little to judge on a slanted face.
pub fn Symbol.suits(self, side_count: SideCount) -> Bool { @order <= 2 or @order % side_count == 0 }

pub type SideIndex = Int where 0 <= it <= 3

// A symbol on a face, standing upright on the side `base`. Mirroring swaps its left and right.
pub data Picture { symbol: Symbol, base: SideIndex, is_mirrored: Bool }

// Turns the picture counterclockwise by this many sides of its face.
pub fn Picture.turned(self, steps: Int, side_count: SideCount) -> Picture {
  Picture { ..self, base: (@base + steps).floor_mod(side_count) }
}

pub fn Picture.mirrored(self) -> Picture { Picture { ..self, is_mirrored: not @is_mirrored } }

// Returns the picture that looks like this one, and stands on the first side that it can.
pub fn Picture.simplified(self, side_count: SideCount) -> Picture {
  claim result.looks_like(self, side_count)

  for base in 0..@base {
    earlier = Picture { ..self, base }
    if earlier.looks_like(self, side_count) { return earlier }
  }

  self
}

pub fn Picture.looks_like(self, other: Picture, side_count: SideCount) -> Bool {
  @symbol == other.symbol
    and (@is_mirrored == other.is_mirrored or not @symbol.is_handed)
    and (@base - other.base) * @symbol.order % side_count == 0
}

// A turn leaves a picture unchanged exactly when it's a whole number of the symbol's own repeats.
pub proof fn only_symmetric_turns_go_unseen(picture: Picture, steps: SideIndex, sides: SideCount) {
  claim picture.turned(steps, sides).looks_like(picture, sides)
    == (steps * 360 / sides % (360 / picture.symbol.order) == 0)
}

pub proof fn only_handed_symbols_show_mirroring(picture: Picture, sides: SideCount) {
  claim picture.mirrored().looks_like(picture, sides) == not picture.symbol.is_handed
}
