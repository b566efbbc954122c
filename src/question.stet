// Makes a question: a pattern, one true view of the folded solid, and three false ones.
part comparison, diagnosis, hard, hard_search, replacement

import random { Rng }
import ./answer { Answer }
import ./decoration { Decoration, View, decorate, is_edge_possible, is_possible }
import ./edge_check
import ./geometry { is_rotation }
import ./net { Net, cut_sets, random_net, unfold }
import ./solid { Arrival, Edge, Rotation, Solid }
import ./symbol { Picture, Symbol }

// A flaw is at a place that can be seen, but the `other` place of a swap may be out of sight. A
// turn goes counterclockwise.
pub type Flaw =
  | swapped(place: Size, other: Size)
  | mirrored(place: Size)
  | turned(place: Size, steps: Int)

// `view` shows the solid after the rotation, with the flaw if there is one.
pub data Choice { rotation: Rotation, flaw: Flaw?, view: View }

// A standard question's false boxes can often be ruled out edge by edge, without folding. A hard
// one's never can, though README.md gives other shortcuts.
pub type Level = standard | hard

pub type Question {
  pub readonly seed: Int,
  pub readonly level: Level,
  pub readonly decoration: Decoration,
  pub readonly net: Net,
  pub readonly choices: List<Choice>,
  pub readonly answer: Answer,
}
  claim @choices.size == 4
  // The pattern is of the same solid as the boxes, and has a picture on each face.
  claim @net.solid == @decoration.solid and @decoration.pictures.size == @net.tiles.size
  // The answer can be folded from the pattern, and no other choice can.
  claim every at, choice in @choices { is_possible(@decoration, choice.view) == (at == @answer) }
  claim every at, choice in @choices { (choice.flaw is none) == (at == @answer) }
  // Each box differs from a true view of the solid by its flaw, and by nothing else.
  claim every choice in @choices { is_as_reported(@decoration, choice) }
  claim if @level is :hard { is_hard(@decoration, @net.cuts, @choices) }
  // No box of a hard question can be ruled out edge by edge.
  claim every choice in @choices {
    if @level is :hard { edge_check.has_matching(@decoration, @net.cuts, choice.view) }
  }

pub spec fn is_as_reported(decoration: Decoration, choice: Choice) -> Bool {
  is_rotation(decoration.solid, choice.rotation)
    and choice.view.size == decoration.solid.shown_count
    and (if choice.flaw is some(flaw) { is_in_sight(decoration.solid, flaw) })
    and every place, shown in choice.view {
      belongs_at(decoration, choice.rotation, choice.flaw, place, shown)
    }
}

// A flaw has to be at a place that can be seen, and has to do something there.
spec fn is_in_sight(solid: Solid, flaw: Flaw) -> Bool {
  match flaw {
    :swapped(place, other) => place < solid.shown_count and place < other < solid.shape().faces.size
    :mirrored(place) => place < solid.shown_count
    :turned(place, steps) => place < solid.shown_count and 0 < steps < solid.side_count
  }
}

// Whether this is the picture that the rotation and the flaw leave at a place.
spec fn belongs_at(
  decoration: Decoration,
  rotation: [Arrival],
  flaw: Flaw?,
  place: Int,
  shown: Picture,
) -> Bool {
  source = match flaw {
    some(:swapped(a, b)) if place == a => b
    some(:swapped(a, b)) if place == b => a
    else => place
  }

  right = true_picture(decoration, rotation, source) else return false
  is_flipped = flaw is some(:mirrored(at)) and at == place
  turn = if flaw is some(:turned(at, steps)) and at == place { steps } else { 0 }
  shown.symbol == right.symbol
    and (shown.is_mirrored != right.is_mirrored) == is_flipped
    and shown.base == (right.base + turn) % decoration.solid.side_count
}

// The picture that a rotation really brings to a place.
pub spec fn true_picture(decoration: Decoration, rotation: [Arrival], place: Int) -> Picture? {
  arrival = try rotation.get(place)
  if arrival.face < decoration.pictures.size { decoration.picture(arrival) } else { none }
}

type FlawKind = swapped | mirrored | turned

pub fn Question.new(solid: Solid, seed: Int, level: Level = :standard) -> Question {
  claim result.decoration.solid == solid and result.seed == seed and result.level == level

  match level {
    :standard => standard_question(solid, seed)
    :hard => hard_question(solid, seed)
  }
}

fn standard_question(solid: Solid, seed: Int) -> Question {
  claim result.decoration.solid == solid and result.seed == seed and result.level == :standard

  // Each solid has its own stream, or one seed would tend to give them all the same answer.
  var rng = random.stream(seed, Int(solid))
  net = random_net(solid, edit rng)
  decoration = decorate(solid, edit rng)

  // Only some faces can be mirrored, so that flaw has the first pick of the faces to show.
  mirrored = false_choice(decoration, :mirrored, [], edit rng)
  turned = false_choice(decoration, :turned, [mirrored], edit rng)
  swapped = false_choice(decoration, :swapped, [mirrored, turned], edit rng)
  var choices: List<Choice> = [mirrored, turned, swapped]
  rng.shuffle(edit choices)

  right = true_choice(decoration, choices, edit rng)
  answer = rng.below(4)
  choices.insert(answer, right)
  Question { seed, level: :standard, decoration, net, choices, answer }
}

fn true_choice(decoration: Decoration, others: [Choice], edit rng: Rng) -> Choice {
  claim result.flaw is none and is_possible(decoration, result.view)
  claim is_as_reported(decoration, result)

  proof geometry.only_rotations_are_listed(decoration.solid)
  rotations = decoration.solid.shape().rotations
  for at in shuffled_positions(rotations.size, edit rng) {
    view = decoration.view(rotations[at])
    if is_fresh(decoration, view, others) {
      return Choice { rotation: rotations[at], flaw: none, view }
    }
  }

  panic("each solid can show at least six sets of faces, and at most four are taken")
}

// A flaw that symmetry hides, or that another rotation explains, is passed over.
fn false_choice(decoration: Decoration, kind: FlawKind, others: [Choice], edit rng: Rng) -> Choice {
  claim result.flaw is not none and not is_possible(decoration, result.view)
  claim is_as_reported(decoration, result)

  proof geometry.only_rotations_are_listed(decoration.solid)
  rotations = decoration.solid.shape().rotations
  var flaws = flaws_of_kind(decoration.solid, kind)
  for at in shuffled_positions(rotations.size, edit rng) {
    // Shuffling only reorders them. The proof is much quicker for being told.
    invariant every flaw in flaws { is_in_sight(decoration.solid, flaw) }

    if not is_fresh(decoration, decoration.view(rotations[at]), others) { continue }
    rng.shuffle(edit flaws)
    for flaw in flaws {
      view = flawed_view(decoration, rotations[at], flaw)
      if is_fresh(decoration, view, others) and not decoration.can_show(view) {
        return Choice { rotation: rotations[at], flaw, view }
      }
    }
  }

  panic("an arrow and two lopsided symbols leave room for each kind of flaw")
}

fn shuffled_positions(count: Size, edit rng: Rng) -> List<Int> {
  var positions = List.filled_by(count, at => at)
  rng.shuffle(edit positions)
  positions
}

// No two choices show the same set of symbols, before or after their flaws. A pair that differed in
// one detail would hint that one of the two is the answer.
fn is_fresh(decoration: Decoration, view: [Picture], others: [Choice]) -> Bool {
  not others.any(other => {
    has_same_symbols(view, other.view) or has_same_symbols(view, decoration.view(other.rotation))
  })
}

fn flaws_of_kind(solid: Solid, kind: FlawKind) -> List<Flaw> {
  claim every flaw in result { is_in_sight(solid, flaw) }

  var flaws = List<Flaw>()
  for place in 0..solid.shown_count {
    match kind {
      :swapped => for other in place + 1..solid.shape().faces.size {
        flaws.push(:swapped(place, other))
      }
      :mirrored => flaws.push(:mirrored(place))
      :turned => for steps in 1..solid.side_count { flaws.push(:turned(place, steps)) }
    }
  }

  flaws
}

fn flawed_view(decoration: Decoration, rotation: Rotation, flaw: Flaw) -> View {
  proved require rotation.size == decoration.solid.shape().faces.size,
    is_in_sight(decoration.solid, flaw)
  claim result.size == decoration.solid.shown_count
  claim every place, shown in result { belongs_at(decoration, rotation, flaw, place, shown) }

  var pictures = rotation.map(arrival => decoration.picture(arrival))
  match flaw {
    :swapped(place, other) => pictures.swap(place, other)
    :mirrored(place) => pictures[place] = pictures[place].mirrored()
    :turned(place, steps) => {
      pictures[place] = pictures[place].turned(steps, decoration.solid.side_count)
    }
  }

  pictures.truncate(decoration.solid.shown_count)
  pictures
}
