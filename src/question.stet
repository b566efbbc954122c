// Makes a question: a pattern, one true view of the folded solid, and three false ones.
import random { Rng }
import ./decoration { Decoration, View, decorate, is_possible }
import ./geometry
import ./net { Net, random_net }
import ./solid { Rotation, Solid }
import ./symbol { Picture }

// A flaw is at a place that can be seen, but the `other` place of a swap may be out of sight. A
// turn goes counterclockwise.
pub type Flaw =
  | swapped(place: Size, other: Size)
  | mirrored(place: Size)
  | turned(place: Size, steps: Int)

// `view` shows the solid after the rotation, with the flaw if there is one.
pub data Choice { rotation: Rotation, flaw: Flaw?, view: View }

pub type Question {
  pub readonly seed: Int,
  pub readonly decoration: Decoration,
  pub readonly net: Net,
  pub readonly choices: List<Choice>,
  pub readonly answer: Size,
}
  claim @choices.size == 4 and @answer < 4
  claim @net.solid == @decoration.solid
  // The answer can be folded from the pattern, and no other choice can.
  claim every at, choice in @choices { is_possible(@decoration, choice.view) == (at == @answer) }
  claim every at, choice in @choices { (choice.flaw is none) == (at == @answer) }

type FlawKind = swapped | mirrored | turned

pub fn Question.new(solid: Solid, seed: Int) -> Question {
  // Each solid has its own stream, or one seed would tend to give them all the same answer.
  var rng = random.stream(seed, Int(solid))
  net = random_net(solid, edit rng)
  decoration = decorate(solid, edit rng)

  // Only some faces can be mirrored, so that flaw has the first pick of the faces to show.
  mirrored = false_choice(decoration, :mirrored, [], edit rng)
  turned = false_choice(decoration, :turned, [mirrored], edit rng)
  swapped = false_choice(decoration, :swapped, [mirrored, turned], edit rng)
  var choices: List<Choice> = [mirrored, turned, swapped]
  rng.shuffle(edit choices)

  right = true_choice(decoration, choices, edit rng)
  answer = rng.below(4)
  choices.insert(answer, right)
  Question { seed, decoration, net, choices, answer }
}

fn true_choice(decoration: Decoration, others: [Choice], edit rng: Rng) -> Choice {
  claim result.flaw is none and is_possible(decoration, result.view)

  proof geometry.only_rotations_are_listed(decoration.solid)
  rotations = decoration.solid.shape().rotations
  for at in shuffled_positions(rotations.size, edit rng) {
    view = decoration.view(rotations[at])
    if is_fresh(decoration, view, others) {
      return Choice { rotation: rotations[at], flaw: none, view }
    }
  }

  panic("each solid can show at least six sets of faces, and at most four are taken")
}

// A flaw that symmetry hides, or that another rotation explains, is passed over.
fn false_choice(decoration: Decoration, kind: FlawKind, others: [Choice], edit rng: Rng) -> Choice {
  claim result.flaw is not none and not is_possible(decoration, result.view)

  rotations = decoration.solid.shape().rotations
  var flaws = flaws_of_kind(decoration.solid, kind)
  for at in shuffled_positions(rotations.size, edit rng) {
    if not is_fresh(decoration, decoration.view(rotations[at]), others) { continue }
    rng.shuffle(edit flaws)
    for flaw in flaws {
      view = flawed_view(decoration, rotations[at], flaw)
      if is_fresh(decoration, view, others) and not decoration.can_show(view) {
        return Choice { rotation: rotations[at], flaw, view }
      }
    }
  }

  panic("an arrow and two lopsided symbols leave room for each kind of flaw")
}

fn shuffled_positions(count: Size, edit rng: Rng) -> List<Int> {
  var positions = List.filled_by(count, at => at)
  rng.shuffle(edit positions)
  positions
}

// No two choices show the same set of symbols, before or after their flaws. A pair that differed in
// one detail would hint that one of the two is the answer.
fn is_fresh(decoration: Decoration, view: [Picture], others: [Choice]) -> Bool {
  not others.any(other => {
    has_same_symbols(view, other.view) or has_same_symbols(view, decoration.view(other.rotation))
  })
}

fn has_same_symbols(a: [Picture], b: [Picture]) -> Bool {
  a.all(picture => b.any(other => other.symbol == picture.symbol))
}

fn flaws_of_kind(solid: Solid, kind: FlawKind) -> List<Flaw> {
  var flaws = List<Flaw>()
  for place in 0..solid.shown_count {
    match kind {
      :swapped => for other in place + 1..solid.shape().faces.size {
        flaws.push(:swapped(place, other))
      }
      :mirrored => flaws.push(:mirrored(place))
      :turned => for steps in 1..solid.side_count { flaws.push(:turned(place, steps)) }
    }
  }

  flaws
}

fn flawed_view(decoration: Decoration, rotation: Rotation, flaw: Flaw) -> View {
  var pictures = rotation.map(arrival => decoration.picture(arrival))
  match flaw {
    :swapped(place, other) => pictures.swap(place, other)
    :mirrored(place) => pictures[place] = pictures[place].mirrored()
    :turned(place, steps) => {
      pictures[place] = pictures[place].turned(steps, decoration.solid.side_count)
    }
  }

  pictures.truncate(decoration.solid.shown_count)
  pictures
}
