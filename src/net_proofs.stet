// Why `unfold` gives one piece whose folds line up.
part of net

// Whether a hinge is the other half of a fold along this side of a tile.
spec fn hangs_from(solid: Solid, cuts: [Size], side: Side, tile: Tile, hinge: Hinge) -> Bool {
  is_fold(solid, cuts, side, hinge.side) and runs(tile, side.index, hinge.to, hinge.from)
}

spec fn can_lay(solid: Solid, cuts: [Size], hinge: Hinge) -> Bool {
  is_side(solid, hinge.side)
    and is_step(solid.side_count, hinge.from, hinge.to)
    and is_attached(solid, cuts, hinge.side.face)
}

// Only the first face has nothing to hang from.
spec fn hang_from_laid_faces(
  solid: Solid,
  cuts: [Size],
  laid: Map<Size, Tile>,
  waiting: [Hinge],
) -> Bool {
  if laid.is_empty() { return waiting.size <= 1 }
  every hinge in waiting {
    any a: Side {
      laid.get(a.face) is some(tile) and hangs_from(solid, cuts, a, tile, hinge)
    }
  }
}

// Beyond each fold of a laid face, the next face is either in place or waiting to be.
spec fn folds_are_joined_or_waiting(
  solid: Solid,
  cuts: [Size],
  laid: Map<Size, Tile>,
  waiting: [Hinge],
) -> Bool {
  every a: Side {
    every b: Side {
      if is_fold(solid, cuts, a, b) { is_joined_or_waiting(laid, waiting, a, b) }
    }
  }
}

spec fn is_joined_or_waiting(laid: Map<Size, Tile>, waiting: [Hinge], a: Side, b: Side) -> Bool {
  tile = laid.get(a.face) else return true
  (laid.get(b.face) is some(other) and touch(tile, a.index, other, b.index))
    or is_waiting(waiting, tile, a, b)
}

// Whether side b is waiting to be laid against side a, which is one of this tile's.
spec fn is_waiting(waiting: [Hinge], tile: Tile, a: Side, b: Side) -> Bool {
  any hinge in waiting {
    hinge.side == b and runs(tile, a.index, hinge.to, hinge.from)
  }
}

// Whether there's a hinge for each fold among a tile's first `count` sides, but for the way back.
spec fn covers_folds(
  solid: Solid,
  cuts: [Size],
  face: Size,
  tile: Tile,
  way_back: Size?,
  hinges: [Hinge],
  count: Int,
) -> Bool {
  every a: Side {
    every b: Side {
      if is_fold(solid, cuts, a, b) and a.face == face and a.index < count {
        way_back == a.index or is_waiting(hinges, tile, a, b)
      }
    }
  }
}

proof fn folds_pair_sides(solid: Solid, cuts: [Size]) {
  claim every a: Side {
    every b: Side {
      if is_fold(solid, cuts, a, b) { is_fold(solid, cuts, b, a) and is_side(solid, a) }
    }
  }

  claim every a: Side {
    every b: Side {
      every c: Side {
        if is_fold(solid, cuts, a, b) and is_fold(solid, cuts, a, c) { b == c }
      }
    }
  }
}

proof fn fold_at(solid: Solid, cuts: [Size], side: Side) {
  require is_side(solid, side)
  claim every other: Side {
    is_fold(solid, cuts, side, other)
      == (not cuts.has(solid.shape().edge_at(side)) and other == solid.shape().across(side))
  } by {
    cases solid
  }
}
