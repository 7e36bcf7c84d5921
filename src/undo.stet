// Taking back the player's last move. Whatever else has happened since then stays as it is.
part of world

pub data Move { cell: Cell, deed: Deed }

// What a move did, with all that's needed to reverse it.
pub type Deed =
  | dropped_stone
  | lifted_stone
  | laid_pipe
  | pushed_pipe(from: Int)
  | lifted_pipe(from: Int)
  | planted_willow(stump: Tree?)

pub fn World.take_back(edit self) {
  claim if fails { identical(self, old self) } else { @last_move is none }
  claim @timber.dams == old @timber.dams and @timber.loads == old @timber.loads
  claim succeeds == (old self).can_take_back()
  claim if succeeds and old @last_move is some(move) { @has_reversed(move, old self) }

  Move { cell, deed } = @last_move else fail Refusal.nothing_to_take_back
  if deed is :lifted_pipe(height) and @crest(cell) <= height { fail Refusal.dam_too_low }

  match deed {
    :dropped_stone => @apply(:set_stones(cell, @stones[cell] - 1))
    :lifted_stone => @apply(:set_stones(cell, @stones[cell] + 1))
    :laid_pipe => @apply(:set_pipe(cell, none))
    :pushed_pipe(height) | :lifted_pipe(height) => @apply(:set_pipe(cell, height))
    :planted_willow(stump) => {
      // No stick may vanish, so any that it has grown are left behind.
      @timber.strip(cell)
      @trees[cell] = stump
      @cuttings += 1
    }
  }

  @last_move = none
}

// It's only refused if there's no move, or no dam above a pipe's old height.
pub spec fn World.can_take_back(self) -> Bool {
  Move { cell, deed } = @last_move else return false
  deed is not :lifted_pipe(height) or height < @valley.ground[cell] + 10 * @timber.dams[cell]
}

// One thing has changed on the move's cell, and nothing on any other.
pub spec fn World.has_reversed(self, move: Move, before: World) -> Bool {
  Move { cell, deed } = move
  stones_put_back = if deed is :lifted_stone { 1 } else if deed is :dropped_stone { -1 } else { 0 }
  pipe: Int? = match deed {
    :laid_pipe => none
    :pushed_pipe(height) | :lifted_pipe(height) => height
    else => before.pipes.get(cell)
  }

  tree = if deed is :planted_willow(stump) { stump } else { before.trees[cell] }
  sticks = if deed is :planted_willow(_) { before.timber.standing[cell] } else { 0 }
  timber.is_changed_by(before.stones, @stones, cell, stones_put_back)
    and timber.is_changed_by(before.timber.standing, @timber.standing, cell, -sticks)
    and timber.is_changed_by(before.timber.loose, @timber.loose, cell, sticks)
    and @cuttings == before.cuttings + (if deed is :planted_willow(_) { 1 } else { 0 })
    and every c in 0..cell_count {
      @pipes.get(c) == (if c == cell { pipe } else { before.pipes.get(c) })
        and @trees[c] == (if c == cell { tree } else { before.trees[c] })
    }
}
