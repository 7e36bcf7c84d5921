// Taking back the player's last move. Whatever else has happened since then stays as it is.
part of world

pub data Move { cell: Cell, deed: Deed }

// What a move did, with all that's needed to reverse it.
pub type Deed =
  | dropped_stone
  | lifted_stone
  | laid_pipe
  | pushed_pipe(from: Int)
  | lifted_pipe(from: Int)
  | planted_willow(stump: Tree?)

pub fn World.take_back(edit self) {
  Move { cell, deed } = @last_move else fail Refusal.nothing_to_take_back
  if deed is :lifted_pipe(height) and @crest(cell) <= height { fail Refusal.dam_too_low }

  match deed {
    :dropped_stone => @stones[cell] -= 1
    :lifted_stone => @stones[cell] += 1
    :laid_pipe => _ = @pipes.swap_remove(cell)
    :pushed_pipe(height) | :lifted_pipe(height) => @pipes[cell] = height
    :planted_willow(stump) => {
      // No stick may vanish, so any that it has grown are left behind.
      @timber.strip(cell)
      @trees[cell] = stump
      @cuttings += 1
    }
  }

  if deed is :laid_pipe | :pushed_pipe(_) | :lifted_pipe(_) {
    @water = settle(@valley, @timber, @pipes, @water.weather, @water.levels())
  }

  @leaks = listen(@water, @stones, @pipes)
  @last_move = none
}
