// What the player can put in the valley, and take out again.
part of world

const stone_count = 5
const pipe_count = 3
const first_cuttings = 2

// A pipe is laid this far below the water, and goes this much lower each time that it's pushed.
const pipe_step = 5

pub type Tool = stone | willow | pipe | lift

pub table Refusal      | message: Str {
  in_the_way           | "Leave the lane and the lodge clear."
  on_a_spring          | "That's a spring. A stone can go beside it, but not on it."
  no_stones            | "You're out of stones. x picks one up again."
  no_cuttings          | "You're out of willow cuttings. You get one each morning."
  no_room              | "A willow needs open ground that isn't under water."
  no_pipes             | "You're out of pipes. x picks one up again."
  no_dam               | "A pipe has to go through a dam."
  pipe_at_bottom       | "That pipe is already on the ground."
  nothing_to_lift      | "There's nothing of yours here to pick up."
  nothing_to_take_back | "There's nothing to take back."
  dam_too_low          | "That pipe can't go back. Its dam no longer stands above the height it had."
}

pub fn World.stones_in_hand(self) -> Int {
  claim result >= 0 and result + @stones.sum() == 5

  stone_count - @stones.sum()
}

pub fn World.pipes_in_hand(self) -> Int {
  claim result >= 0 and result + @pipes.size == 3

  pipe_count - @pipes.size
}

pub fn World.use_tool(edit self, tool: Tool, cell: Cell) {
  claim if fails { identical(self, old self) }
  claim @timber == old @timber

  // The move is remembered, and reversing it gives what was there before.
  claim if succeeds {
    @last_move is some(move) and move.cell == cell and (old self).has_reversed(move, self)
  }

  // A move puts down or picks up one stone or one pipe at most, and only on its own cell.
  spec lifts_stone = tool is :lift and (old @stones)[cell] > 0
  spec lifts_pipe = tool is :lift and (old @stones)[cell] == 0 and (old @pipes).has(cell)
  claim every other in 0..cell_count {
    other == cell
      or @stones[other] == (old @stones)[other] and @pipes.get(other) == (old @pipes).get(other)
  }

  claim if succeeds {
    @stones[cell] - (old @stones)[cell]
        == (if tool is :stone { 1 } else if lifts_stone { -1 } else { 0 })
      and @pipes.has(cell) == (tool is :pipe or (old @pipes).has(cell) and not lifts_pipe)
  }

  // Whatever was put down can be picked up again, even from under a dam or a pond.
  claim if tool is :lift { succeeds == (lifts_stone or lifts_pipe) }

  // And whatever is in hand can be used.
  claim if tool is :stone {
    succeeds == old (@stones.sum() < 5 and not @is_reserved(cell) and not @valley.springs.has(cell))
  }

  claim if tool is :pipe and not (old @pipes).has(cell) {
    succeeds == old (@pipes.size < 3 and @timber.dams[cell] > 0)
  }

  match tool {
    :stone => @drop_stone(cell)
    :willow => @plant_willow(cell)
    :pipe => if @pipes.has(cell) { @lower_pipe(cell) } else { @lay_pipe(cell) }
    :lift => @lift(cell)
  }
}

fn World.is_reserved(self, cell: Cell) -> Bool {
  @valley.terrain[cell] is :lane or cell == @valley.lodge or cell == @valley.entrance
}

fn World.drop_stone(edit self, cell: Cell) {
  if @is_reserved(cell) { fail Refusal.in_the_way }
  if @valley.springs.has(cell) { fail Refusal.on_a_spring }
  if @stones_in_hand() == 0 { fail Refusal.no_stones }
  @apply(:set_stones(cell, @stones[cell] + 1))
  @last_move = Move { cell, deed: :dropped_stone }
}

fn World.plant_willow(edit self, cell: Cell) {
  if @is_reserved(cell) { fail Refusal.in_the_way }
  if not @is_plantable(cell) { fail Refusal.no_room }
  if @cuttings == 0 { fail Refusal.no_cuttings }
  @cuttings -= 1
  @last_move = Move { cell, deed: :planted_willow(@trees[cell]) }
  @trees[cell] = :willow
}

// An aspen doesn't grow back, so its stump counts as open ground.
fn World.is_plantable(self, cell: Cell) -> Bool {
  @valley.terrain[cell] is :meadow | :slope
    and not @water.is_wet(cell)
    and @trees[cell] != :willow
    and @timber.standing[cell] == 0
    and @timber.dams[cell] == 0
}

fn World.lay_pipe(edit self, cell: Cell) {
  if @timber.dams[cell] == 0 { fail Refusal.no_dam }
  if @pipes_in_hand() == 0 { fail Refusal.no_pipes }
  waterline = min(@water.highest_beside(cell) else @crest(cell), @crest(cell))
  @set_pipe_below(cell, waterline)
}

fn World.lower_pipe(edit self, cell: Cell) {
  proved require @pipes.has(cell)

  if @shown_height(cell) == @valley.ground[cell] { fail Refusal.pipe_at_bottom }
  @set_pipe_below(cell, @shown_height(cell))
}

fn World.set_pipe_below(edit self, cell: Cell, height: Int) {
  proved require @timber.dams[cell] > 0 and height <= @valley.ground[cell] + 10 * @timber.dams[cell]
  proved require @pipes.has(cell) or @pipes.size < 3

  deed: Deed = if @pipes.get(cell) is some(mouth) { :pushed_pipe(mouth) } else { :laid_pipe }
  @apply(:set_pipe(cell, max(height - pipe_step, @valley.ground[cell])))
  @last_move = Move { cell, deed }
}

fn World.lift(edit self, cell: Cell) {
  if @stones[cell] > 0 {
    @apply(:set_stones(cell, @stones[cell] - 1))
    @last_move = Move { cell, deed: :lifted_stone }
  } else if @pipes.get(cell) is some(mouth) {
    @apply(:set_pipe(cell, none))
    @last_move = Move { cell, deed: :lifted_pipe(mouth) }
  } else {
    fail Refusal.nothing_to_lift
  }
}
