// What the player can put in the valley, and take out again.
part of world

const stone_count = 5

pub type Tool = stone | lift

pub table Refusal | message: Str {
  in_the_way      | "Leave the lane and the lodge clear."
  no_stones       | "You're out of stones. x picks one up again."
  nothing_to_lift | "There's nothing of yours here to pick up."
}

pub fn World.stones_in_hand(self) -> Int { stone_count - @stones.sum() }

pub fn World.use_tool(edit self, tool: Tool, cell: Cell) {
  claim if fails { identical(self, old self) }

  match tool {
    :stone => @drop_stone(cell)
    :lift => @lift(cell)
  }

  @settle()
}

fn World.is_reserved(self, cell: Cell) -> Bool {
  @valley.terrain[cell] is :lane or cell == @valley.lodge or cell == @valley.entrance
}

fn World.drop_stone(edit self, cell: Cell) {
  if @is_reserved(cell) { fail Refusal.in_the_way }
  if @stones_in_hand() == 0 { fail Refusal.no_stones }
  @stones[cell] += 1
}

fn World.lift(edit self, cell: Cell) {
  if @stones[cell] == 0 { fail Refusal.nothing_to_lift }
  @stones[cell] -= 1
}
