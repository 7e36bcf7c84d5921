import ./fixtures { grove, pile, trough }

test "a pipe is drawn wherever it's laid" {
  bare = World.new(trough(grove))
  for cell in 0..cell_count {
    var world = copy bare
    pile(edit world, cell, 1)
    world.use_tool(:stone, cell) catch :in_the_way {}
    world.use_tool(:pipe, cell)
    expect with_sound(tile_at(world, cell), world, cell, 0).glyph == "╞╡"
  }
}
