import ./fixtures { grove, pile, trough }

test "a dam or a pipe is named wherever it is" {
  bare = World.new(trough(grove))
  for cell in 0..grid.cell_count {
    var world = copy bare
    pile(edit world, cell, 1)
    expect describe(world, cell).contains("Dam of 1 stick")
    world.use_tool(:pipe, cell)
    expect describe(world, cell).contains("Pipe through a dam")
  }
}
