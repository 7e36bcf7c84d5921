import ./fixtures { grove, pile, trough, try_each_pipe }

test "a dam or a pipe is named wherever it is" {
  bare = World.new(trough(grove))
  for cell in 0..grid.cell_count {
    if bare.valley.springs.has(cell) { continue }
    var world = copy bare
    pile(edit world, cell, 1)
    expect describe(world, cell).contains("Dam of 1 stick")
    world.use_tool(:pipe, cell)
    expect describe(world, cell).contains("Pipe through a dam")
  }
}

test "a pipe is described as idle if it does nothing, and not if it works" (seed: u64) {
  set_time_limit(120s)
  try_each_pipe(seed, (world, cell, is_idle) => {
    line = describe(world, cell)
    expect (line.contains("no water runs") or line.contains("doesn't lower the pond")) == is_idle
  })
}
