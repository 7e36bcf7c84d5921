import ./fixtures { try_each_pipe }

test "a new pipe gets a warning if it does nothing, and not if it works" (seed: u64) {
  set_time_limit(120s)
  try_each_pipe(seed, (world, cell, is_idle) => {
    expect (caution(world, :pipe, cell) is not none) == is_idle
  })
}
