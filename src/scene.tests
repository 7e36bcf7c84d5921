import ./fixtures { grove, pile, trough }
import ./games

test "a pipe is drawn wherever it's laid" {
  bare = World.new(trough(grove))
  for cell in 0..cell_count {
    if bare.valley.springs.has(cell) { continue }
    var world = copy bare
    pile(edit world, cell, 1)
    world.use_tool(:stone, cell) catch :in_the_way {}
    world.use_tool(:pipe, cell)
    expect with_sound(tile_at(world, cell), world, cell, 0).glyph == "╞╡"
  }
}

test "the weather is drawn over nothing but grass" {
  world = games.after(:aspen_bottom_in_weather, games.opening + " n".repeat(each(1, 6))).world
  for cell in 0..cell_count {
    tile = tile_at(world, cell)
    is_covered = with_weather(tile, world, cell, 0).glyph != tile.glyph
    expect not is_covered or tile.glyph.trim() is "" | "'" | "," | "." | "`"
  }
}
