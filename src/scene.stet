// The picture of the valley. Everything that matters has a glyph of its own, so that the game can
// be played without color.
import colors { ColorSupport }
import extra/tui { Frame, Style }
import ./app { App }
import ./beaver { Beaver }
import ./grid { Cell, cell_count }
import ./overlay { Overlay }
import ./paint { Rgb, Tile, black, rgb, tile_width, white }
import ./season { Phase, night_ticks }
import ./sound { Leak }
import ./valley { Valley }
import ./water { Change }
import ./world { Tree, World }

// `beat` counts up with time, and only animates.
pub fn draw(edit frame: Frame, app: App, overlay: Overlay, beat: Int, palette: ColorSupport) {
  world = if overlay is :forecast(dawn) { dawn } else { app.season.world }
  darkness = darkness_at(app.season.phase)
  loudest = world.loudest_leak()
  for cell in 0..cell_count {
    var tile = with_weather(tile_at(world, cell), world, cell, beat)
    tile = with_sound(tile.darkened(darkness), world, loudest, cell, beat)
    if app.season.beavers.first_where(beaver => beaver.cell == cell) is some(beaver) {
      tile = with_beaver(tile, world, beaver)
    }

    match overlay {
      :nothing => {}
      :veil(_, is_shown) => if not is_shown[cell] { tile = veiled(tile) }
      :forecast(dawn) => if app.season.world.water.change_to(dawn.water, cell) is some(change) {
        tile = marked(tile, change, is_bare(tile, dawn, cell))
      }
    }

    style = if cell == app.cursor { cursor_style } else { tile.style(palette) }
    frame.put(grid.column(cell) * tile_width, grid.row(cell), tile.glyph, style)
  }
}

const cursor_style = Style {
  color: rgb(255, 232, 90).color(),
  background: black.color(),
  bold: true,
  reverse: true,
}

fn veiled(tile: Tile) -> Tile { Tile { ..tile, glyph: "░░", is_texture: true }.darkened(65) }

// Whatever is on the cell keeps half of its glyph, so that it can still be found.
fn marked(tile: Tile, change: Change, is_empty: Bool) -> Tile {
  (mark, paper) = match change {
    :floods => ('▲', rgb(96, 240, 255))
    :dries => ('▼', rgb(255, 140, 72))
  }

  left = if is_empty { mark } else { tile.glyph.char_list()[0] }
  Tile { glyph: "{left}{mark}", ink: black, paper }
}

const deepest_dark = 42

// Night fades in and out.
fn darkness_at(phase: Phase) -> Int {
  :night(tick) = phase else return 0
  min(min(tick + 1, night_ticks - tick) * 4, deepest_dark)
}

fn with_beaver(below: Tile, world: World, beaver: Beaver) -> Tile {
  is_indoors = beaver.cell == world.valley.entrance and beaver.errand is :going_home
  if is_indoors { return below }
  glyph = beaver_glyph(beaver.faces_west, world.timber.is_loaded(beaver.id))
  Tile { glyph, ink: rgb(255, 176, 96), paper: below.paper.toward(black, 45) }
}

table beaver_glyph(faces_west: Bool, is_loaded: Bool) -> Str {
  false | false => "▬●"
  true  | false => "●▬"
  false | true  => "●/"
  true  | true  => "\\●"
}

fn tile_at(world: World, cell: Cell) -> Tile {
  var below = with_water(land(world.valley, cell), world, cell)
  if world.timber.dams[cell] > 0 { below = dam(below, world, cell) }
  if world.pipes.has(cell) {
    Tile { glyph: "╞╡", ink: rgb(24, 28, 34), paper: rgb(176, 184, 196) }
  } else if cell == world.valley.lodge {
    Tile { glyph: "◢◣", ink: rgb(226, 170, 104), paper: rgb(70, 44, 24) }
  } else if world.stones[cell] > 0 {
    below.with_mark(stone_glyph(world.stones[cell]), white)
  } else if world.timber.dams[cell] > 0 {
    below
  } else if world.timber.loose[cell] > 0 {
    below.with_mark("/_", rgb(232, 196, 140))
  } else if cell == world.valley.entrance {
    below.with_mark("()", rgb(255, 206, 140))
  } else if world.trees[cell] is some(tree) {
    sticks = world.timber.standing[cell]
    ink = if tree is :aspen and sticks == 0 { rgb(150, 124, 88) } else { leaves(tree) }
    below.with_mark(tree_glyph(tree, sticks), ink)
  } else {
    below
  }
}

// Whether a tile shows just the land or the water, with nothing on it.
fn is_bare(tile: Tile, world: World, cell: Cell) -> Bool {
  tile.glyph == with_water(land(world.valley, cell), world, cell).glyph
}

// Raindrops and dust are only drawn on bare grass, so that they hide nothing.
fn with_weather(below: Tile, world: World, cell: Cell, beat: Int) -> Tile {
  is_grass = world.water.cells[cell] is :dry and world.valley.terrain[cell] is :meadow | :slope
  (mark, ink, paper) = match world.water.weather {
    :fair => return below
    :rain => {
      // The pattern falls by a row at every other beat.
      source = (cell - beat / 2 * grid.width).floor_mod(cell_count)
      drop = texture(source, ["¦ ", "", "", " ¦", "", "", ""])
      (drop, rgb(176, 206, 236), below.paper.toward(rgb(56, 70, 92), 30))
    }
    :drought if is_grass => {
      dust = texture(cell, ["∴ ", "", "", " ∴", "", "", ""])
      (dust, rgb(112, 78, 40), below.paper.toward(rgb(190, 148, 76), 45))
    }
    :drought => return below
  }

  if mark.is_empty() or not is_grass or not is_bare(below, world, cell) {
    return Tile { ..below, paper }
  }

  Tile { glyph: mark, ink, paper, is_texture: true }
}

const foam = rgb(236, 250, 255)
const frothing_loudness = 3

// A ring spreads from the loudest leak as far as it can be heard, and the loud ones froth.
fn with_sound(below: Tile, world: World, loudest: Leak?, cell: Cell, beat: Int) -> Tile {
  loudness = world.loudness(cell)
  if loudness > 0 {
    glyph = if world.stones[cell] > 0 { below.glyph } else { ["*≈", "≈*"][beat / 2 % 2] }
    if loudness < frothing_loudness { return below.with_mark(glyph, foam) }
    return Tile { glyph, ink: rgb(16, 60, 110), paper: shallows.toward(foam, 30 + loudness * 8) }
  }

  source = loudest else return below
  radius = beat % ring_period
  if grid.distance(source.cell, cell) != radius or not source.is_heard_at(cell) { return below }
  Tile { ..below, paper: below.paper.toward(foam, max(20 - radius, 6)) }
}

const ring_period = 32

fn dam(below: Tile, world: World, cell: Cell) -> Tile {
  wood = rgb(132, 92, 52).toward(rgb(84, 52, 28), world.timber.dams[cell] * 12)
  match world.water.cells[cell] {
    :pond(_) => below.with_mark("xx", below.paper.toward(wood, 70))
    :stream(_) => Tile { glyph: "##", ink: rgb(190, 226, 244), paper: wood }
    :dry | :marsh => Tile { glyph: "##", ink: rgb(214, 176, 118), paper: wood }
  }
}

table stone_glyph(stones: Int) -> Str {
  1    => "o "
  2    => "oo"
  3    => "8o"
  else => "88"
}

table tree_glyph(tree: Tree, sticks: Int) -> Str {
  :aspen  | 0     => "▴ "
  :aspen  | 1..=4 => "♣ "
  :aspen  | _     => "♣♣"
  :willow | 0     => "ι "
  :willow | 1..=4 => "ψ "
  :willow | _     => "ψψ"
}

table leaves(tree: Tree) -> Rgb {
  :aspen  => rgb(244, 204, 72)
  :willow => rgb(196, 255, 170)
}

fn land(valley: Valley, cell: Cell) -> Tile {
  // Higher ground is paler and drier.
  height = valley.ground[cell]
  grass = rgb(62, 118, 58).toward(rgb(168, 164, 96), height / 5)
  (glyph, paper) = match valley.terrain[cell] {
    :bed | :riffle => ("..", rgb(112, 98, 72))
    :meadow => (texture(cell, ["  ", "  ", " '", "  ", ", ", "  ", "  "]), grass)
    :slope => (texture(cell, [" .", "  ", "` ", "  "]), grass.toward(rgb(104, 82, 52), 62))
    :crag => (texture(cell, ["/\\", "^ ", " ^"]), rgb(104, 102, 98).toward(white, height / 40))
    :lane => ("==", rgb(200, 178, 130))
  }

  is_texture = valley.terrain[cell] is :meadow | :slope
  Tile { glyph, ink: paper.toward(black, 25), paper, is_texture }
}

const shallows = rgb(86, 160, 196)
const deeps = rgb(18, 58, 132)

fn with_water(ground: Tile, world: World, cell: Cell) -> Tile {
  match world.water.cells[cell] {
    :dry => ground
    // A damp lane still counts as dry, but it darkens as a warning.
    :marsh if world.valley.terrain[cell] is :lane => Tile {
      ..ground,
      paper: ground.paper.toward(deeps, 25),
    }
    :marsh => Tile {
      glyph: texture(cell, ["\",", ",\"", "\"'"]),
      ink: rgb(168, 208, 112),
      paper: ground.paper.toward(rgb(48, 120, 104), 60),
      is_texture: true,
    }
    :stream(_) => Tile {
      glyph: "~~",
      ink: rgb(190, 226, 244),
      paper: ground.paper.toward(shallows, 75),
      is_texture: true,
    }
    :pond(depth) => {
      paper = shallows.toward(deeps, depth * 3 / 2)
      Tile { glyph: "--", ink: paper.toward(white, 12), paper, is_texture: true }
    }
  }
}

// Picks one of the glyphs, with no pattern that the eye can follow from cell to cell.
fn texture(cell: Cell, glyphs: [Str]) -> Text { glyphs[cell * cell * 31 % 1009 % glyphs.size] }
