// The lines of text above and below the picture.
import extra/tui { Frame, Style }
import ./app { App }
import ./grid { Cell }
import ./world { World }

pub const header_rows = 2
const footer_top = header_rows + grid.height

const plain = Style {}
const strong = Style { bold: true }
const warning = Style { color: :yellow, bold: true }
const key_style = Style { color: :cyan, bold: true }

pub fn draw(edit frame: Frame, app: App) {
  frame.put(1, 0, app.level.title, strong)

  frame.put(1, footer_top, describe(app.world, app.cursor), plain)
  frame.put(1, footer_top + 1, app.notice, warning)
  put_keys(edit frame, footer_top + 2, [
    ("s", "stone×{app.world.stones_in_hand()}"),
    ("x", "pick up"),
    ("Tab", "next leak"),
  ])
  put_keys(edit frame, footer_top + 3, [("q", "quit")])
}

fn put_keys(edit frame: Frame, row: Int, keys: [(Str, Text)]) {
  frame.put(1, row, "", plain)
  for (key, action) in keys {
    frame.append(key, key_style)
    frame.append(" {action}  ", plain)
  }
}

// What's under the cursor, with the most useful facts first.
fn describe(world: World, cell: Cell) -> Text {
  var facts: List<Text> = [place_name(world, cell)]
  match world.water.cells[cell] {
    :dry => {}
    :marsh => facts.push("marsh")
    :pond(depth) => facts.push("{depth} cm deep")
    :stream(run) => facts.push(if run.head is none { "running" } else { "spilling" })
  }

  if world.loudness(cell) > 0 { facts.push("loudness {world.loudness(cell)}") }
  if world.stones[cell] > 0 { facts.push(world.stones[cell].with_noun("stone", "stones")) }
  facts.push("height {world.crest(cell)} cm")
  facts.join(" · ")
}

fn place_name(world: World, cell: Cell) -> Text {
  if cell == world.valley.lodge { return "Lodge" }
  if cell == world.valley.entrance { return "Lodge entrance" }
  if world.timber.dams[cell] > 0 { return "Dam of {sticks(world.timber.dams[cell])}" }
  match world.trees[cell] {
    some(:aspen) => "Aspen with {sticks(world.timber.standing[cell])}"
    none => world.valley.terrain[cell].title
  }
}

fn sticks(count: Int) -> Text { count.with_noun("stick", "sticks") }
