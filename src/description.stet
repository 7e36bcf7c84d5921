// The words of the line about the cursor.
import ./grid { Cell }
import ./layout { line_width }
import ./pipe_state { PipeState }
import ./water { Change }
import ./world { Growth, World }

// What the line begins with in the forecast.
pub table change_words(change: Change?) -> Str {
  none          => ""
  some(:floods) => "Would flood · "
  some(:dries)  => "Would dry · "
}

// Says what's under the cursor, in at most `room` columns.
pub fn describe(world: World, cell: Cell, room: Int = line_width) -> Text {
  var facts = facts_about(world, cell)
  if joined(facts).char_count() > room {
    for edit fact in facts { fact.words = fact.short_words else fact.words }
  }

  while joined(facts).char_count() > room {
    last_detail = facts.find_last_where(fact => fact.is_detail) else break
    _ = facts.remove(last_detail)
  }

  joined(facts)
}

// A detail may be left out of a line that's too long even in short words.
data Fact { words: Text, short_words: Text? = none, is_detail: Bool = false }

fn essential(take words: Text) -> Fact { Fact { words } }
fn detail(take words: Text) -> Fact { Fact { words, is_detail: true } }

fn joined(facts: [Fact]) -> Text { facts.map(fact => fact.words).join(" · ") }

// The most useful details come first.
fn facts_about(world: World, cell: Cell) -> List<Fact> {
  var facts = [home_name(world, cell), dam_name(world, cell)].filter_map(name => name)
  if facts.is_empty() { facts.push(essential(land_name(world, cell))) }
  match world.water.cells[cell] {
    :dry => {}
    :marsh => facts.push(detail("marshy"))
    :pond(depth) => facts.push(detail("{depth} cm deep"))
    :stream(run) => facts.push(
      detail(if run.head is none or world.pipes.has(cell) { "running" } else { "spilling" })
    )
  }

  if world.pipes.has(cell) and PipeState.of(world, cell).remark is some(remark) {
    facts.push(essential(remark))
  }

  (loudness, stones, loose) = (world.loudness(cell), world.stones[cell], world.timber.loose[cell])
  if loudness > 0 { facts.push(detail("loudness {loudness}")) }
  if stones > 0 { facts.push(detail(stones.with_noun("stone", "stones"))) }
  if loose > 0 { facts.push(detail("{sticks(loose)} lying loose")) }
  facts.push(essential("height {world.shown_height(cell)} cm"))
  facts
}

fn home_name(world: World, cell: Cell) -> Fact? {
  if cell == world.valley.lodge { return essential("Lodge") }
  if cell == world.valley.entrance { essential("Lodge entrance") } else { none }
}

fn dam_name(world: World, cell: Cell) -> Fact? {
  if world.pipes.has(cell) {
    return Fact { words: "Pipe through a dam", short_words: "Pipe" }
  }

  if world.timber.dams[cell] > 0 {
    essential("Dam of {sticks(world.timber.dams[cell])}")
  } else {
    none
  }
}

fn land_name(world: World, cell: Cell) -> Text {
  match world.trees[cell] {
    some(:aspen) => "Aspen with {sticks(world.timber.standing[cell])}"
    some(:willow) => {
      "Willow with {sticks(world.timber.standing[cell])}, {growth_words(world.growth(cell))}"
    }
    none => world.valley.terrain[cell].title
  }
}

table growth_words(growth: Growth) -> Str {
  :growing => "growing"
  :too_dry => "too far from water to grow"
  :drowned => "too deep to grow"
}

fn sticks(count: Int) -> Text { count.with_noun("stick", "sticks") }
