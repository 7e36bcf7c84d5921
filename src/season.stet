// One game: days in which nothing moves, and nights in which the beavers work.
import ./aims { Goal, Outcome, Score, Survey }
import ./beaver { Beaver }
import ./grid { Cell }
import ./timber { family_size }
import ./valley { Valley }
import ./world { Tool, World }

pub const night_ticks = 130

// From this tick the beavers head for home. One that doesn't get there naps where it is.
const late_tick = 100

pub type Phase = day | night(tick: Int) | over(Outcome)

pub type Season {
  pub readonly world: World,
  pub readonly beavers: List<Beaver>,
  pub readonly goal: Goal,
  pub readonly score: Score = Score.new(),
  pub readonly phase: Phase = :day,
}

pub fn Season.new(take valley: Valley, goal: Goal) -> Season {
  beavers = List.filled_by(family_size, id => Beaver.new(id, valley.entrance))
  Season { world: World.new(valley), beavers, goal }
}

pub fn Season.use_tool(edit self, tool: Tool, cell: Cell) {
  if @phase is not :over(_) { @world.use_tool(tool, cell) }
}

pub fn Season.begin_night(edit self) {
  if @phase is not :day { return }
  @phase = :night(0)
  for edit beaver in @beavers { beaver = Beaver.new(beaver.id, beaver.cell) }
}

pub fn Season.tick(edit self) {
  :night(tick) = @phase else return
  for edit beaver in @beavers { beaver.work(edit @world, tick >= late_tick) }
  if tick + 1 < night_ticks { @phase = :night(tick + 1) } else { @dawn() }
}

// Plays the rest of this night, or by day the whole of the next.
pub fn Season.skip_to_dawn(edit self) {
  @begin_night()
  while @phase is :night(_) { @tick() }
}

fn Season.dawn(edit self) {
  @world.begin_day()
  outcome = @score.judge_dawn(Survey.of(@world), @goal)
  @phase = if outcome is some(ending) { :over(ending) } else { :day }
}
