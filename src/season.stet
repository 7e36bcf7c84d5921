// One game: days in which nothing moves, and nights in which the beavers work.
import ./aims { Goal, Outcome, Score, Survey }
import ./beaver { Beaver }
import ./grid { Cell }
import ./timber { family_size }
import ./valley { Valley }
import ./weather { Calendar, Weather, always_fair }
import ./world { Tool, World }

pub const night_ticks = 130

// From this tick the beavers head for home. One that doesn't get there naps where it is.
const late_tick = 100

// How many nights ahead the weather is known.
const outlook_nights = 3

pub type Phase = day | night(tick: Int) | over(Outcome)

pub type Season {
  pub readonly world: World,
  pub readonly beavers: List<Beaver>,
  pub readonly goal: Goal,
  pub readonly calendar: Calendar,
  pub readonly score: Score = Score.new(),
  pub readonly phase: Phase = :day,
}
  // A game that's won has a valley that meets all three aims, and not just a score that says so.
  claim if @phase == :over(:won) { @score.good_dawns >= 3 and aims.are_all_met(@world, @goal) }
  // No game goes on after it should have been won or lost.
  claim @phase is :over(_) or @score.good_dawns < 3 and @score.muddy_dawns < 3
  claim every method { @goal == old @goal and @calendar == old @calendar }
  claim every method except [tick, skip_to_dawn, dawn] { @score == old @score }
  claim every method except [use_tool, take_back] {
    @world.stones == (old @world).stones and identical(@world.pipes, (old @world).pipes)
  }

  // The last move is remembered through any number of nights.
  claim every method except [use_tool, take_back] { @world.last_move == (old @world).last_move }

// One more night has been scored, by the valley as it is now.
spec fn Season.is_judged_since(self, before: Score) -> Bool {
  @score.nights == before.nights + 1
    and @score.good_dawns
      == (if aims.are_all_met(@world, @goal) { before.good_dawns + 1 } else { 0 })
    and @score.muddy_dawns == before.muddy_dawns + (if aims.has_dry_lane(@world) { 0 } else { 1 })
    and @phase == @verdict()
}

spec fn Season.verdict(self) -> Phase {
  if @score.good_dawns >= 3 { return :over(:won) }
  if @score.muddy_dawns >= 3 { return :over(:evicted) }
  if @score.nights >= @goal.nights { :over(:out_of_time) } else { :day }
}

pub fn Season.new(
  take valley: Valley,
  goal: Goal,
  take calendar: Calendar = always_fair,
) -> Season {
  claim result.score.nights == 0 and result.score.good_dawns == 0 and result.score.muddy_dawns == 0
  claim result.world.last_move is none
  claim result.phase == :day and result.goal == goal and result.calendar == calendar

  beavers = List.filled_by(family_size, id => Beaver.new(id, valley.entrance))
  Season { world: World.new(valley), beavers, goal, calendar }
}

spec fn things_on(world: World, cell: Cell) -> Int {
  world.stones[cell] + if world.pipes.has(cell) { 1 } else { 0 }
}

pub fn Season.use_tool(edit self, tool: Tool, cell: Cell) {
  claim if fails or old @phase is :over(_) { identical(self, old self) }

  // While the game lasts, what's on a cell can be picked up, one thing at a time.
  claim if tool is :lift and old @phase is not :over(_) and things_on(old @world, cell) > 0 {
    succeeds and things_on(@world, cell) == things_on(old @world, cell) - 1
  }

  if @phase is not :over(_) { @world.use_tool(tool, cell) }
}

pub fn Season.take_back(edit self) {
  claim @phase == old @phase and @score == old @score
  claim if fails or old @phase is :over(_) { identical(self, old self) }
  claim if old @phase is not :over(_) and (old @world).last_move is some(move) {
    succeeds == (old @world).can_take_back()
      and if succeeds { @world.has_reversed(move, old @world) }
  }

  if @phase is not :over(_) { @world.take_back() }
}

// Any move can be taken back at once, and that leaves the supplies, and every stone, pipe, tree and
// stick, exactly as before it. This is only here to be proved.
pub fn is_undone_at_once(before: Season, tool: Tool, cell: Cell) -> Bool {
  claim succeeds and result

  var season = copy before
  season.use_tool(tool, cell) catch _ { return true }
  season.take_back()
  season.world.stones == before.world.stones
    and season.world.pipes == before.world.pipes
    and season.world.cuttings == before.world.cuttings
    and season.world.trees == before.world.trees
    and season.world.timber == before.world.timber
}

pub fn Season.begin_night(edit self) {
  claim if (old self).forecast() is some(dawn) {
    dawn.water == @world.water.at_dawn(@world.valley.springs)
  }

  if @phase is not :day { return }
  @phase = :night(0)
  @world.begin_night(@calendar.weather_on(@score.nights + 1))
  for edit beaver in @beavers { beaver = Beaver.new(beaver.id, beaver.cell) }
}

// The weather of the next few nights that haven't begun, as far as the season goes.
pub fn Season.outlook(self) -> List<Weather> {
  begun = @score.nights + if @phase is :night(_) { 1 } else { 0 }
  count = min(outlook_nights, @goal.nights - begun)
  List.filled_by(count, ahead => @calendar.weather_on(begun + 1 + ahead))
}

// The valley at the coming dawn, if no dam were to change.
pub fn Season.forecast(self) -> World? {
  claim (result is none) == (@phase is :over(_))
  claim if @phase is :night(_) { result?.water == @world.water.at_dawn(@world.valley.springs) }

  if @phase is :over(_) { return none }
  var world = copy @world
  if @phase is :day { world.begin_night(@calendar.weather_on(@score.nights + 1)) }
  world.begin_day()
  world
}

pub fn Season.tick(edit self) {
  claim match old @phase {
    :night(tick) if tick + 1 < night_ticks => @phase == :night(tick + 1) and @score == old @score
    :night(_) => @is_judged_since(old @score)
    :day | :over(_) => identical(self, old self)
  }

  // If no dam changes, neither does the water, until it becomes what `forecast` says.
  claim if timber.no_dam_changed() and old @phase is :night(_) {
    if @phase is :night(_) {
      @world.water == (old @world).water
    } else {
      @world.water == (old @world).water.at_dawn(@world.valley.springs)
    }
  }

  // Ponds have their dawn's fall just once a night.
  claim World.begin_day.calls.size == @score.nights - (old @score).nights

  :night(tick) = @phase else return
  for edit beaver in @beavers { beaver.work(edit @world, tick >= late_tick) }
  if tick + 1 < night_ticks { @phase = :night(tick + 1) } else { @dawn() }
}

// Plays the rest of this night, or by day the whole of the next.
pub fn Season.skip_to_dawn(edit self) {
  claim old @phase is :over(_) or @is_judged_since(old @score)
  claim if timber.no_dam_changed() and (old self).forecast() is some(dawn) {
    @world.water == dawn.water
  }

  @begin_night()
  while @phase is :night(_) {
    invariant old @phase is :over(_)
      or if @phase is :night(_) { @score == old @score } else { @is_judged_since(old @score) }
    invariant if timber.no_dam_changed() and (old self).forecast() is some(dawn) {
      if @phase is :night(_) {
        @world.water.at_dawn(@world.valley.springs) == dawn.water
      } else {
        @world.water == dawn.water
      }
    }

    @tick()
  }
}

fn Season.dawn(edit self) {
  claim @is_judged_since(old @score)

  @world.begin_day()
  outcome = @score.judge_dawn(Survey.of(@world), @goal)
  @phase = if outcome is some(ending) { :over(ending) } else { :day }
}
