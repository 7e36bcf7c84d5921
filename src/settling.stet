// Keeping the water and the leaks up to date. Whatever could change either goes through `apply`.
part of world

// Rain backs up a pipe, as if its mouth were this much higher.
const rain_backup = 15

type Event =
  | set_stones(Cell, count: Size)
  | set_pipe(Cell, mouth: Int?)
  | lay_stick(Carrier, dam: Cell)
  | recover_stick(Carrier, dam: Cell)
  | nightfall(Weather)
  | dawn

// Moving a stone or a pipe forgets the last move, which may no longer be there to take back.
fn World.apply(edit self, event: Event) {
  proved require @allows(event)

  match event {
    :set_stones(cell, count) => @stones[cell] = count
    :set_pipe(cell, some(mouth)) => @pipes[cell] = mouth
    :set_pipe(cell, none) => _ = @pipes.swap_remove(cell)
    :lay_stick(carrier, dam) => @timber.lay(carrier, dam)
    :recover_stick(carrier, dam) => @timber.recover(carrier, dam)
    :nightfall(_) | :dawn => {}
  }

  if event is :set_stones(_, _) | :set_pipe(_, _) { @last_move = none }

  // Stones change the noise, but not the water.
  if event is :dawn {
    @water = @water.at_dawn(@valley.springs)
  } else if event is not :set_stones(_, _) {
    weather = if event is :nightfall(tonight) { tonight } else { @water.weather }
    @water = settle(@valley, @timber, @pipes, weather, @water.levels())
  }

  @leaks = listen(@valley, @water, @stones, @pipes)
}

// What a caller has to see to, for the claims on World to hold afterward.
spec fn World.allows(self, event: Event) -> Bool {
  match event {
    :set_stones(cell, count) =>
      @stones.sum() - @stones[cell] + count <= 5 and (count == 0 or not @valley.springs.has(cell))
    :set_pipe(cell, some(mouth)) => (@pipes.has(cell) or @pipes.size < 3)
      and @valley.ground[cell] <= mouth < @valley.ground[cell] + 10 * @timber.dams[cell]
    :lay_stick(_, dam) => not @valley.springs.has(dam)
    :recover_stick(_, dam) => not @pipes.has(dam)
    :set_pipe(_, none) | :nightfall(_) | :dawn => true
  }
}

// Where the water would lie if this weather came now.
pub fn World.water_in(self, weather: Weather) -> Water {
  settle(@valley, @timber, @pipes, weather, @water.levels())
}

// The rest take the parts of a World, which isn't whole until it has settled and been listened to.

fn settle(
  valley: Valley,
  timber: Timber,
  pipes: Pipes,
  weather: Weather,
  earlier: Levels,
) -> Water {
  claim every cell in 0..cell_count {
    result.drainage.sills[cell]
      == sill_in(weather, valley.ground[cell] + 10 * timber.dams[cell], pipes.get(cell))
  }

  claim result == Water.settle(result.drainage.sills, valley.springs, weather, earlier)
  claim result.has_no_dry_hollow_beside_it() and result.holds(earlier)

  var sills = [0; cell_count]
  for cell in 0..cell_count {
    crest = crest_of(valley, timber, cell)
    sill = pipes.get(cell) else crest
    sills[cell] = if weather is :rain { min(sill + rain_backup, crest) } else { sill }
  }

  Water.settle(sills, valley.springs, weather, earlier)
}

fn listen(valley: Valley, water: Water, stones: Counts, pipes: Pipes) -> List<Leak> {
  claim are_all_the_leaks(result, valley, water, stones, pipes)

  var leaks = List<Leak>()
  for cell in 0..cell_count {
    loudness = loudness_of(valley, water, stones, pipes, cell)
    if loudness > 0 { leaks.push(Leak { cell, loudness }) }
  }

  leaks
}

// A spring is never a leak, whatever the land is like below it, so no beaver dams one.
fn loudness_of(valley: Valley, water: Water, stones: Counts, pipes: Pipes, cell: Cell) -> Int {
  loudness = sound.loudness(water.cells[cell], stones[cell], water.weather)
  if loudness == 0 or pipes.has(cell) or valley.springs.has(cell) { 0 } else { loudness }
}
