// How loud running water is, and which leak a beaver answers.
import ./grid { Cell, cell_count }
import ./water { Wetness }
import ./weather { Weather }

pub data Leak { cell: Cell, loudness: Int }

// A gentler fall than this glides by in silence.
const fall_per_loudness = 6

// A pond's spill is louder than a riffle, and grows with the pond, so a dam that's begun is kept
// up.
const spill_loudness = 4
const head_per_loudness = 10

const stone_loudness = 4
const rain_loudness = 2

// How many cells a sound carries for each unit of loudness.
const carry = 4

// The rule for loudness, in the numbers that NOTES.md and README.md give.
pub spec fn noise(wetness: Wetness, stones: Int, weather: Weather) -> Int {
  :stream(run) = wetness else return 0
  alone = 4 * stones + max(run.fall / 6, if run.head is some(head) { 4 + head / 10 } else { 0 })
  if alone > 0 {
    alone + run.flow - 1 + (if weather is :rain { 2 } else { 0 })
  } else {
    0
  }
}

// Only running water makes a noise, and it makes more in rain, or where two springs have met.
pub fn loudness(wetness: Wetness, stones: Size, weather: Weather = :fair) -> Int {
  claim result == noise(wetness, stones, weather)

  :stream(run) = wetness else return 0
  spill = run.head.map(head => spill_loudness + head / head_per_loudness) else 0
  splash = max(run.fall / fall_per_loudness, spill) + stones * stone_loudness
  swell = if weather is :rain { rain_loudness } else { 0 }
  if splash > 0 { splash + run.flow - 1 + swell } else { 0 }
}

pub fn Leak.earshot(self) -> Int { @loudness * carry }

pub fn Leak.is_heard_at(self, ear: Cell) -> Bool { grid.distance(@cell, ear) <= @earshot() }

// What it takes to get to each cell, or none where that's out of reach.
pub type Efforts = [Int?; cell_count]

// The loudest leak that a beaver can hear and reach. Of those that tie, it's the easiest to get to.
pub fn leak_to_answer(leaks: [Leak], ear: Cell, efforts: Efforts) -> Leak? {
  claim (result is none) == every leak in leaks { not is_answerable(leak, ear, efforts) }
  claim if result is some(chosen) { leaks.has(chosen) and is_answerable(chosen, ear, efforts) }
  claim if result is some(chosen) {
    every leak in leaks {
      if is_answerable(leak, ear, efforts) { leak.loudness <= chosen.loudness }
    }
  }

  var best: (Leak, Int)? = none
  for leak in leaks {
    effort = efforts[leak.cell] else continue
    if not leak.is_heard_at(ear) { continue }
    if best is some((rival, rival_effort)) {
      if (leak.loudness, rival_effort) <= (rival.loudness, effort) { continue }
    }

    best = (leak, effort)
  }

  best.map(((leak, _)) => leak)
}

spec fn is_answerable(leak: Leak, ear: Cell, efforts: Efforts) -> Bool {
  grid.distance(leak.cell, ear) <= 4 * leak.loudness and efforts[leak.cell] is not none
}
