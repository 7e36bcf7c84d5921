import ./grid { at }
import ./water { Run }

fn running(fall: Int, head: Int? = none, flow: Int = 1) -> Wetness {
  :stream(Run { flow, fall, head })
}

expect loudness(running(4), 0) == 0 and loudness(running(4, flow: 2), 0) == 0
expect loudness(running(18), 0) == 3 and loudness(running(18, flow: 2), 0) == 4
expect loudness(running(4), 2) == 8
expect loudness(running(14, head: 6), 0) == 4 and loudness(running(4, head: 60), 1) == 14

test "stones are silent unless water runs through them" {
  expect loudness(each(Wetness.dry, :marsh, :pond(30)), 3) == 0
}

const ear = at(0, 0)
const near = Leak { cell: at(2, 0), loudness: 1 }
const far = Leak { cell: at(12, 0), loudness: 3 }

test "a louder leak beats a nearer one, unless it's out of earshot or out of reach" {
  var efforts: Efforts = [5; cell_count]
  expect leak_to_answer([near, far], ear, efforts) == far
  expect leak_to_answer([near, Leak { ..far, cell: at(13, 0) }], ear, efforts) == near
  efforts[far.cell] = none
  expect leak_to_answer([near, far], ear, efforts) == near
  expect leak_to_answer([far], ear, efforts) is none and leak_to_answer([], ear, efforts) is none
}

test "a tie goes to the leak that's easier to get to" {
  var efforts: Efforts = [5; cell_count]
  rival = Leak { ..near, loudness: 3 }
  efforts[far.cell] = 4
  expect leak_to_answer([rival, far], ear, efforts) == far
    and leak_to_answer([far, rival], ear, efforts) == far
}
