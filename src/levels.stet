// The valleys that can be played. valley.stet says what the marks on a map mean.
import ./aims { Goal }
import ./grid
import ./valley { Valley }

pub table Level | title: Str     | wetland: Int | nights: Int | map: Str {
  aspen_bottom  | "Aspen Bottom" | 170          | 20          | aspen_bottom_map
}

pub fn Level.goal(self) -> Goal { Goal { wetland: @wetland, nights: @nights } }
pub fn Level.valley(self) -> Valley { Valley.from_map(@map) }

const aspen_bottom_map = """
  ####::::::::::####::::::::::#####:::::##
  ##::::::::::::###:::::::::::::##::::::::
  #::::T::T:::::::::::T:::T::::::::::T::::
  :::T.......:T::::::.......::T:::::::::::
  :::..........::T::..........::::T:....::
  ::...t........:::....t.......:::.......:
  S~~~...........::......L......::........
  ::.~~~~...~~~...:...~~~E~~....:...t.....
  :::...~~~~~.~~~~~~~~~....~~...:.........
  ::T:............:.........~~~~~~~~......
  ::::.......t...::.............:..~~%~...
  #:::T.........:::T...........::.....~~~~
  ##:::::.....::T::::....t....:T:.t.......
  ###:::T:::::::::::::.......::::..====...
  ####:::::::T:::::::T::....::::====..====
  ##:::::::::::::::::::::::::====:::::::::
  ============================::::::::T:::
  ::::::::####:::::::::::::::::::::###::::
  """

test "a new valley drains everywhere, and its lodge is beside its entrance" {
  valley = each(Level.all).valley()
  expect grid.distance(valley.lodge, valley.entrance) == 1 and not valley.springs.is_empty()
  for cell, height in valley.ground {
    expect height == 0 or grid.neighbors(cell).any(next => valley.ground[next] < height)
  }
}
