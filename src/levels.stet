// The games that can be played. valley.stet says what the marks on a map mean.
import ./aims { Goal }
import ./season { Season }
import ./valley { Valley }
import ./weather { Calendar, always_fair }

pub table Level           | title: Str     | wetland: Int | nights: Int | map: Str {
  aspen_bottom            | "Aspen Bottom" | 220          | 20          | aspen_bottom_map
  two_brooks              | "Two Brooks"   | 280          | 20          | two_brooks_map
  bare_moor               | "Bare Moor"    | 230          | 24          | bare_moor_map
  aspen_bottom_in_weather | "Aspen Bottom" | 220          | 20          | aspen_bottom_map
  two_brooks_in_weather   | "Two Brooks"   | 280          | 20          | two_brooks_map
  bare_moor_in_weather    | "Bare Moor"    | 230          | 24          | bare_moor_map
}

pub fn Level.blurb(self) -> Str {
  match self {
    :aspen_bottom => "Two meadows, and timber to spare."
    :two_brooks => "A loud meeting of waters, and a low lane."
    :bare_moor => "Hardly a tree. You'll need willows."
    :aspen_bottom_in_weather | :two_brooks_in_weather | :bare_moor_in_weather =>
      "With rain and drought."
  }
}

pub fn Level.calendar(self) -> Calendar {
  match self {
    :aspen_bottom | :two_brooks | :bare_moor => always_fair
    :aspen_bottom_in_weather => Calendar { rain: [6, 9, 15, 18], drought: [11, 12, 16, 20] }
    :two_brooks_in_weather => Calendar { rain: [4, 9, 10, 15, 18], drought: [6, 12, 13, 17] }
    :bare_moor_in_weather => Calendar { rain: [5, 11, 17, 22], drought: [8, 13, 14, 19, 20, 24] }
  }
}

pub fn Level.goal(self) -> Goal { Goal { wetland: @wetland, nights: @nights } }
pub fn Level.valley(self) -> Valley { Valley.from_map(@map) }
pub fn Level.new_season(self) -> Season { Season.new(@valley(), @goal(), @calendar()) }

const aspen_bottom_map = """
  ####::::::::::####::::::::::#####:::::##
  ##::::::::::::###:::::::::::::##::::::::
  #::::T::T:::::::::::T:::T::::::::::T::::
  :::T.......:T::::::.......::T:::::::::::
  :::..........::T::..........::::T:....::
  ::...t........:::....t.......:::.......:
  S~~~...........::......L......::........
  ::.~~~~...~~~...:...~~~E~~....:...t.....
  :::...~~~~~.~~~~~~~~~....~~...:.........
  ::T:............:.........~~~~~~~~......
  ::::.......t...::.............:..~~%~...
  #:::T.........:::T...........::.....~~~~
  ##:::::.....::T::::....t....:T:.t.......
  ###:::T:::::::::::::.......::::..====...
  ####:::::::T:::::::T::....::::====..====
  ##:::::::::::::::::::::::::====:::::::::
  ============================::::::::T:::
  ::::::::####:::::::::::::::::::::###::::
  """

const two_brooks_map = """
  ###::S:::::::::::::####::::::::::::::###
  #::::~~..........:::##::::T:::T:::::::::
  ::T:..~~~~.........:::::::::::::::::T:::
  :::......~~~~.......::T::.......::::::::
  :T:.........~~~~....::::..........:T::::
  ::::...t.......~~~.::::....t.......:::::
  #::::T:......:::.~.::T:......L......::::
  ##::::::::T::::::~~::....~~~~E~~....::T:
  #::::T::::::::T:::~~%~~~~~.....~~~..::::
  :::........:::::..~.::.....t.....~~~~..:
  ::...t.......::..~~.:::..........:::~~~~
  S~~~~.........:.~~.::T::........::T:::::
  ::..~~~~~..~~~~~~.::::::::...:::::::::::
  :T......~~~~...::::T::::::======:::T::::
  ::::..........::::::::=====::::======:::
  #::T::......::T:::=====:::::::::::::====
  ##::::::T::::::====:::::::::###:::::::::
  ================::::::####:######:::####
  """

const bare_moor_map = """
  ##::::::::::::::::::::::::::=:::::::::##
  #:T:T:::::::::::::::::::::::=:::::::::::
  :T:T:T:.........::::::::::::====::::::::
  ::T:.............::........::::===::::::
  :T:...............:..........::::=======
  ::.....~~~~~~......:..........::........
  S~~~~~~~....~~~....:...........:........
  ::............~~~..:....L......:..~%~...
  :T:.............~~~~~~~~E~~....:~~~.~~~~
  ::T:...............:......~~~~~~~:......
  :::::.............::...........:::......
  #::::::..........::T:..........:T::...::
  ##::::::::.....::::::.........::::::::::
  ###:::::::::::::::::::.......:::::::::::
  ####:::::::::::::::T::::...:::::::::T:::
  ######::::::::::::::::::::::::::::::::::
  #########:::::::####::::::::::::::####::
  ############:::######::::::::::#########
  """
