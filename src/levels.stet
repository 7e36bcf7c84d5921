// The valleys that can be played. valley.stet says what the marks on a map mean.
import ./aims { Goal }
import ./valley { Valley }

pub table Level | title: Str     | wetland: Int | nights: Int | map: Str {
  aspen_bottom  | "Aspen Bottom" | 220          | 20          | aspen_bottom_map
  two_brooks    | "Two Brooks"   | 280          | 20          | two_brooks_map
  bare_moor     | "Bare Moor"    | 230          | 24          | bare_moor_map
}

pub fn Level.blurb(self) -> Str {
  match self {
    :aspen_bottom => "Two meadows, and timber to spare."
    :two_brooks => "A loud meeting of waters, and a low lane."
    :bare_moor => "Hardly a tree. You'll need willows."
  }
}

pub fn Level.goal(self) -> Goal { Goal { wetland: @wetland, nights: @nights } }
pub fn Level.valley(self) -> Valley { Valley.from_map(@map) }

const aspen_bottom_map = """
  ####::::::::::####::::::::::#####:::::##
  ##::::::::::::###:::::::::::::##::::::::
  #::::T::T:::::::::::T:::T::::::::::T::::
  :::T.......:T::::::.......::T:::::::::::
  :::..........::T::..........::::T:....::
  ::...t........:::....t.......:::.......:
  S~~~...........::......L......::........
  ::.~~~~...~~~...:...~~~E~~....:...t.....
  :::...~~~~~.~~~~~~~~~....~~...:.........
  ::T:............:.........~~~~~~~~......
  ::::.......t...::.............:..~~%~...
  #:::T.........:::T...........::.....~~~~
  ##:::::.....::T::::....t....:T:.t.......
  ###:::T:::::::::::::.......::::..====...
  ####:::::::T:::::::T::....::::====..====
  ##:::::::::::::::::::::::::====:::::::::
  ============================::::::::T:::
  ::::::::####:::::::::::::::::::::###::::
  """

const two_brooks_map = """
  ###::S:::::::::::::####::::::::::::::###
  #::::~~..........:::##::::T:::T:::::::::
  ::T:..~~~~.........:::::::::::::::::T:::
  :::......~~~~.......::T::.......::::::::
  :T:.........~~~~....::::..........:T::::
  ::::...t.......~~~.::::....t.......:::::
  #::::T:......:::.~.::T:......L......::::
  ##::::::::T::::::~~::....~~~~E~~....::T:
  #::::T::::::::T:::~~%~~~~~.....~~~..::::
  :::........:::::..~.::.....t.....~~~~..:
  ::...t.......::..~~.:::..........:::~~~~
  S~~~~.........:.~~.::T::........::T:::::
  ::..~~~~~..~~~~~~.::::::::...:::::::::::
  :T......~~~~...::::T::::::======:::T::::
  ::::..........::::::::=====::::======:::
  #::T::......::T:::=====:::::::::::::====
  ##::::::T::::::====:::::::::###:::::::::
  ================::::::####:######:::####
  """

const bare_moor_map = """
  ##::::::::::::::::::::::::::=:::::::::##
  #:T:T:::::::::::::::::::::::=:::::::::::
  :T:T:T:.........::::::::::::====::::::::
  ::T:.............::........::::===::::::
  :T:...............:..........::::=======
  ::.....~~~~~~......:..........::........
  S~~~~~~~....~~~....:...........:........
  ::............~~~..:....L......:..~%~...
  :T:.............~~~~~~~~E~~....:~~~.~~~~
  ::T:...............:......~~~~~~~:......
  :::::.............::...........:::......
  #::::::..........::T:..........:T::...::
  ##::::::::.....::::::.........::::::::::
  ###:::::::::::::::::::.......:::::::::::
  ####:::::::::::::::T::::...:::::::::T:::
  ######::::::::::::::::::::::::::::::::::
  #########:::::::####::::::::::::::####::
  ############:::######::::::::::#########
  """
