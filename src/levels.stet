// The games that can be played. valley.stet says what the marks on a map mean.
import ./aims { Goal }
import ./season { Season }
import ./valley { Valley }
import ./weather { Calendar, always_fair }

// Each place is played once in fair weather, and once with its own rain and drought.
pub table Level           | place: Place | has_weather: Bool {
  aspen_bottom            | aspen_bottom | false
  two_brooks              | two_brooks   | false
  bare_moor               | bare_moor    | false
  aspen_bottom_in_weather | aspen_bottom | true
  two_brooks_in_weather   | two_brooks   | true
  bare_moor_in_weather    | bare_moor    | true
}

pub data Place { title: Str, blurb: Str, goal: Goal, weather: Calendar, map: Str }

pub fn Level.title(self) -> Str { @place.title }

pub fn Level.blurb(self) -> Str {
  if @has_weather { "With rain and drought." } else { @place.blurb }
}

pub fn Level.calendar(self) -> Calendar {
  if @has_weather { @place.weather } else { always_fair }
}

pub fn Level.goal(self) -> Goal { @place.goal }
pub fn Level.valley(self) -> Valley { Valley.from_map(@place.map) }
pub fn Level.new_season(self) -> Season { Season.new(@valley(), @goal(), @calendar()) }

const aspen_bottom = Place {
  title: "Aspen Bottom",
  blurb: "Two meadows, and timber to spare.",
  goal: Goal { wetland: 220, nights: 20 },
  weather: Calendar { rain: [6, 9, 15, 18], drought: [11, 12, 16, 20] },
  map: """
    ####::::::::::####::::::::::#####:::::##
    ##::::::::::::###:::::::::::::##::::::::
    #::::T::T:::::::::::T:::T::::::::::T::::
    :::T.......:T::::::.......::T:::::::::::
    :::..........::T::..........::::T:....::
    ::...t........:::....t.......:::.......:
    S~~~...........::......L......::........
    ::.~~~~...~~~...:...~~~E~~....:...t.....
    :::...~~~~~.~~~~~~~~~....~~...:.........
    ::T:............:.........~~~~~~~~......
    ::::.......t...::.............:..~~%~...
    #:::T.........:::T...........::.....~~~~
    ##:::::.....::T::::....t....:T:.t.......
    ###:::T:::::::::::::.......::::..====...
    ####:::::::T:::::::T::....::::====..====
    ##:::::::::::::::::::::::::====:::::::::
    ============================::::::::T:::
    ::::::::####:::::::::::::::::::::###::::
    """,
}

const two_brooks = Place {
  title: "Two Brooks",
  blurb: "A loud meeting of waters, and a low lane.",
  goal: Goal { wetland: 280, nights: 20 },
  weather: Calendar { rain: [4, 9, 10, 15, 18], drought: [6, 12, 13, 17] },
  map: """
    ###::S:::::::::::::####::::::::::::::###
    #::::~~..........:::##::::T:::T:::::::::
    ::T:..~~~~.........:::::::::::::::::T:::
    :::......~~~~.......::T::.......::::::::
    :T:.........~~~~....::::..........:T::::
    ::::...t.......~~~.::::....t.......:::::
    #::::T:......:::.~.::T:......L......::::
    ##::::::::T::::::~~::....~~~~E~~....::T:
    #::::T::::::::T:::~~%~~~~~.....~~~..::::
    :::........:::::..~.::.....t.....~~~~..:
    ::...t.......::..~~.:::..........:::~~~~
    S~~~~.........:.~~.::T::........::T:::::
    ::..~~~~~..~~~~~~.::::::::...:::::::::::
    :T......~~~~...::::T::::::======:::T::::
    ::::..........::::::::=====::::======:::
    #::T::......::T:::=====:::::::::::::====
    ##::::::T::::::====:::::::::###:::::::::
    ================::::::####:######:::####
    """,
}

const bare_moor = Place {
  title: "Bare Moor",
  blurb: "Hardly a tree. You'll need willows.",
  goal: Goal { wetland: 230, nights: 24 },
  weather: Calendar { rain: [5, 11, 17, 22], drought: [8, 13, 14, 19, 20, 24] },
  map: """
    ##::::::::::::::::::::::::::=:::::::::##
    #:T:T:::::::::::::::::::::::=:::::::::::
    :T:T:T:.........::::::::::::====::::::::
    ::T:.............::........::::===::::::
    :T:...............:..........::::=======
    ::.....~~~~~~......:..........::........
    S~~~~~~~....~~~....:...........:........
    ::............~~~..:....L......:..~%~...
    :T:.............~~~~~~~~E~~....:~~~.~~~~
    ::T:...............:......~~~~~~~:......
    :::::.............::...........:::......
    #::::::..........::T:..........:T::...::
    ##::::::::.....::::::.........::::::::::
    ###:::::::::::::::::::.......:::::::::::
    ####:::::::::::::::T::::...:::::::::T:::
    ######::::::::::::::::::::::::::::::::::
    #########:::::::####::::::::::::::####::
    ############:::######::::::::::#########
    """,
}
