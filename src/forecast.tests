// The forecast, as the player sees it. The Referee checks that it comes true.
import ./aims { Goal }
import ./fixtures { trough }
import ./games { opening }
import ./overlay { Mode }
import ./player { Player, glyphs }
import ./season { Season }

test "there's a forecast just while the game lasts" {
  var season = Season.new(trough(), Goal { wetland: 100, nights: 3 })
  for _ in 0..3 {
    expect season.forecast() is not none
    season.skip_to_dawn()
  }

  expect season.forecast() is none
}

test "the forecast gives its figures, and follows a tool even if there's a notice" {
  var player = Player.after(:aspen_bottom_in_weather, opening)
  expect player.press("vvv")
    .contains("without beavers' work: wetland 172, entrance 50 cm, lane dry")
  expect player.press_at(30, 9, "ppp").contains("wetland 157, entrance 46 cm, lane dry")
  screen = player.press("w")
  expect screen.contains("A willow needs") and screen.contains("wetland 157, entrance 46 cm")

  player = Player.after(:aspen_bottom_in_weather, "{opening} n n n")
  expect player.press("vvv").contains("wetland 214, entrance 53 cm, lane WET")
}

test "the forecast marks just the cells that would flood or dry, and still shows the pipe" {
  var player = Player.after(:aspen_bottom_in_weather, opening + " n".repeat(each(0, 5, 7)))
  now = copy player.app.season.world.water
  dawn = player.app.season.forecast() else panic("the game is over")
  screen = player.press("vvv")
  for cell, (_, mark) in glyphs(screen) {
    expect (mark == '▲') == (dawn.water.is_wet(cell) and not now.is_wet(cell))
    expect (mark == '▼') == (now.is_wet(cell) and not dawn.water.is_wet(cell))
  }

  expect screen.contains("╞") and (screen.contains("▲▲") or screen.contains("▼▼"))
}

test "the forecast says what would become of the cell under the cursor" {
  (nights, words) = each((5, "Would dry · Stream bed"), (7, "Would flood · Stream bed"))
  var player = Player.after(:aspen_bottom_in_weather, opening + " n".repeat(nights))
  expect player.press_at(39, 11, "vvv").contains(words)
}

test "looking at the forecast changes nothing, by day or by night" {
  var player = Player.after(:aspen_bottom_in_weather, opening + " n".repeat(each(0, 5)))
  _ = player.press(each("", " "))
  before = copy player.app
  expect player.press("vvv").contains("Dawn forecast")
  _ = player.press("v")
  expect player.app == before
}

test "the forecast closes when the game ends, and then v has two views" {
  var player = Player.after(:bare_moor, "s31,9" + " n".repeat(23))
  _ = player.press("vvvf" + each(" ", "n"))
  expect player.wait(40).contains("The frost has come") and player.app.mode == :plain
  for expected in [Mode.timber, :height] {
    _ = player.press("v")
    expect player.app.mode == expected
  }

  _ = player.press("v")
  expect player.app.mode == :plain
}
