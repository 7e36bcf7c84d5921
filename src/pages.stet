// The menu and the help, which cover the valley while they're open.
import extra/term_ui as ui
import extra/tui { Style }
import ./aims { good_dawns_to_win, muddy_dawns_to_lose }
import ./app { App, Page, Topic }
import ./layout
import ./levels { Level }

const heading = Style { color: :cyan, bold: true }

const premise = """
  Beavers have no plan. They pile sticks and mud on the loudest trickle, and the pond rises until
  it spills somewhere else. You choose where the water makes a noise.
  """

pub fn menu(edit app: App) {
  ui.dialog("menu", "The Sound of a Leak", width: :fixed(64), gap: 1, () => {
    ui.text(premise.replace("\n", " "))
    ui.column(() => {
      for position, level in Level.all {
        digit = Char(u8('1') + u8(position))
        ui.row(gap: 2, () => {
          ui.label("{digit}", style: heading)
          ui.label(level.title(), style: Style { bold: true }, width: :fixed(12))
          ui.label(level.blurb())
        })

        if ui.is_pressed(:char(digit)) { app.start(level) }
      }
    })

    ui.label("Enter go to {app.level.title()}   ? help   q quit", style: heading)
    if ui.is_pressed(:enter) or ui.is_pressed(:escape) { app.page = :valley }
    if ui.is_pressed(:char('?')) { app.page = :help(:playing, :menu) }
    if ui.is_pressed(:char('q')) { ui.quit() }
  })
}

// Each topic's title and text, and the topic that Space turns to.
table help_on(topic: Topic) -> (Str, Str, Topic) {
  :playing => ("How to play", playing_text, :weather)
  :weather => ("Rain, drought and the forecast", weather_text, :playing)
}

pub fn help(edit app: App, topic: Topic, opened_from: Page) {
  (title, text, next) = help_on(topic)
  (next_title, _, _) = help_on(next)
  ui.dialog(topic.name, title, width: :fixed(layout.screen_columns), () => {
    for line in text.lines() { ui.label(line) }
    ui.label("Space {next_title.lower_ascii()}   Esc back", style: heading, align: :right)
    if ui.is_pressed(:char(' ')) { app.page = :help(next, opened_from) }
    for key in [tui.Key.escape, :enter, :char('?'), :char('q')] {
      if ui.is_pressed(key) { app.page = opened_from }
    }
  })
}

const playing_text = """
  Meet all three aims at {good_dawns_to_win} dawns in a row. {muddy_dawns_to_lose} with a wet lane, and you lose.
  Beavers take each stick to the loudest leak that they can hear and reach.
  They drag timber 6 cells over land, but float it 42 across deep water.

  s  Drop a stone. It's loud in running water, and louder with more on top.
     Dams are cheapest where hillsides pinch the stream.
  p  Lay a pipe through a dam, best over the old stream bed. It's silent, and
     holds the pond just below where it was. Press again to lower the pond.
  w  Plant a willow within 2 cells of water. It grows back when it's cut.
  x  Pick up a stone or a pipe.
  u  Take back your last move with s, p, w or x. Time doesn't go back.
  v  View timber in reach of the cursor, ground below it, or the forecast.

  Arrows or h j k l move, and Shift strides. Tab visits the leaks.
  Space starts or pauses the night, f speeds it up and n skips to dawn.

  ▬● beaver  ◢◣ lodge  () entrance  ## dam  xx drowned dam  /_ loose stick
  *≈ leak    ~~ stream -- pond      ", marsh  == lane  oo stones  ╞╡ pipe
  ♣♣ aspen   ▴  stump  ψψ willow    ι  cutting
  """

const weather_text = """
  Games 4 to 6 have weather. It begins at nightfall and lasts until the next.
  The bottom line shows the present weather, and that of the next 3 nights.

  Rain      backs up the pipes. Each mouth counts as 15 cm higher, up to its
            dam's top. Any noise is 2 louder, and every hollow fills.
  Drought   stops the springs, so nothing runs and nothing is heard.

  In every game, a pond that nothing feeds keeps its water, up to its lowest
  rim. It falls 5 cm at each dawn, until running water or rain fills it.

  v's third view is the forecast: the water at the coming dawn, if no dam were
  to change. It follows your tools, but leaves out the beavers' work.

  ▲▲ would flood   ▼▼ would dry   ¦ rain   ∴ parched ground   .. dry bed
  """
