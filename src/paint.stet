// Colors that can be mixed, and the tile that shows one cell.
import colors { ColorSupport }
import extra/tui { Style }

pub data Rgb { red: u8, green: u8, blue: u8 }

pub fn rgb(red: u8, green: u8, blue: u8) -> Rgb { Rgb { red, green, blue } }

pub const black = rgb(0, 0, 0)
pub const white = rgb(255, 255, 255)

// Moves toward `other` by a percentage, and no further than `other` itself.
pub fn Rgb.toward(self, other: Rgb, percent: Int) -> Rgb {
  share = percent.clamp(0, 100)
  rgb(mix(@red, other.red, share), mix(@green, other.green, share), mix(@blue, other.blue, share))
}

fn mix(from: Int, to: Int, percent: Int) -> u8 { u8((from * (100 - percent) + to * percent) / 100) }

pub fn Rgb.color(self) -> tui.Color { :rgb(@red, @green, @blue) }

// The color that a terminal shows for this one. A bright color counts as its plain form, since the
// Linux console has no bright backgrounds.
fn Rgb.shown_in(self, palette: ColorSupport) -> tui.Color {
  // tui only gives away its choice in the escape sequence that it writes.
  line = tui.format_runs([tui.Run { text: " ", style: Style { color: @color() } }], palette)
  shown = Style {}.after_codes(line.trim_prefix("\x1b[").cut('m').0).color
  if shown is :numbered(number) and 8 <= number < 16 { plain_colors[number - 8] } else { shown }
}

const plain_colors: [tui.Color; 8] = [:black, :red, :green, :yellow, :blue, :magenta, :cyan, :white]

// Lightens or darkens an ink until the terminal can tell it from the paper.
fn Rgb.apart_from(self, paper: Rgb, palette: ColorSupport) -> Rgb {
  is_dark = Int(paper.red) + paper.green + paper.blue < 3 * 128
  (far, near) = if is_dark { (white, black) } else { (black, white) }
  background = paper.shown_in(palette)
  for percent in [0, 50, 100] {
    ink = @toward(far, percent)
    if ink.shown_in(palette) != background { return ink }
  }

  // The paper is shown as `far`.
  near
}

// A cell is two characters wide, which makes it about square.
pub const tile_width = 2

// Texture may blend into the paper on a terminal with few colors. Any other glyph is a mark.
pub data Tile { glyph: Text, ink: Rgb, paper: Rgb, is_texture: Bool = false }

pub fn Tile.with_mark(self, take glyph: Text, ink: Rgb) -> Tile {
  Tile { glyph, ink, paper: @paper }
}

const night_sky = rgb(2, 16, 70)

pub fn Tile.darkened(self, percent: Int) -> Tile {
  Tile { ..self, ink: @ink.toward(night_sky, percent), paper: @paper.toward(night_sky, percent) }
}

pub fn Tile.style(self, palette: ColorSupport) -> Style {
  ink = if @is_texture { @ink } else { @ink.apart_from(@paper, palette) }
  Style { color: ink.color(), background: @paper.color() }
}

expect rgb(0, 100, 200).toward(rgb(100, 100, 0), 25) == rgb(25, 100, 150)
expect rgb(0, 0, 0).toward(rgb(9, 9, 9), 250) == rgb(9, 9, 9)

test "any ink is set apart from any paper, and one that's already apart is kept" (
  ink: Rgb,
  paper: Rgb,
) {
  palette = each(ColorSupport.ansi16, :ansi256, :true_color)
  for start in [ink, paper] {
    chosen = start.apart_from(paper, palette)
    expect chosen.shown_in(palette) != paper.shown_in(palette)
    expect (chosen == start) == (start.shown_in(palette) != paper.shown_in(palette))
  }
}
