// Colors that can be mixed, and the tile that shows one cell.
import extra/tui { Style }

pub data Rgb { red: u8, green: u8, blue: u8 }

pub fn rgb(red: u8, green: u8, blue: u8) -> Rgb { Rgb { red, green, blue } }

// Moves toward `other` by a percentage, and no further than `other` itself.
pub fn Rgb.toward(self, other: Rgb, percent: Int) -> Rgb {
  share = percent.clamp(0, 100)
  rgb(mix(@red, other.red, share), mix(@green, other.green, share), mix(@blue, other.blue, share))
}

fn mix(from: Int, to: Int, percent: Int) -> u8 { u8((from * (100 - percent) + to * percent) / 100) }

pub fn Rgb.color(self) -> tui.Color { :rgb(@red, @green, @blue) }

// A cell is two characters wide, which makes it about square.
pub const tile_width = 2

pub data Tile { glyph: Text, ink: Rgb, paper: Rgb }

const night_sky = rgb(2, 16, 70)

pub fn Tile.darkened(self, percent: Int) -> Tile {
  Tile { ..self, ink: @ink.toward(night_sky, percent), paper: @paper.toward(night_sky, percent) }
}

pub fn Tile.style(self) -> Style { Style { color: @ink.color(), background: @paper.color() } }

expect rgb(0, 100, 200).toward(rgb(100, 100, 0), 25) == rgb(25, 100, 150)
expect rgb(0, 0, 0).toward(rgb(9, 9, 9), 250) == rgb(9, 9, 9)
