// Colors, how pigments mix, and how to ask a terminal for them.
import ./escapes
import ./flock { Pigment }

// Each channel runs from 0 to 1.
pub data Rgb { red: F64, green: F64, blue: F64 }

pub fn rgb(hex: Int) -> Rgb {
  Rgb {
    red: F64(hex >> 16) / 255.0,
    green: F64((hex >> 8) & 255) / 255.0,
    blue: F64(hex & 255) / 255.0,
  }
}

// The color of a pigment at full strength on white paper.
pub table hue(pigment: Pigment) -> Rgb {
  :madder      => rgb(0xd02c50)
  :ochre       => rgb(0xd87c08)
  :viridian    => rgb(0x2c9444)
  :cerulean    => rgb(0x0c9cb8)
  :ultramarine => rgb(0x3450d0)
  :violet      => rgb(0x9c38b8)
}

pub fn Rgb.mix(self, other: Rgb, share: F64) -> Rgb {
  Rgb {
    red: @red + (other.red - @red) * share,
    green: @green + (other.green - @green) * share,
    blue: @blue + (other.blue - @blue) * share,
  }
}

// This color as it's seen through a transparent layer. Layers only take light away, as watercolors
// do, so blue over yellow makes green.
pub fn Rgb.glazed(self, layer: Rgb, strength: F64) -> Rgb {
  Rgb {
    red: @red * layer.red.pow(strength),
    green: @green * layer.green.pow(strength),
    blue: @blue * layer.blue.pow(strength),
  }
}

pub fn Rgb.lightness(self) -> F64 { 0.3 * @red + 0.59 * @green + 0.11 * @blue }

fn to_byte(channel: F64) -> Int { (channel * 255.0).round().to_int_clamped(0, 255) }

pub type Depth = indexed | full

// The part of an escape sequence that follows 38 or 48.
pub fn Rgb.code(self, depth: Depth) -> Text {
  (r, g, b) = (to_byte(@red), to_byte(@green), to_byte(@blue))
  match depth {
    :full => "2;{r};{g};{b}"
    :indexed => "5;{nearest_index(r, g, b)}"
  }
}

const cube_levels = [0, 95, 135, 175, 215, 255]

fn nearest_level(channel: Int) -> Int {
  cube_levels.find_min_by(level => (level - channel).abs()) else panic("there are six levels")
}

// Only the color cube is used, since the gray ramp would turn pale washes to mud. So would the
// cube's own grays, which give way to the nearest tint. Black is kept for the captions.
fn nearest_index(red: Int, green: Int, blue: Int) -> Int {
  var levels = [nearest_level(red), nearest_level(green), nearest_level(blue)]
  if levels[0] > 0 and levels[0] == levels[1] == levels[2] and not (red == green == blue) {
    levels = nearest_tint([red, green, blue], levels[0])
  }

  16 + 36 * levels[0] + 6 * levels[1] + levels[2]
}

// Moves one channel a level away from this gray: the strongest up, or the weakest down.
fn nearest_tint(channels: [Int; 3], gray: Int) -> [Int; 3] {
  weakest = channels.find_min_by(channel => channel) else panic("there are three channels")
  strongest = channels.find_max_by(channel => channel) else panic("there are three channels")
  var darker = [gray; 3], lighter = [gray; 3]
  darker[weakest] -= 1
  if gray == cube_levels.size - 1 { return darker }
  lighter[strongest] += 1
  if miss(lighter, channels) < miss(darker, channels) { lighter } else { darker }
}

// The square of the distance from a color of the cube to the one that's wanted.
fn miss(levels: [Int; 3], channels: [Int; 3]) -> Int {
  [0, 1, 2].sum(at => (cube_levels[levels[at]] - channels[at]).pow(2))
}

// One character on the screen.
pub data Cell { glyph: Char, ink: Rgb, paper: Rgb }

// Colors are only sent when they change, and the line leaves none set.
pub fn encode(cells: [Cell], depth: Depth) -> Text {
  var line = "", ink = "", paper = ""
  for cell in cells {
    new_ink = cell.ink.code(depth)
    new_paper = cell.paper.code(depth)
    if new_paper != paper {
      line.add("\u{1b}[48;{new_paper}m")
      paper = new_paper
    }

    if cell.glyph == ' ' or new_ink == paper {
      line.push(' ')
      continue
    }

    if new_ink != ink {
      line.add("\u{1b}[38;{new_ink}m")
      ink = new_ink
    }

    line.push_char(cell.glyph)
  }

  line + escapes.reset_colors
}

expect rgb(0xff8700).code(:full) == "2;255;135;0"
expect rgb(0xff8700).code(:indexed) == "5;208"

// A dusky pink, a greenish wash and the palest sky keep their tints, and a caption's slate is
// black.
expect [0xe6d0dc, 0xb0beac, 0xf4f6f0, 0x201820].map(hex => rgb(hex).code(:indexed))
  == ["5;224", "5;151", "5;230", "5;16"]

test "a color that doesn't change isn't sent again" {
  cell = Cell { glyph: 'x', ink: rgb(0), paper: rgb(0xffffff) }
  expect encode([cell, cell], :indexed) == "\u{1b}[48;5;231m\u{1b}[38;5;16mxx\u{1b}[0m"
}

test "blue over yellow makes green" {
  mixed = rgb(0xffffff).glazed(hue(:ochre), 0.3).glazed(hue(:cerulean), 0.3)
  expect mixed.green > mixed.red and mixed.green > mixed.blue
}
