// Where things belong in the picture, and how its colors look.
import colors
import extra/tui
import /src/flock { HenId }
import /src/show { Show }

// How far down the picture something at this height belongs, in pixels. The tests of the pictures
// work this out for themselves, so that a slip in `rod_y` or `pixel_row` can't move both.
pub fn depth_of(height: Int) -> F64 { 40.5 - F64(height) / 1e9 }

pub fn whole(number: F64) -> Int { number.floor().to_int() else panic("it's in the picture") }

// The hens who may be in front of this pixel.
pub fn hens_near(show: Show, x: Int, y: Int) -> List<HenId> {
  flock.ids.filter(id => {
    at = show.race().position(id)
    (x - at.x).abs() <= 5 and -10 <= y - whole(depth_of(at.height)) <= 3
  })
}

// Red, green and blue, from 0 to 255.
pub fn channels_of(color: tui.Color) -> List<Int> {
  match color {
    :rgb(red, green, blue) => [Int(red), Int(green), Int(blue)]
    :numbered(index) if 16 <= index < 232 => {
      at = Int(index) - 16
      [at / 36, at / 6 % 6, at % 6].map(level => [0, 95, 135, 175, 215, 255][level])
    }
    else => panic("the painting uses only full colors and the color cube")
  }
}

// The amount of light in a color, as WCAG measures it.
fn luminance(color: tui.Color) -> F64 {
  light = channels_of(color).map(channel => colors.srgb_to_linear(F64(channel) / 255.0))
  0.2126 * light[0] + 0.7152 * light[1] + 0.0722 * light[2]
}

pub fn contrast(a: tui.Color, b: tui.Color) -> F64 {
  (max(luminance(a), luminance(b)) + 0.05) / (min(luminance(a), luminance(b)) + 0.05)
}
