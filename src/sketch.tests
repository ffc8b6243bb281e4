import ./show { with_wash }
import ./wash { Wash, soaked }

test "the wettest wash dots the air, and covers nothing that's drawn" {
  var shown = Show.new(u64(each(1, 2)))
  while not shown.is_finished() {
    shown.step_to_next_remark()
    clean = draw(with_wash(shown, Wash.new()), has_color: false).join("")
    wet = draw(with_wash(shown, soaked(:violet)), has_color: false).join("")
    for at, glyph in clean.bytes { expect wet[at] == glyph or glyph == ' ' and wet[at] == '.' }
    expect not clean.contains(".") and wet.count(".") > columns * rows / 4
  }
}

test "a wash is dotted where it lies, in its own color" {
  var paper = Wash.new()
  paper.dab(:viridian, 3, 6, 1, wash.saturated)
  lines = draw(with_wash(Show.new(1), paper), has_color: true)
  expect lines[3].starts_with("   \u{1b}[32m.\u{1b}[0m ")
  expect lines.join("").count(".") == 1
}
