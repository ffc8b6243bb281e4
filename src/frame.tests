test "in every palette, a frame exactly fills its 80 columns and 23 rows" {
  support: ColorSupport = each(:plain, :ansi16, :ansi256, :true_color)
  var shown = Show.new(12)
  while not shown.is_finished() {
    shown.step_to_next_remark()
    printed = lines(shown, support)
    expect printed.size == 23
    for line in printed { expect visible_width(line) == 80 }
  }
}

fn visible_width(line: Str) -> Int {
  var width = 0, is_in_escape = false
  for glyph in line.chars {
    if glyph == '\u{1b}' { is_in_escape = true }
    if not is_in_escape { width += 1 }
    if glyph == 'm' { is_in_escape = false }
  }

  width
}
