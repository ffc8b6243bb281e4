import random
import ./testing/staging { hen_named }

// Quill, Hetty, Una, Zelda, Dot and Vera.
fn hens() -> Flock {
  var rng = random.new(7)
  flock.hatch(edit rng)
}

const hetty = hen_named(7, "Hetty")
const una = hen_named(7, "Una")
const dot = hen_named(7, "Dot")
const vera = hen_named(7, "Vera")

test "a hen answers to her name or the start of it" {
  line = each("Una 3", "u3", "UN 3", "  una,3!! ", "Una, go to perch 3.")
  expect parse_shout(line, hens()) == Advice { hen: una, target: :perch(2) }
}

test "a hen can be called down" {
  expect parse_shout("Dot, get down!", hens()) == Advice { hen: dot, target: :down }
}

test "anything else is just noise" {
  line = each("", "3", "Una", "Una 0", "Una 10", "Una -1", "Unas 3", "Mabel 3", "Úna 3", "Una ３")
  expect parse_shout(line, hens()) is none
  expect parse_shout("Una 99999999999999999999999", hens()) is none
}

test "no shout is a crash" (name: Text, place: Text) { _ = parse_shout("u{name} {place}", hens()) }

test "a bare perch or down is for the coached hen, and a name still calls any other" {
  for line in ["9", " 9! "] {
    expect parse_shout(line, hens(), vera) == Advice { hen: vera, target: :perch(8) }
  }

  for line in ["down", "DOWN!"] {
    expect parse_shout(line, hens(), vera) == Advice { hen: vera, target: :down }
  }

  expect parse_shout("d 9", hens(), vera) == Advice { hen: dot, target: :perch(8) }
  for line in ["", "0", "10", "d", "3 4", "Mabel 3"] {
    expect parse_shout(line, hens(), vera) is none
  }

  expect parse_shout("down", hens()) is none
}

const una_9 = Advice { hen: una, target: :perch(8) }
const hetty_down = Advice { hen: hetty, target: :down }

test "semicolons part up to three shouts, and blank parts don't count" {
  expect parse_line(";Una 9;; ;", hens()) == [una_9]
  expect parse_line("Hetty, get down!; Una 9", hens()) == [hetty_down, una_9]
  expect parse_line("u9;;h down;\u{a0};\ru9;", hens()) == [una_9, hetty_down, una_9]
  expect parse_line("9; h down; 9", hens(), una) == [una_9, hetty_down, una_9]
}

test "a comma doesn't part two shouts" { expect parse_line("Una 1, Hetty 9", hens()) is none }

// What may come between a hen's name and her place.
table Filler | text: Str    | is_a_place: Bool {
  perch      | "9"          | true
  no_perch   | "10"         | true
  initial    | "h1"         | true
  ordinal    | "2nd"        | true
  wide_digit | "３"         | true
  down       | "down"       | true
  loud_down  | "DOWN"       | true
  mixed_down | "dOWn"       | true
  name       | "Hetty"      | false
  verb       | "go"         | false
  sundown    | "sundown"    | false
  downstairs | "downstairs" | false
  accented   | "downé"      | false
  nothing    | ""           | false
}

const marks: List<Text> = [
  " ",
  "\t",
  "\r",
  "\u{a0}",
  ",",
  ", ",
  ":",
  ".",
  "!",
  "?",
  "-",
  "_",
  "/",
  "(",
  "\"",
  "…",
  "—",
]

type Mark = Int where 0 <= it < 17

test "a shout is understood just if no digit or down comes before its last word" (
  advice: Advice,
  middle: List<(Mark, Filler)>,
  ending: Mark,
) {
  coached: HenId? = each(none, 0)
  flourish = each("", "!", "\r.")
  place = if advice.target is :perch(perch) { "{perch + 1}" } else { "down" }
  for size in 0..=min(middle.size, 6) {
    between = middle[..size].map(((mark, filler)) => "{marks[mark]}{filler.text}").join("")
    line = "{hens()[advice.hen].name}{between}{marks[ending]} {place}{flourish}"
    is_muddled = middle[..size].any(((_, filler)) => filler.is_a_place)
    expect parse_line(line, hens(), coached) == if is_muddled { none } else { [advice] }
  }
}

test "one part that isn't understood, or a fourth, spoils the whole line" {
  line = each("Una 9; Hetty 10", "Mabel 1; Una 9", "u9; !; h1", "u9; 1", "Una; 9", "u9;h1;z5;d2")
  expect parse_line(line, hens()) is none
}

test "a line is blank if all its parts are" {
  for line in ["", " ", ";", " ; ;", "\t;\u{a0}"] { expect is_blank(line) }
  for line in ["u9", ";;u9", "; ,"] { expect not is_blank(line) }
}
