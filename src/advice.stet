// Reads a viewer's shouts, such as "Mabel 3", "Mabel, get down!" or "m3; u9".
import unicode
import ./flock { Flock, HenId }
import ./mobile { Perch }

pub type Target = perch(Perch) | down

pub data Advice { hen: HenId, target: Target }

const max_shouts_per_line = 3

const letters = ascii_set_where(byte => byte is 'a'..='z')
const punctuation = ascii_set(" \t,.!")

// Two shouts that this flock understands, in quotes, to suggest to a viewer.
pub fn examples(hens: Flock) -> Text { "\"{hens[0].name} 3\" or \"{hens[1].name} down\"" }

// Whether there's nothing on the line but semicolons and blank space.
pub fn is_blank(line: Str) -> Bool {
  claim result
    == every piece in line.bytes.parts(';') { piece.utf8() is some(text) and text.is_blank() }

  claim if not line.has(';') { result == line.is_blank() }

  line.split(';').all(piece => piece.is_blank())
}

// What each of these parts of a line says, leaving out the blank ones.
pub spec fn readings(pieces: [[u8]], hens: Flock, coached: HenId?) -> [Advice?] {
  first = pieces.first() else return []
  later = readings(pieces[1..], hens, coached)
  text = first.utf8() else return later  // A semicolon never splits a character.
  if text.is_blank() { later } else { [parse_shout(text.trim(), hens, coached)] + later }
}

// The shouts between a line's semicolons, in order. It's none if there are too many, or if any
// isn't understood, so that a typo can't leave half a plan.
pub fn parse_line(line: Str, hens: Flock, coached: HenId? = none) -> List<Advice>? {
  // Either the line is refused, or no shout is dropped, added or moved.
  spec said = readings(line.bytes.parts(';'), hens, coached)
  claim (result is none) == (said.has(none) or said.size > 3)
  claim if result is some(found) {
    found.size == said.size and every at, shout in found { said[at] == shout }
  }

  // A line without a semicolon is one shout.
  claim if not line.has(';') and not line.is_blank() {
    if parse_shout(line.trim(), hens, coached) is some(one) {
      result == [one]
    } else {
      result is none
    }
  }

  var shouts = List<Advice>()
  for piece in line.split(';') {
    invariant shouts.size <= 3 and shouts.size <= said.size
    invariant said[shouts.size..] == readings(_rest.remaining(), hens, coached)
    invariant every at, shout in shouts { said[at] == shout }

    if piece.is_blank() { continue }
    if shouts.size == max_shouts_per_line { return none }
    shouts.push(try parse_shout(piece.trim(), hens, coached))
  }

  shouts
}

// A shout starts with a hen's name, or the start of it, and its last word says where to go. One
// that says only where to go is for the `coached` hen.
pub fn parse_shout(shout: Str, hens: Flock, coached: HenId? = none) -> Advice? {
  lowered = shout.lower_ascii()
  trimmed = lowered.trim_chars(punctuation)
  if parse_target(trimmed) is some(target) { return Advice { hen: try coached, target } }
  name_size = trimmed.bytes.skip(0, letters)
  hen = try hen_called(trimmed[..name_size], hens)
  rest = trimmed[name_size..].trim_chars(punctuation).trim_end()
  word = try rest.words().last()

  // A second place is most likely another hen's, after a missed semicolon.
  if has_digit_or_down(rest.trim_suffix(word)) { return none }
  Advice { hen, target: try parse_target(word) }
}

// Here a word is a run of letters, so that no punctuation can hide one.
fn has_digit_or_down(lowered: Str) -> Bool {
  var word = ""
  for character in lowered.chars {
    if unicode.is_letter(character) {
      word.push_char(character)
    } else if word == "down" or unicode.is_digit(character) {
      return true
    } else {
      word.clear()
    }
  }

  word == "down"
}

// The hen whose name is this, or starts with it, in capitals or not.
pub fn hen_called(name: Str, hens: Flock) -> HenId? {
  if name.is_empty() { return none }
  lowered = name.lower_ascii()
  flock.ids.first_where(id => hens[id].name.lower_ascii().starts_with(lowered))
}

fn parse_target(word: Str) -> Target? {
  if word == "down" { return :down }
  number = try word.parse_digits(10)
  :perch(try Perch.of(number - 1))
}
