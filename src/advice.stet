// Reads a viewer's shout, such as "Mabel 3", "m3" or "Mabel, get down!".
import ./flock { Flock, HenId }
import ./mobile { Perch }

pub type Target = perch(Perch) | down

pub data Advice { hen: HenId, target: Target }

const letters = ascii_set_where(byte => byte is 'a'..='z')
const punctuation = ascii_set(" \t,.!")

// A shout starts with a hen's name, or the start of it, and its last word says where to go. One
// that says only where to go is for the `coached` hen.
pub fn parse(line: Str, hens: Flock, coached: HenId? = none) -> Advice? {
  lowered = line.lower_ascii()
  shout = lowered.trim_chars(punctuation)
  if parse_target(shout) is some(target) { return Advice { hen: try coached, target } }
  name_size = shout.bytes.skip(0, letters)
  hen = try hen_called(shout[..name_size], hens)
  word = try shout[name_size..].trim_chars(punctuation).words().last()
  Advice { hen, target: try parse_target(word) }
}

// The hen whose name is this, or starts with it, in capitals or not.
pub fn hen_called(name: Str, hens: Flock) -> HenId? {
  if name.is_empty() { return none }
  lowered = name.lower_ascii()
  flock.ids.first_where(id => hens[id].name.lower_ascii().starts_with(lowered))
}

fn parse_target(word: Str) -> Target? {
  if word == "down" { return :down }
  number = try word.parse_digits(10)
  :perch(try Perch.of(number - 1))
}
