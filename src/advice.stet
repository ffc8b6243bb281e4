// Reads a viewer's shout, such as "Mabel 3", "m3" or "Mabel, get down!".
import ./flock { Flock, HenId }
import ./mobile { Perch }

pub type Target = perch(Perch) | down

pub data Advice { hen: HenId, target: Target }

const letters = ascii_set_where(byte => byte is 'a'..='z')
const punctuation = ascii_set(" \t,.!")

// A shout starts with a hen's name, or the start of it, and its last word says where to go.
pub fn parse(line: Str, hens: Flock) -> Advice? {
  lowered = line.lower_ascii()
  shout = lowered.trim_chars(punctuation)
  name_size = shout.bytes.skip(0, letters)
  if name_size == 0 { return none }
  hen = try flock.ids.first_where(id => hens[id].name.lower_ascii().starts_with(shout[..name_size]))
  word = try shout[name_size..].trim_chars(punctuation).words().last()
  if word == "down" { return Advice { hen, target: :down } }
  number = try word.parse_digits(10)
  Advice { hen, target: :perch(try Perch.of(number - 1)) }
}
