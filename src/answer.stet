// What the commentary says to a line that a viewer has typed.
import ./advice { Advice }
import ./flock { Flock, HenId }

// How a line went down.
pub type Answer =
  | too_late
  | not_understood
  | out_of_breath
  | ignored(sulker: HenId)  // No shout was heard, and the first was at her.
  | heard(List<Advice>)

pub fn Answer.wording(self, hens: Flock) -> Text {
  match self {
    :too_late => "Too late for advice. It's too dark to fly."
    :not_understood => "The hens look blank. Try {advice.examples(hens)}."
    :out_of_breath => "You're out of breath, and nobody hears the wheeze."
    :ignored(sulker) => "{hens[sulker].name} is sulking, and pretends not to hear."
    :heard(shouts) => crowd_yells(shouts, hens)
  }
}

pub fn crowd_yells(heard: [Advice], hens: Flock) -> Text {
  if heard is [only] {
    name = hens[only.hen].name
    return match only.target {
      :perch(perch) => "\"{name}! Perch {perch + 1}!\" yells the crowd, and {name} cocks her head."
      :down => "\"{name}! Get down!\" yells the crowd, and {name} eyes the straw."
    }
  }

  yells = heard.map(shout => match shout.target {
    :perch(perch) => "{hens[shout.hen].name} {perch + 1}!"
    :down => "{hens[shout.hen].name} down!"
  })

  "\"{yells.join(" ")}\" yells the crowd, and heads turn."
}
