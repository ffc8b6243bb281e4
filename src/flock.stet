// Who the hens are. Each seed deals out new names, weights, temperaments and pigments.
import arrays
import random { Rng }
import ./mobile { Weight }

pub const hen_count = 6

pub type HenId = Int where 0 <= it < hen_count

pub const ids: [HenId; hen_count] = [0, 1, 2, 3, 4, 5]

// The weights are in hundreds of grams.
pub table Build | lightest: Weight | heaviest: Weight {
  bantam        | 7                | 10
  middling      | 17               | 27
  big           | 40               | 48
}

pub table Temperament | description: Str {
  chaser              | "chases whatever is highest"
  schemer             | "waits for a heavy rival to land opposite"
  bully               | "goes straight for the leader"
  diva                | "won't be seen on the lowest perch"
  fidget              | "can't sit still"
  tagalong            | "likes to sit by somebody large"
}

pub type Pigment = madder | ochre | viridian | cerulean | ultramarine | violet

pub data Hen {
  name: Text,
  build: Build,
  weight: Weight,
  temperament: Temperament,
  pigment: Pigment,
} where weight > 0

pub type Flock = [Hen; hen_count]

// No two start with the same letter, so a hen can be marked and called by her initial.
const names: List<Text> = [
  "Agnes", "Beryl", "Clover", "Dot", "Edna", "Fern", "Gladys", "Hattie", "Ida", "Joyce", "Kitty",
  "Lottie", "Mabel", "Nutmeg", "Olive", "Pearl", "Queeny", "Rita", "Sybil", "Tansy", "Una", "Vera",
  "Winnie", "Zelda",
]

pub fn hatch(edit rng: Rng) -> Flock {
  chosen_names = rng.sample(names, hen_count)
  pigments = rng.sample(Pigment.all, hen_count)
  var builds: List<Build> = [:big, :middling, :middling, :middling, :bantam, :bantam]
  rng.shuffle(edit builds)
  temperaments = deal_temperaments(edit rng)
  arrays.filled_by(id => Hen {
    name: chosen_names[id],
    build: builds[id],
    weight: rng.between(builds[id].lightest, builds[id].heaviest),
    temperament: temperaments[id],
    pigment: pigments[id],
  })
}

// Every race needs a chaser, a schemer and a bully. The other three are luck.
fn deal_temperaments(edit rng: Rng) -> List<Temperament> {
  var dealt: List<Temperament> = [:chaser, :schemer, :bully]
  extras: List<Temperament> = [:chaser, :schemer, :diva, :fidget, :tagalong]
  dealt.append(rng.sample(extras, hen_count - dealt.size))
  rng.shuffle(edit dealt)
  dealt
}

pub fn Hen.initial(self) -> Char { Char(@name[0]) }

pub fn Hen.weight_text(self) -> Text { "{@weight / 10}.{@weight % 10}kg" }
