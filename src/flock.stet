// Who the hens are. Each seed deals out new names, weights, temperaments and pigments.
import random { Rng }
import ./mobile { Weight }

pub const hen_count = 6

pub type HenId = Int where 0 <= it < hen_count

pub const ids: [HenId; hen_count] = [0, 1, 2, 3, 4, 5]

// The weights are in hundreds of grams.
pub table Build | lightest: Weight | heaviest: Weight {
  bantam        | 7                | 10
  middling      | 17               | 27
  big           | 40               | 48
}

// `patience` is the least time that she stays on a perch before she looks around.
pub table Temperament | patience: Duration | description: Str {
  chaser              | 2s                 | "chases whatever is highest"
  schemer             | 8s                 | "waits for a heavy rival to land opposite"
  bully               | 3s                 | "goes straight for the leader"
  diva                | 3s                 | "won't be seen on the lowest perch"
  fidget              | 1.5s               | "can't sit still"
  tagalong            | 1.5s               | "likes to sit by somebody large"
}

pub type Pigment = madder | ochre | viridian | cerulean | ultramarine | violet

pub data Hen {
  name: Text,
  build: Build,
  weight: Weight,
  temperament: Temperament,
  pigment: Pigment,
} where weight > 0

pub type Flock = [Hen; hen_count]

// No two start with the same letter, so a hen can be marked and called by her initial. None is
// over five letters, so that the whole flock fits on a line.
const names: List<Text> = [
  "Agnes", "Beryl", "Cora", "Dot", "Edna", "Fern", "Greta", "Hetty", "Ida", "Joyce", "Kitty",
  "Lotte", "Mabel", "Nell", "Olive", "Pearl", "Quill", "Rita", "Sybil", "Tansy", "Una", "Vera",
  "Wilma", "Zelda",
]

pub fn hatch(edit rng: Rng) -> Flock {
  chosen_names = rng.sample(names, hen_count)
  pigments = rng.sample(Pigment.all, hen_count)
  roles = deal_roles(edit rng)
  var hens = List<Hen>()
  for id, (build, temperament) in roles {
    weight = rng.between(build.lightest, build.heaviest)
    hens.push(Hen { name: chosen_names[id], build, weight, temperament, pigment: pigments[id] })
  }

  [hens[0], hens[1], hens[2], hens[3], hens[4], hens[5]]
}

// Every race needs a chaser, a schemer and a bully, and a bantam who sits too close to the big one.
// The other two temperaments are luck, and so is who gets which.
fn deal_roles(edit rng: Rng) -> List<(Build, Temperament)> {
  builds: List<Build> = [:big, :middling, :middling, :middling, :bantam]
  extras: List<Temperament> = [:chaser, :schemer, :diva, :fidget]
  var temperaments: List<Temperament> = [:chaser, :schemer, :bully]
  temperaments.append(rng.sample(extras, 2))
  rng.shuffle(edit temperaments)

  var roles: List<(Build, Temperament)> = [(:bantam, :tagalong)]
  for at, build in builds { roles.push((build, temperaments[at])) }
  rng.shuffle(edit roles)
  roles
}

pub fn Hen.initial(self) -> Char { Char(@name[0]) }

pub fn Hen.weight_text(self) -> Text { "{@weight / 10}.{@weight % 10}kg" }
