// The one-line race commentary. It has its own random numbers, so it can't affect the race.
import random { Rng }
import ./backlog { Backlog }
import ./evening { Evening }
import ./flock { HenId }
import ./race { Event, Place, Race, frames_per_second }
import ./ticker { Kind, Ticker }

const greeting = "Good evening! Six hens, one hanging roost, and a minute of daylight."

// A hen has to hold the lead for this many frames before it's worth a mention.
const settled_lead = 8

// How the show is being watched.
pub type Viewing = live | stills

type Remark { kind: Kind, wordings: List<Text> }

pub type Commentator {
  ticker: Ticker = Ticker { line: greeting, kind: :bulletin, frames_shown: 1 },
  backlog: Backlog = Backlog.new(),
  said: Set<Text> = Set(),
  last_event: Event? = none,
  leader: HenId? = none,
  lead_frames: Int = 0,
  is_lead_reported: Bool = false,
  announced_leader: HenId? = none,  // Whose lead the line is about.
  rng: Rng,
}

pub fn Commentator.new(seed: u64) -> Commentator { Commentator { rng: random.stream(seed, 1) } }

pub fn Commentator.line(self) -> Str { @ticker.line }

// Call this after each frame of the race. News that can't be told at once is dropped, so that the
// line never lags behind the picture. Only a fling or a time check can wait, in the backlog.
pub fn Commentator.watch(edit self, evening: Evening, event: Event?) {
  spec before = old @ticker

  // Only a fling or the verdict replaces a line that has been up for under a second.
  claim @ticker.line == before.line
    or before.frames_shown >= frames_per_second
    or event is some(:flung(_))
    or evening.race.is_over

  // Only the verdict replaces a live answer that has been up for under a second.
  claim if before.kind is :live_answer
      and before.frames_shown < frames_per_second
      and not evening.race.is_over {
    @ticker == Ticker { ..before, frames_shown: before.frames_shown + 1 }
  }

  race = evening.race
  @backlog.update(race)
  if race.is_over {
    @say(verdict(race), :verdict)
  } else if event is not some(:flung(_)) and @ticker.gives_way_to(:bulletin) {
    @catch_up(race)
  }

  if event is some(happened) { @report(evening, happened) }
  @follow_the_lead(race)
  @ticker.frames_shown += 1
}

// Says one thing that has been waiting, if anything has.
fn Commentator.catch_up(edit self, race: Race) {
  proved require @ticker.gives_way_to(:bulletin)

  match @backlog.pop(race) {
    some(:fling(wordings)) => @say_one_of(wordings, :bulletin)
    some(:time_check(line)) => @say(line, :bulletin)
    none => {}
  }
}

// Of the events that come too soon to be told, only a fling is kept for later.
fn Commentator.report(edit self, evening: Evening, event: Event) {
  if @describe(evening, event) is some(news) {
    is_told = @offer(news)
    if not is_told and event is :flung(hen) { @backlog.add_fling(hen, news.wordings) }
  }

  if event is not :flung(_) { @last_event = event }
}

// Interrupts whatever is being said, to answer a shout.
pub fn Commentator.answer(edit self, take line: Text, viewing: Viewing) {
  claim @ticker.line == old line and @ticker.frames_shown == 0
  claim (@ticker.kind is :live_answer) == (viewing is :live)

  @say(line, if viewing is :live { :live_answer } else { :printed_answer })
}

pub fn Commentator.say_good_night(edit self, race: Race) {
  name = if race.sole_leader() is some(id) { race.flock[id].name } else { "all" }
  @say("Darkness. Every hen is asleep where she stood. Good night, {name}.", :verdict)
}

// Returns false if it's too soon to replace the line that's up.
fn Commentator.offer(edit self, remark: Remark) -> Bool {
  if not @ticker.gives_way_to(remark.kind) { return false }
  @say_one_of(remark.wordings, remark.kind)
  true
}

// Prefers a wording that hasn't been used tonight.
fn Commentator.say_one_of(edit self, wordings: [Text], kind: Kind) {
  proved require @ticker.gives_way_to(kind)

  fresh = wordings.filter(wording => not @said.has(wording))
  line = @rng.choice(fresh) else @rng.choice(wordings) else panic("a remark has a wording")
  @said.add(line)
  @say(line, kind)
}

fn Commentator.say(edit self, take line: Text, kind: Kind) {
  proved require @ticker.gives_way_to(kind)

  @ticker = Ticker { line, kind }
  @announced_leader = none
}

fn Commentator.follow_the_lead(edit self, race: Race) {
  leader = race.sole_leader()
  if leader != @leader {
    @leader = leader
    @lead_frames = 0
    @is_lead_reported = false
  }

  @lead_frames += 1
  id = leader else return
  if @is_lead_reported or @lead_frames < settled_lead or race.is_over { return }
  :standing(:perch(perch)) = race.stances[id] else return
  name = race.flock[id].name

  // These are in the past tense, since she may lose the star while the line is still up.
  @is_lead_reported = @announced_leader == id or @offer(remark(:news, [
    "{name} took the lead, on perch {perch + 1}. Nobody breathed.",
    "{name} got into the lead, and pretended that she'd planned it.",
    "{name} rose to the top, and looked down her beak at everyone.",
    "The roost swung, and {name} came out on top!",
  ]))

  if @is_lead_reported { @announced_leader = id }
}

fn verdict(race: Race) -> Text {
  winners = race.leaders()
  [winner] = winners else return "Last light! A dead heat: {names(race, winners)}!"
  name = race.flock[winner].name
  match race.stances[winner].place() {
    :rafters(_) => "Last light! {name} is Top Hen, from the rafters, entirely by accident!"
    :perch(perch) => "Last light! {name} is Top Hen, on perch {perch + 1}!"
    :straw(_) => "Last light! {name} is Top Hen!"
  }
}

pub fn names(race: Race, ids: [HenId]) -> Text { ids.map(id => race.flock[id].name).join(" & ") }

fn remark(kind: Kind, take wordings: List<Text>) -> Remark { Remark { kind, wordings } }

fn Commentator.describe(self, evening: Evening, event: Event) -> Remark? {
  hens = evening.race.flock
  match event {
    :took_off(id, from, to) => describe_takeoff(evening, id, from, to)
    :landed(id, :perch(perch), _) => if hens[id].build is :big {
      remark(:news, [
        "{hens[id].name} lands on {perch + 1}, and the whole roost groans.",
        "Down comes {hens[id].name} on {perch + 1}, and down goes {perch + 1}.",
      ])
    } else {
      remark(:chatter, ["{hens[id].name} claims perch {perch + 1}. It starts sinking at once."])
    }
    :landed(id, :straw(_), :tumbling) => remark(:chatter, [
      "{hens[id].name} sulks in the straw, with her back to everybody.",
      "{hens[id].name} isn't speaking to anyone.",
    ])
    :landed(_, _, _) => none
    :shoved(id, loser) => remark(:news, [
      "{hens[id].name} shoves {hens[loser].name} clean off! The referee is a worm, and says nothing.",
      "{hens[id].name} arrives bottom first, and {hens[loser].name} is suddenly elsewhere.",
      "Feathers everywhere! {hens[id].name} barges {hens[loser].name} into the straw.",
      "{hens[loser].name} was there first. {hens[id].name} doesn't see how that's relevant.",
    ])
    :bounced(id, holder) => remark(:news, [
      "{hens[id].name} bounces off {hens[holder].name} like a sock off a sofa.",
      "{hens[holder].name} will not be moved. {hens[id].name} will, downward.",
      "One peck from {hens[holder].name}, and {hens[id].name} remembers an errand on the floor.",
    ])
    :flung(id) => @describe_fling(evening.race, hens[id].name)
  }
}

fn Commentator.describe_fling(self, race: Race, flier: Str) -> Remark {
  remark(:fling, match @last_event {
    some(:took_off(id, :perch(_), _)) => [
      "{race.flock[id].name} hops off, and {flier} is FLUNG INTO THE RAFTERS!",
      "Off gets {race.flock[id].name}, TWANG goes the pole, and {flier} is in the rafters!",
    ]
    some(:landed(id, :perch(_), _)) => [
      "{race.flock[id].name} lands with a thump, and {flier} is FLUNG INTO THE RAFTERS!",
    ]
    else => ["The pole whips up, and {flier} is FLUNG INTO THE RAFTERS!"]
  })
}

fn describe_takeoff(evening: Evening, id: HenId, from: Place, to: Place) -> Remark? {
  hen = evening.race.flock[id]
  mind = evening.minds.of[id]
  reason = mind.plan?.reason
  :perch(perch) = to else {
    if reason != :huff { return none }
    return remark(:news, ["{hen.name} finds that she's lowest, and flounces off to sulk."])
  }

  if mind.errand == :on_her_way {
    return remark(:news, ["{hen.name} takes your advice, and flaps off to {perch + 1}."])
  }

  if reason is some(:scheme(rival)) {
    rival_name = evening.race.flock[rival].name
    return remark(:drama, [
      "{hen.name} was waiting for {rival_name} to land. She slips across to {perch + 1}.",
      "With {rival_name} weighing down one side, clever {hen.name} takes the other.",
      "{hen.name} looks at {rival_name}, does a little sum, and makes for {perch + 1}.",
    ])
  }

  if from is :rafters(_) {
    return remark(:chatter, ["{hen.name} loses her grip on the rafters, and aims for {perch + 1}."])
  }

  remark(:chatter, [
    match hen.temperament {
      :chaser => "{hen.name} sees that {perch + 1} is high, and has learned nothing."
      :schemer => "{hen.name} tires of waiting, and settles for {perch + 1}."
      :bully => "{hen.name} rolls up her sleeves and heads for {perch + 1}."
      :diva => "{hen.name} feels that perch {perch + 1} would suit her coloring."
      :fidget => "{hen.name} is off to {perch + 1}, for no reason that she could give you."
      :tagalong => "Little {hen.name} scrambles for {perch + 1}. What could go wrong?"
    },
  ])
}
