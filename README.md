# Top Hen at Sundown

Six watercolor hens have a minute to get highest on a roost that hangs like a mobile, where every
perch sinks as soon as somebody lands on it. They scramble, shove and sulk, bantams get flung into
the rafters, and whoever is highest at last light wins. Each seed brings a new flock and roost.

    stet build                        # writes tmp/main
    tmp/main                          # a new evening
    tmp/main --seed 7                 # the same evening every time
    tmp/main --seed 7 --color full    # watercolors, if your terminal wasn't recognized
    tmp/main --coach 3                # coach a hen for three evenings, and get a score
    tmp/main --seed 7 --step          # a still at a time, waiting for you after each
    tmp/main --seed 7 > evening.txt   # a still for each line of commentary, with no waiting

It needs a window of 80x24, and looks best in 24-bit color. With fewer than 256 colors, or with
`NO_COLOR` set, it draws in ASCII. Ctrl-C leaves early, and Ctrl-Z pauses until `fg`. When a live
evening plays to its end, whatever you've typed that wasn't taken as a shout is dropped, so it
reaches neither the shell nor the next card. Input from a pipe or a file is kept.

Each hen wears her initial, the perches are numbered, and a star marks the leader. You can just
watch, or type advice and press Enter: `Una 9`, `u9` or `Una down`. A heavy hen on one side lifts
everybody on the other, and she does more from the end of a pole than from its middle. To launch a
bantam, sit her on the same arm as the big one, and call the big one down. That nearly always
works, but a heavy bantam may hold on.

A line can hold up to three shouts, with semicolons between them: `Una 9; Hetty 1` or `u9;h1;z5`.
They're all made in the same frame, from left to right. If any part isn't understood, or there are
more than three, the whole line does nothing. A sulking hen ignores only her own shout.
At 80 columns, the live prompt has room to see and correct a line of 50 characters, coaching or not.
A longer line is still heard, but may wrap out of sight.

A shout isn't understood if a digit, or the word `down`, comes before its last word, whatever the
capitals or punctuation. So `Una go to perch 9` is heard, but `Una 9, Hetty 1` does nothing.

## Coaching
`--coach N` makes a game of N evenings, from 1 to 9, live or in stills. Each has the next seed.

- **Pick a hen** from the card before each evening, by typing her name or its start. She wears an
  `@`, and the banner has her points and your breath.
- **Shout** `9` or `down` at her, or call any hen by name. Once you're heard, you need three seconds
  of race time before you can be heard again. A shout that isn't heard costs nothing. So of
  several shouts on one line, only the first that a hen listens to is heard.
- **Points.** She earns one at each of the clock's 60 ticks, 0:59 to 0:00, if she has a star then,
  and 15 more for being Top Hen. A shared star or win counts in full.
- **Par** is what she'd have earned with no shouts at all, and you learn it after last light. Your
  score is her points less her par, so the big one is worth coaching too.

A scorecard comes after the last evening, or sooner if the input ends. Ctrl-C leaves without one.
Stills without `--step` read only the picks. A live evening takes piped lines as shouts, so piped
picks for later evenings are for stills.

## What's proved
The proofs cover any flock, any luck and any advice, but they don't rule out a crash. They leave out
three things, which are only tested: all that's drawn or printed, how a shout's words are read, and
whether a hen stays where she's called. REVIEWS.md lists the known bugs.

- **The poles.** In every frame, each pole moves toward its balance, and never past it. At that
  balance, the side with more weight times distance is down, and equal sides are level. Only hens
  who are standing on perches count. More weight on a perch always brings it to rest lower,
  whatever is on the other perches.
- **The winner.** At last light nobody is in the air, every pole is at its balance, and every perch
  is at its resting height. The winners are exactly the hens who are highest by the law of levers,
  worked out from their weights and places alone, and there's at least one. They have the stars
  then, unless they're in the straw. After last light no hen or pole moves.
- **The hens and the roost aren't tampered with.** No frame and no shout changes a hen's weight, a
  lever, or the height at which a perch hangs when the roost is empty. A shout moves nothing by
  itself. A hen gets nowhere without flying there, and reaches the rafters only by being flung from
  a perch. Nobody takes off after sundown. Who gets flung or shoved, and when, is only tested, so
  it isn't proved that the race is fair.
- **Every hen flies by the same rules.** The time that a flight needs is set by its kind, its
  distance and her weight alone, and a takeoff starts from where she stands. How long she then
  hovers before she lands is only tested.
- **The hens take turns.** Each goes first once in six frames. Until sundown, a standing hen who
  wants another perch or the straw takes off, unless that frame goes to a fling or to a hen whose
  turn comes before hers. Where she wants to go when nobody has called her is only tested.
- **A fling never costs a hen a shout.** She keeps one that she has heard until she takes off for
  that place, is already there, hears another, or lands in the straw in a sulk. Until then she wants
  to go there whenever she's on her feet, even in the rafters. What makes her sulk is only tested.
- **No two hens stand on the same perch.**
- **Every race ends.** Each frame brings last light nearer, so no hen can hover or scuffle forever.
  How soon it comes is only tested.
- **The washes fade.** They dry once in every frame, which takes at least 2% off the darkest spot
  of each pigment. What the hens add is only tested.
- **A line that isn't wholly understood does nothing to the race,** nor does one with more than
  three shouts. A line without a semicolon is one shout. That a missed semicolon keeps it from being
  understood is only tested.
- **A line's shouts are heard from left to right,** until sundown, just as if they were made one by
  one in that frame. A sulking hen ignores only her own. Of a coach's, only the first that a hen
  listens to is heard.
- **The crowd yells only what's heard.** A yell is made from just the shouts that were heard, in
  order. Its wording, and whether it's shown, are only tested.
- **Par is what your hen earns with no shouts,** so a coach who is never heard ends with points
  equal to par. She earns a point for a star at each tick, and 15 for the win. Who has a star
  before last light is only tested, and so is the score that's worked out from her points and par.
- **A coach's shouts are heard at least three seconds apart,** by that evening's race time. Every
  shout that changes the race counts as heard. A line that isn't understood costs no breath. That
  other unheard shouts cost none is only tested.
- **Picking a hen does her no favor.** Each frame moves the race on just as it would with no coach.
  A coach's shout that's heard does what anyone's would, and any other does nothing to the race.

## What's checked as it runs
- A perch sinks in the very frame that a hen lands on it. This is checked at each landing: she
  hovers until it's so. It's proved that no hen gets onto a perch without that check, and that it
  passes once the roost is still.
- Every perch hangs off center from the top pole. The proofs that weight sinks a perch and that a
  race ends need this, so it's checked when a race starts.

The compiler also makes sure that the race and its pictures can't use the clock, or any randomness
but the seed's.

## What's only tested
- The levers match the rods and cords, and no flock can tip a perch to the floor or the rafters.
- A hen loses her perch only to a lurch that's big enough for her weight, or to a hen who flew at
  it. Hens keep a hen's width apart in the straw and the rafters.
- In both the watercolor and the ASCII, the rods, perches and hens are drawn where the physics has
  them, the legend gives the true weights, and the star is on the leader.
- All nine numbers show by their perches, clear of the stars and the standing hens' initials, and
  in a painting at a contrast of 3 to 1. The poles can be seen all through nightfall.
- The results give each hen's true rank, height, place and weight, with enough decimals to tell the
  ranks apart, and the verdict names the winners.
- The commentary never says that a hen is leading while she hasn't the star, or announces one leader
  twice running. Only a fling, an answer or the verdict replaces a line within a second. (That's
  proved of the commentator's own count of frames, but only tested of what's shown.)
- Live, only a later answer or the verdict replaces an answer within a second. (That too is proved
  only of the commentator's count.) A fling that had to wait is told if she's still up there.
- A hen's name and pigment have no bearing on the race.
- On a terminal that lags, what's typed shows at the prompt, and Ctrl-C, Ctrl-\ and Ctrl-Z leave the
  shell as they found it. The typing relies on how Linux buffers a terminal's output.
- A line of 50 characters fits at the live prompt, and can be corrected there.
- Late typing reaches neither the next card nor the shell, which gets the terminal's modes back.
  The shell's part takes over a minute, so it's in slow/late_typing.py, which is run by hand.
- The washes show, mingle and leave most of the air clear. The wettest wash covers no hen or perch,
  and can't be mistaken for one.
- In 256 colors, no more than a twentieth of a still is gray, with seeds 7 and 11.
- The coached hen is marked, and her mark hides no number, star or initial. The card, the banner,
  the report and the scorecard say what they should, and nothing shows par before last light.
- The sun sets, darkness falls, and every hen is drawn asleep where she stood.
- Last light comes within seconds of sundown, however the crowd heckles.
- Every build and temperament can win, and a late shout can change the result.
- A seed replays its evening, and other seeds bring other flocks and roosts.
- The odds in a scuffle, the tactics, the commentary, the shouts, and all that's sent to the
  terminal.

## The code
In src/, `mobile` is the physics, `roost` and `flock` deal from the seed, `race` has the rules,
`tactics` has the hens' ideas, and `evening` runs them together. `show` adds the `wash` and the
`commentary`, `painting` or `sketch` draws it, and `live` animates it, in short `pieces`.
`listener` reads the typing, and `job` hands the terminal back to the shell. `coach` keeps the
game's breath, points and par, and `card` and `scorecard` go before and after its evenings.

`levers` and `ending` never run. They define the law of levers and the measure of what's left of a
race, for the claims to use. The longer proofs are in src/proofs/.
