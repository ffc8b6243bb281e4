# Top Hen at Sundown

This is a race to watch in a terminal. Six watercolor hens have a minute to get highest on a roost
that hangs like a mobile, where every perch sinks as soon as somebody lands on it. You can just
watch, shout advice, or coach one hen for a score.

## Watch
Build the program with `stet build`, and run `tmp/main` in a window of at least 80x24. Ctrl-C leaves
early, and Ctrl-Z pauses until `fg`. Each run brings a new flock and roost, but `--seed 7` plays the
same evening every time.

A terminal gets the animation, and a pipe or a file gets a still for each line of commentary. Here
is one of them:

```console
$ tmp/main --seed 7 | grep -m1 -B22 FLUNG
######################Y*Y#######################################################
                      \V>                |
                      . .                |                 ____
                       .            _______--------~~~~~~~~   |
                       -----~~~~~~~~                          |
                       |                                      |
                       |          ____                        |
              _______------~~~~~~~   |                        |
            ~~                       |            . .         |
            |    . .     . .         |           . . .     . .|. . . .
        . . | . . . . . . . ./ \. .  |    ,     . . .     \ / | . . . ._[9]
     . . . .|      ___[3]. \(([4]>--___   <D/    . . .   <(Q)/|. [8]-~~. .
      ,     |__[2]~ . . . . . .        ~~~[5] . . ,      [7]---~~     . . .
   \(H)>_--~~. . . . . .                         <(Z)/--~~               .
    [1]       . . .   . .                       . [6]
                                                 . .
                                                  .
                                                   .
                                                  .

"" TOP HEN AT SUNDOWN   seed 7   0:34 """"""""""""""""""""""""""""""""""""""""""
 Quill 2.0kg  Hetty 2.5kg  Una 4.1kg    Zelda 1.7kg  Dot 0.9kg   *Vera 0.7kg
 Una hops off, and Vera is FLUNG INTO THE RAFTERS!
```

Each hen wears her initial, the perches are numbered, and a star marks the leader. Nobody takes off
after sundown, when the clock reaches 0:00. Last light comes once the hens and the poles have
settled, and whoever is highest then is Top Hen.

The race looks best in 24-bit color, which `--color full` asks for if your terminal isn't
recognized. With fewer than 256 colors, or with `NO_COLOR` set, it's drawn in ASCII, as above.

## Shout
While the race runs, type a hen's name and a perch, and press Enter. `Una 9`, `u9` and
`Una go to perch 9` all call Una to perch 9, and `Una down` calls her to the straw. The commentary
tells you how it went down, since a hen who's sulking won't listen.

A heavy hen on one side lifts everybody on the other, and she does more from the end of a pole than
from its middle. To launch a bantam, sit her on the same arm as the big one, and call the big one
down. That nearly always works, but a heavy bantam may hold on.

A line can hold up to three shouts, which are heard from left to right. Put semicolons between them,
as in `Una 9; Hetty 1`. If any part isn't understood, or there's a fourth, the whole line does
nothing.

If you'd like time to think, `--step` shows one still at a time, and waits after each for Enter or a
shout. Left alone, Vera wins with seed 7, but one shout at the start changes that:

```console
$ echo 'Zelda 5' | tmp/main --seed 7 --step | tail -n 7
Top Hen: Zelda (seed 7)
1. Zelda  93.3 cm  perch 1  1.7kg  chases whatever is highest
2. Quill  71.1 cm  perch 3  2.0kg  chases whatever is highest
3. Una    52.2 cm  perch 7  4.1kg  waits for a heavy rival to land opposite
4. Vera   38.8 cm  perch 6  0.7kg  likes to sit by somebody large
5. Hetty   0.0 cm  straw    2.5kg  can't sit still
5. Dot     0.0 cm  straw    0.9kg  goes straight for the leader
```

## Coach
`--coach 3` makes a game of three evenings, each with the next seed. A game can have from one to
nine, live or in stills. Before each evening, a card shows the flock, and you pick a hen by typing
her name or its start. She wears an `@`, and you can shout just `9` or `down` at her, or call any
hen by name. Once you're heard, you need three seconds of race time to get your breath back, so only
the first shout on a line that a hen listens to counts. A shout that isn't heard costs nothing.

Your hen earns a point at each tick of the clock, from 0:59 to 0:00, if she has a star then, and 15
more for being Top Hen. A shared star or win counts in full. Her par is what she'd have earned with
no shouts at all, and your score is her points less her par, so even the big one is worth coaching.
A scorecard comes after the last evening, or sooner if the input ends. This game picks Zelda, and
calls her to perch 5:

```console
$ printf 'Zelda\n5\n' | tmp/main --seed 7 --coach 1 --step | tail -n 7
Zelda earned 32 points against a par of 6, so your score is +26.
Left alone, she'd have been third.

Scorecard
Seed  Hen    Rank  Shouts  Points  Par  Score
   7  Zelda     1       1      32    6    +26
Total score: +26
```

## What's proved
These hold for any flock, any luck and any advice, provided that the program doesn't crash.

- In every frame of the race, each pole moves toward its balance, and never past it. At that
  balance, the side with more weight times distance is down. Only hens who stand on perches count.
- At last light nobody is in the air, and the winners are exactly the hens whom the law of levers
  leaves highest. There's at least one, and no hen or pole moves afterwards.
- Each frame brings last light nearer, so every race ends.
- No frame and no shout changes a hen's weight or how the roost is built, and no two hens stand on
  the same perch.
- A hen gets nowhere without flying there, reaches the rafters only by being flung from a perch, and
  never takes off after sundown. The time that a flight needs is set by its kind, its distance and
  her weight alone.
- Until sundown, a standing hen who wants another perch or the straw takes off, unless that frame
  goes to a fling or to a hen whose turn comes before hers.
- The washes dry in every frame, which takes at least 2% off each pigment's darkest spot.
- A line with a part that isn't understood, or with over three shouts, does nothing to the race. The
  shouts that are heard take effect from left to right, and a yell is made from just those.
- A hen keeps a shout until she takes off for that place, is already there, hears another, or lands
  in the straw in a sulk. So a fling never costs her one.
- A coach is never heard twice within three seconds of one race, and picking a hen does her no
  favor. Par is the points that she earns with no shouts.

Two more rules are checked as the program runs. A hen hovers until her landing would sink the perch
in that very frame, and a race starts only if every perch hangs off center from the top pole.

## What's only tested
- All that's drawn or printed is only tested. That covers the pictures, that no wash hides a hen or
  a perch, the commentary's words and how long they show, the results and the score.
- So are the hens' fortunes: where they want to go, who gets flung or shoved, who sulks, how long a
  hen hovers or stays, and who has a star before last light. So it isn't proved that the race is
  fair, or how soon after sundown it ends.
- So is what a shout's words mean, and that a coach loses no breath when she's ignored or too late.
- So is what a seed deals: that it replays its evening, and that its rods match its levers and keep
  every perch clear of the floor and the rafters.
- So is the terminal: what's typed shows at the prompt, late typing is dropped, and Ctrl-C and
  Ctrl-Z leave the shell as they found it. The typing relies on how Linux buffers a terminal.

## A known limit
The commentary can, rarely, say that a hen weighs down the roost just after she's knocked off it.
With `--seed 643`, it says so of Dot at 0:01.

## The code
NOTES.md has the rules in full. `stet prove` checks the claims, and `stet test --scripts` runs the
tests. slow/late_typing.py takes over a minute, so it's run by hand, as its header says.

| In src/ | What it does |
|-|-|
| `mobile`, `roost`, `flock` | They have the physics, and deal a roost and a flock from the seed. |
| `race`, `tactics`, `evening` | They have the rules and the hens' ideas, and run them together. |
| `show`, `wash`, `coach` | A show adds the washes, the commentary and any coach to an evening. |
| `commentary`, `ticker`, `backlog` | They decide what to say, and when it may be said. |
| `prompt`, `advice`, `shouting`, `answer` | They invite, read, deliver and answer a shout. |
| `frame`, `painting`, `sketch` | They draw it, with `layout`, `banner`, `paint` and `sprites`. |
| `card`, `results`, `scorecard` | They lay out what's printed before and after an evening. |
| `main`, `game`, `picking` | They read the options, and run the coaching game. |
| `playback`, `live`, `pieces`, `stills` | They play an evening, as an animation or in stills. |
| `screen`, `escapes`, `listener`, `job` | They print, read lines, and hand the terminal back. |
| `levers`, `ending`, proofs/ | They never run, and serve only the claims. |
| end_to_end/, testing/ | They have the tests of the whole program, and the shared helpers. |

A module's own tests are beside it, and the scripts in test/ run the built program. A spec function
or a test's model repeats what it checks on purpose, so never merge it with that code.
