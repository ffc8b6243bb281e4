# Top Hen at Sundown

Six watercolor hens have a minute to get highest on a roost that hangs like a mobile, where every
perch sinks as soon as somebody lands on it. They scramble, shove and sulk, bantams get flung into
the rafters, and whoever is highest at last light wins. Each seed brings a new flock and roost.

    stet build                        # writes tmp/main
    tmp/main                          # a new evening
    tmp/main --seed 7                 # the same evening every time
    tmp/main --seed 7 --color full    # watercolors, if your terminal wasn't recognized
    tmp/main --seed 7 --step          # a still at a time, waiting for you after each
    tmp/main --seed 7 > evening.txt   # a still for each line of commentary, with no waiting

It needs a window of 80x24, and looks best in 24-bit color. With fewer than 256 colors, or with
`NO_COLOR` set, it draws in ASCII. Ctrl-C leaves early.

Each hen wears her initial, the perches are numbered, and a star marks the leader. You can just
watch, or type advice and press Enter: `Una 9`, `u9` or `Una down`. A heavy hen on one side lifts
everybody on the other, and she does more from the end of a pole than from its middle. To launch a
bantam, sit her on the same arm as the big one, and call the big one down.

## What's proved
- In every frame, each pole moves toward its balance, and never past it. At that balance, the side
  with more weight times distance is down, and equal sides are level. Only hens who are standing on
  perches count.
- More weight on a perch always brings it to rest lower, whatever is on the other perches, provided
  that it hangs off center from some pole. That every perch does is only tested.
- A perch sinks in the very frame that a hen lands on it. This is checked at each landing: she
  hovers until it's so.
- No two hens stand on the same perch.
- At last light nobody is in the air, and after it no hen or pole moves. The winners are exactly
  the hens whom nobody is above. Working out their heights, and printing the result, are only tested.

## What's only tested
- Every race ends within seconds of sundown, however the crowd heckles.
- The winners match a separate calculation from the weights and levers. Every build and temperament
  can win, and a late shout can change the result.
- The poles that are drawn are where the physics puts them, and stay joined by their cords.
- Washes mingle and fade, and stay distinct from the hens and perches that are painted over them.
- The tactics, the commentary, the shouts, replaying a seed, and all that's sent to the terminal.

## The code
In src/, `mobile` is the physics, `roost` and `flock` deal from the seed, `race` has the rules,
`tactics` has the hens' ideas, and `evening` runs them together. `show` adds the `wash` and the
`commentary`, `painting` or `sketch` draws it, and `live` animates it.
