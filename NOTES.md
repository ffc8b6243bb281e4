# Notes

## Open questions
- Should the hens hear the advice that viewers shout? The spec only says that viewers can shout it.
  Here a typed line reaches the hen, and a race needs no input.
- Does a hen who is still in the rafters at last light win? Here she does, as she's truly highest.
- Who wins an exact tie, such as two hens in the rafters? Here they share the win.

## Rules that must always hold
1. The poles tip only as the weights and positions of the hens on them say.
2. A perch sinks as soon as a hen lands on it.
3. Whoever is truly highest at last light wins, and nothing is arranged beforehand.
4. No two hens have the same perch, or stand within a hen's width in the straw or the rafters.
5. The washes fade, and never hide a hen or a perch.
6. Every race ends, with every hen asleep where she stood.
7. The same seed and the same advice give the same evening, and another seed gives a new one.

## Other rules that a viewer would notice
- A flock has one big hen, three middling ones and two bantams. It always has a chaser, a schemer
  and a bully, and one bantam tags along with the big one.
- A roost has nine perches on three or four seesaws. It hangs level when it's empty.
- A hen who flies at a taken perch fights for it. The odds go by weight, a bully's counts double, and
  the loser sulks in the straw.
- A hen is flung when her perch lurches up far enough for her weight, whether somebody hopped off or
  landed opposite. She clings to the nearest free spot in the rafters for two or three seconds,
  unless she's called away. Nobody can fly there.
- Nobody takes off after sundown. Last light comes once the hens and poles have settled.
- A hen's height is that of her feet, and a hen in flight can't hold the star. Heights are compared
  exactly, so two that print alike can rank differently.
- Nobody gets a star in the straw, though if all six end up there, they share the win.
- A hen follows advice as soon as she's on her feet, and stays for six seconds unless she's shoved or
  flung. A hen who's sulking, or on her way down to sulk, ignores it, and the commentary says so.
  It's too late after sundown.
- Stills read no input without `--step`. When the input ends, the show runs on by itself.
- With `--step`, a terminal shows the answer to a shout for two seconds before the next still. The
  results wait for Enter too.
- A window that's too small gets a cropped picture.
- Only the watercolor has a sun and goes dark. In ASCII, night shows in the sleeping hens and the
  commentary.
- A show that's interrupted prints no results, even if last light has passed.
