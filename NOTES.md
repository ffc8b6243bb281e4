# Notes

## Open questions
- Should the hens hear the advice that viewers shout? The spec only says that viewers can shout it.
  Here a typed line reaches the hen, and a race needs no input.
- Does a hen who is still in the rafters at last light win? Here she does, as she's truly highest.
- Who wins an exact tie, such as two hens in the rafters? Here they share the win.

## Rules that must always hold
1. The poles tip only as the weights and positions of the hens on them say.
2. A perch sinks as soon as a hen lands on it.
3. Whoever is truly highest at last light wins, and nothing is arranged beforehand.
4. No two hens have the same perch.
5. The washes fade, and never hide a hen or a perch.
6. Every race ends, with every hen asleep where she stood.
7. The same seed and the same advice give the same evening, and another seed gives a new one.
