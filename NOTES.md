# Notes

## Rules that must always hold
1. The poles tip only as the weights and positions of the hens on them say.
2. A perch sinks as soon as a hen lands on it.
3. Whoever is truly highest at last light wins, whatever her points, and nothing is arranged
   beforehand.
4. No two hens have the same perch, or stand within a hen's width in the straw or the rafters.
5. The washes fade, and never hide a hen or a perch.
6. Every race ends, with every hen asleep where she stood.
7. The same seed and the same advice give the same evening, and another seed gives a new one.
8. The commentary never says that a hen is leading while she hasn't the star.
9. All nine perch numbers can be read in every frame, in a window of at least 80x24.
10. A flight's time depends only on its kind, its distance and the hen's weight.
11. A standing hen who wants to fly somewhere that she may go takes off at her next turn, until
    sundown. One thing happens in a frame: a fling, or else the hens take turns to go first.
12. Par is exactly what the coached hen earns with no shouts, so a coach who is never heard
    scores 0. Nothing gives it away before last light.
13. A coach is heard once on a breath, however many shouts her line has, so no two of her shouts in
    an evening are heard less than three seconds apart.
14. Picking a hen does her no favor. A coached evening ends just as a plain one does, with the same
    seed and the same shouts heard at the same moments.
15. A line with a part that isn't understood, or with more than three shouts, changes nothing in the
    race.
16. The crowd is never said to yell a shout that wasn't heard.
17. A fling never costs a hen a shout that she has heard and not yet set out on. She follows it from
    the rafters, unless a later one has replaced it or it's past sundown.
18. Nothing that's typed at the terminal during a live evening that plays to its end reaches the
    shell or the next card.

## Other rules that a user would notice
### The race
- A flock has one big hen, three middling ones and two bantams. It always has a chaser, a schemer
  and a bully, and one bantam tags along with the big one.
- A roost has nine perches on three or four seesaws. It hangs level when it's empty.
- A hen who flies at a taken perch fights for it. The odds go by weight, and a bully's counts
  double. The loser sulks in the straw, and forgets any shout that she hadn't yet followed. Nobody
  sulks anywhere else.
- A hen is flung when her perch lurches up far enough for her weight, whether somebody hopped off or
  landed opposite. She clings to the nearest free spot in the rafters for two or three seconds,
  unless she's called away. Nobody can fly there, but a hen can win from there.
- A hen's height is that of her feet. Nobody has a star in flight or in the straw.
- Any margin wins, however small. An exact tie is shared, even by six hens in the straw, who are all
  named in the verdict, and each earn the 15 points.
- The results give heights to one decimal. If hens of different rank would then look level, all six
  get the fewest decimals that tell them apart.

### Shouts
- A shout starts with a hen's name or its start, and its last word is the place. It isn't understood
  if a digit of any script, or the word `down`, comes before that, whatever the capitals or
  punctuation. `down` is a word unless it touches another letter. So `Una, before sundown, 9` is
  heard, and so is `Una downHetty 1`, as `Una 1`.
- A line's shouts are made in one frame. Blank parts are skipped, and a line of them is a blank
  line. A part that's only punctuation isn't blank, and isn't understood.
- A hen follows a shout as soon as she's on her feet, and stays for six seconds unless she's shoved
  or flung. A hen who's on her way down to sulk ignores it, as one who's sulking does.
- A line gets one answer. It lists the shouts if two or three are heard, even one that a later one
  replaced. Otherwise it's the answer to the one that was heard, or else to the first. After sundown
  any line that isn't blank is too late, understood or not. A line after last light gets no answer.

### The commentary
- It tells a lead in the past tense, while she has the star. No two lines running announce the same
  leader, though the verdict names the winner whatever was said before it.
- Only a fling, the answer to a shout or the verdict replaces a line that has been up for under a
  second. Live, even a fling waits for an answer's second. It happens on time, and is told
  afterwards if she's still on her way up or in the rafters. If several are waiting, the latest is
  told first, and the others a second apart.
- The word about the big one, the time checks and "Sundown!" wait their turn, behind any fling. One
  that's still waiting when the next is due, or at the verdict, isn't said. A time check that's over
  two seconds late says "Under half a minute" or "Under ten seconds".

### The picture
- A hen may pass in front of another hen or a perch, and a "hmf" in front of another hen.
- Each number is by its own perch, and in front of any hen, but never over a star or a standing
  hen's initial. In a painting it's on a pale tag, with a contrast of at least 3 to 1.
- Only the watercolor goes dark, and partway through nightfall the moon turns its poles silver. In
  ASCII, night shows in the sleeping hens and the commentary.
- In 256 colors, a tint that would come out gray or white takes the nearest color that isn't.

### The terminal
- Live, a window that's too small gets a cropped picture. Stills need 80 columns.
- At 80 columns, the live prompt has room to see and correct a line of 50 characters. A longer line
  is still heard, but may wrap out of sight.
- With `--step`, a terminal shows the answer to a shout for two seconds before the next still. The
  results wait for Enter too. Any answer, even a refusal, may shift the moment of the next still.
- Without `--step`, stills read only a coach's picks. A live evening takes every piped line as a
  shout, so piped picks for later evenings are for stills.
- When the input ends, the evening runs on by itself. No other starts, and no card is shown once the
  input is known to have ended.
- Ctrl-C, Ctrl-\ and Ctrl-Z leave the shell its cursor, wrapping and usual colors. After Ctrl-Z,
  `fg` brings back the picture and the prompt, with `--step` too, and the evening goes on from where
  it stopped. A shout that was half typed has to be typed again. After `bg` it stays stopped, unless
  its input is redirected.
- A show that's interrupted prints no results or scorecard, even if last light has passed.
- Typing is dropped after "Good night" even if the input is redirected, and so is a Ctrl-D that
  hasn't been read. Keys that keep coming are dropped for one more second. Input from a pipe or a
  file is kept, and a show that ends in the background leaves the terminal's input alone.

### Coaching
- A pick is only a name or its start, so `Dot!` asks again. A terminal then gets the last results
  and the card again, as it does after `fg`, and a pipe gets only the question.
- The `@` goes before her initial, and before her name in the legend. In the picture it moves to the
  nearest free spot, rather than hide a number, a star or an initial.
- The banner says "can shout", "out of breath" or, after sundown, "too late". Its points include the
  win from last light on. With a seed of over nine digits, its title is cut to "TOP HEN".
- Any shout on a line is for the coached hen if it's only a number or `down`, apart from capitals
  and punctuation.
- Each evening starts with full breath. A coach who's out of breath is told so even if the hen is
  sulking.
- The answer says nothing of the shouts after the one that took the breath. They still have to be
  understood.
- A score of 0 has no sign.
