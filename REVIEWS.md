# Reviews

Of the findings below, only bug 6 is still open. Bugs 1 to 4 are fixed, and so are the missed
semicolon and the typing that reached the shell. The owner has settled bug 5 and the other questions
as built, and NOTES.md has those rules.

## 2027-01-06, at a09bbd1
Tried: about 45 lines of shouts with `--step`, with and without `--coach` (the ticket's, blank
parts, CR LF, huge numbers, bytes that aren't text); bad options; closed input; a full disk; and
piping the program into itself. Live, in tmux at 80x24: long lines, Backspace, resizing, Ctrl-Z
twice, and going from one coached evening to the next. A scratch caller played 2,160 evenings, two
thirds of them heckled and half coached. None panicked or overran 80 columns in the commentary or
the results, and no sampled frame lost a perch's number, a star or the coach's mark.

### Bugs, worst first
**1. One shout on a line can cancel another, though both are answered as heard.**

    { yes '' | head -30; echo 'Vera 9; Una down'; } | tmp/main --seed 7 --step

- Right: Vera goes to perch 9, before or after Una's hop flings her. The ticket lets only a sulking
  hen ignore her shout. NOTES.md says that a hen follows advice as soon as she's on her feet, and
  leaves the rafters if she's called. `Vera 9` alone at that still takes her to perch 9. So does
  `Una down` there with `Vera 9` at the next still, so there's time before sundown.
- Did: it answers `"Vera 9! Una down!" yells the crowd, and heads turn.` Vera is flung before she
  takes off, never sets out, and wins from the rafters. Apart from the answer, the output is byte
  for byte that of `Una down`. With `Vera down; Una down` she wins too, where the same shouts on two
  stills, Una's first, put her in the straw and make Hetty the winner. Her shout is lost in mid-race
  as well: use `head -4`. (I read NOTES.md's "unless she's shoved or flung" as ending her stay, not
  as excusing a flight that she never began.)

**2. Live, a line that's entered in the frame before a fling gets no answer.** Run this in an 80x24
terminal. It reads a line in each frame, so the shout comes at 0:34.

    { yes '' | head -397; echo 'Hetty 9; Zelda 10'; } > shouts; tmp/main --seed 7 < shouts

- Right: some frame says `The hens look blank.` The ticket and NOTES.md give each line one answer. A
  fling may cut an answer short, but this one is never up.
- Did: no frame has an answer, so the viewer isn't told that the plan was refused. The commentary
  goes from "Una looks at Hetty…" straight to "Una hops off…". `Hetty 9; Zelda 1` and a coach's `9`
  go unanswered there too, though they change the winner. With 398 blank lines, the answer shows.

**3. A card refuses a hen's name if a shout was left half typed.** Run `--seed 7 --coach 2` live and
pick Una. At about 0:01 type `Hetty` without Enter. At the next card, type `Olive` and Enter.

- Right: Olive is picked. The prompt was empty, and the screen reads `Type her name: Olive`.
- Did: `That's not one of them.` Typing `Olive` again works.

**4. Live, correcting a long line makes the typing invisible.** Run `--seed 7` in tmux at 80x24.
Type `Hetty down; Zelda down; Qill down`, press Backspace eight times, and type `uil`.

- Right: what's typed shows at the prompt, as README.md says. It's an ordinary line of three shouts.
- Did: when the line wraps, the prompt and all but `down` vanish. After the Backspaces the bottom
  row is empty, the cursor is on the commentary, and `uil` can't be seen. The line is still heard
  whole.

### For the owner to decide
- **Should a missed semicolon spoil the line?** With seed 7, `Una 9, Hetty 1` and `Una 9: Hetty 1`
  send Una to perch 1, and `Una 9 Hetty 1; z5` is heard as `Una 1; Zelda 5`. The ticket keeps a
  shout as it was, but also says that a typo shouldn't leave half a plan.
- **Should a coach get a whole line on one breath?** This is NOTES.md's open question. A coach's
  `Una 9; Hetty 1` drops Hetty's shout without saying so, and spends the breath on half the plan.
  Coaching Una, `1;9` sends her to perch 1, where the ticket has the later shout win.
- **Should a line after last light be answered?** The ticket says that after sundown any line is too
  late. With seed 7 and `--step`, `u9;h1` after 33 blank lines gets no answer, as a single shout
  never has there.
- **May a sulker's "hmf" hide another hen's initial?** In seed 501's painting, Una's covers Lotte's
  at last light.

## 2027-01-06, a second look, at e695653
The code hasn't changed, so the bugs and questions above still stand.

Tried, in tmux: windows from 1x1 to 120x40, live and with `--step`; Ctrl-D; Ctrl-S for 70 seconds;
starting in the background; Ctrl-Z with no shell, and during an answer; typing after last light; and
piped picks. Also nine settings of `TERM`, `NO_COLOR` and the locale, and the lettering's contrast in
120 seeds' stills, in both painted palettes.

A scratch caller played 5,000 evenings, 3,500 of them heckled. It followed 38,000 heard shouts to
see what the hen did, and compared the commentary on leads, flings, schemes and huffs with the race.
None panicked, no flight lasted over 2.3 seconds, and last light always came within three seconds of
sundown. README.md's way to launch a bantam worked in 96% of 13,379 tries.

### Bugs, worst first
Neither changes a result or a score.

**5. With `--step`, a window under 80 columns gets a scrambled picture.** Run this at 79x24 or 70x24.

    tmp/main --seed 7 --step --color off

- Right: NOTES.md says "A window that's too small gets a cropped picture." Live at 70x24, it's
  cropped, and the prompt says `Needs 80x24`.
- Did: every row wraps onto a second one, so the top half of the still scrolls away, with the
  rafters and perches 1 to 5. At 70 columns, perch 9 and most of Vera are at the left wall, though
  they belong at the right. Nothing says that the window is too small. `--color full` wraps too.

**6. The commentary can say that a hen weighs down the roost after she's been knocked off it.** It's
rare: two of the 5,000 evenings had it.

    tmp/main --seed 643 | grep -B22 'With Dot weighing down one side, clever Edna' | tail -23

- Right: at 0:01 Dot is tumbling to the straw and weighs on nothing, so the line shouldn't say that
  she does.
- Did: `With Dot weighing down one side, clever Edna takes the other.` It's already false in the
  first frame that shows it.

### For the owner to decide
- **Should a hen remember a shout if she loses a scuffle before she can follow it?** With seed 7 and
  `--step`, `Hetty 1` after 25 blank lines is answered "Hetty cocks her head". She flies on to perch
  9, loses the fight there, and sulks. The shout is dropped without a word, and a coach has spent
  her breath on it. About one heard shout in 40 went this way. NOTES.md says that the commentary
  tells when a hen ignores advice, but a test allows this case. A fling drops a lone shout too
  (`Vera 5` after 11 blank lines), so bug 1 doesn't need two shouts on a line.
- **With `--step`, may a refused line move the next still?** The ticket says that it "changes nothing
  in the race". It moves no hen, but the next shout then comes at a slightly different moment, which
  can change the winner. With seed 7, two blank lines, `Una 9; Hetty 10` and `Una 9`, Dot wins on
  perch 1. With a blank line for the refused one, Dot and Vera tie in the rafters. The clock reads
  0:52 at `Una 9` both times.
- **Should a line typed at the "Shout" prompt ever reach the shell?** Live, the prompt stays up for
  the two seconds of "Good night", but nothing is read. `Una 9; Hetty 1` entered then is run by the
  shell: `bash: Una: command not found`. With `--coach 2`, the next card takes it for a pick, and
  opens with "That's not one of them." After a Ctrl-D the prompt stays up too, and all that's typed
  for the rest of the evening goes to the shell.
- **Should piped picks work on a terminal?** `printf 'Una\nOlive\n' | tmp/main --seed 7 --coach 2`
  plays both evenings into a pipe. On a terminal it takes `Olive` for a shout, and plays only one.
