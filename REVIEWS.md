# Reviews

## 2027-01-06, at a09bbd1
Tried: about 45 lines of shouts with `--step`, with and without `--coach` (the ticket's, blank
parts, CR LF, huge numbers, bytes that aren't text); bad options; closed input; a full disk; and
piping the program into itself. Live, in tmux at 80x24: long lines, Backspace, resizing, Ctrl-Z
twice, and going from one coached evening to the next. A scratch caller played 2,160 evenings, two
thirds of them heckled and half coached. None panicked or overran 80 columns in the commentary or
the results, and no sampled frame lost a perch's number, a star or the coach's mark.

### Bugs, worst first
**1. One shout on a line can cancel another, though both are answered as heard.**

    { yes '' | head -30; echo 'Vera 9; Una down'; } | tmp/main --seed 7 --step

- Right: Vera goes to perch 9, before or after Una's hop flings her. The ticket lets only a sulking
  hen ignore her shout. NOTES.md says that a hen follows advice as soon as she's on her feet, and
  leaves the rafters if she's called. `Vera 9` alone at that still takes her to perch 9. So does
  `Una down` there with `Vera 9` at the next still, so there's time before sundown.
- Did: it answers `"Vera 9! Una down!" yells the crowd, and heads turn.` Vera is flung before she
  takes off, never sets out, and wins from the rafters. Apart from the answer, the output is byte
  for byte that of `Una down`. With `Vera down; Una down` she wins too, where the same shouts on two
  stills, Una's first, put her in the straw and make Hetty the winner. Her shout is lost in mid-race
  as well: use `head -4`. (I read NOTES.md's "unless she's shoved or flung" as ending her stay, not
  as excusing a flight that she never began.)

**2. Live, a line that's entered in the frame before a fling gets no answer.** Run this in an 80x24
terminal. It reads a line in each frame, so the shout comes at 0:34.

    { yes '' | head -397; echo 'Hetty 9; Zelda 10'; } > shouts; tmp/main --seed 7 < shouts

- Right: some frame says `The hens look blank.` The ticket and NOTES.md give each line one answer. A
  fling may cut an answer short, but this one is never up.
- Did: no frame has an answer, so the viewer isn't told that the plan was refused. The commentary
  goes from "Una looks at Hetty…" straight to "Una hops off…". `Hetty 9; Zelda 1` and a coach's `9`
  go unanswered there too, though they change the winner. With 398 blank lines, the answer shows.

**3. A card refuses a hen's name if a shout was left half typed.** Run `--seed 7 --coach 2` live and
pick Una. At about 0:01 type `Hetty` without Enter. At the next card, type `Olive` and Enter.

- Right: Olive is picked. The prompt was empty, and the screen reads `Type her name: Olive`.
- Did: `That's not one of them.` Typing `Olive` again works.

**4. Live, correcting a long line makes the typing invisible.** Run `--seed 7` in tmux at 80x24.
Type `Hetty down; Zelda down; Qill down`, press Backspace eight times, and type `uil`.

- Right: what's typed shows at the prompt, as README.md says. It's an ordinary line of three shouts.
- Did: when the line wraps, the prompt and all but `down` vanish. After the Backspaces the bottom
  row is empty, the cursor is on the commentary, and `uil` can't be seen. The line is still heard
  whole.

### For the owner to decide
- **Should a missed semicolon spoil the line?** With seed 7, `Una 9, Hetty 1` and `Una 9: Hetty 1`
  send Una to perch 1, and `Una 9 Hetty 1; z5` is heard as `Una 1; Zelda 5`. The ticket keeps a
  shout as it was, but also says that a typo shouldn't leave half a plan.
- **Should a coach get a whole line on one breath?** This is NOTES.md's open question. A coach's
  `Una 9; Hetty 1` drops Hetty's shout without saying so, and spends the breath on half the plan.
  Coaching Una, `1;9` sends her to perch 1, where the ticket has the later shout win.
- **Should a line after last light be answered?** The ticket says that after sundown any line is too
  late. With seed 7 and `--step`, `u9;h1` after 33 blank lines gets no answer, as a single shout
  never has there.
- **May a sulker's "hmf" hide another hen's initial?** In seed 501's painting, Una's covers Lotte's
  at last light.
