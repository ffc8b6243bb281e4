import ./layout
import ./mobile
import ./sprites

test "seed 7's card is laid out in full" {
  expect lines(Show.new(7), :plain, 1, 3).map(line => "{line.trim_end()}") == [
    " Evening 1 of 3, seed 7",
    "",
    "",
    "           ,           ,           ,           ,           ,           ,",
    `        \(Q)>       \(H)>      \((U))>      \(Z)>        \D>         \V>`,
    " Quill 2.0kg  Hetty 2.5kg  Una 4.1kg    Zelda 1.7kg  Dot 0.9kg    Vera 0.7kg",
    " Quill  2.0kg  chases whatever is highest",
    " Hetty  2.5kg  can't sit still",
    " Una    4.1kg  waits for a heavy rival to land opposite",
    " Zelda  1.7kg  chases whatever is highest",
    " Dot    0.9kg  goes straight for the leader",
    " Vera   0.7kg  likes to sit by somebody large",
  ]
}

test "the card's strip of the picture has the whole of every hen, and nothing of the roost" (
  seed: u64,
) {
  opening = Show.new(seed)
  top = 2 * (layout.rows - 1 - hen_rows)
  for id, hen in opening.race().flock {
    figure = opening.figure(id)
    expect sprites.dots(hen.build, figure.pose, false).all(dot => figure.y + dot.dy >= top)
  }

  // A painted number hangs up to three pixels under its perch.
  for perch in 0..mobile.perch_count {
    expect layout.pixel_row(opening.race().roost.mobile.height(perch)) + 3 < top
  }
}
