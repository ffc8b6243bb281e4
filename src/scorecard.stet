// Tells a coach how it went, after each evening and at the end.
import ./coach { Outcome }

// These lines go under an evening's results.
pub fn report(outcome: Outcome) -> List<Text> {
  points = outcome.points.with_noun("point", "points")
  [
    "{outcome.name} earned {points} against a par of {outcome.par}, so your score is "
      + "{signed(outcome.score())}.",
    "Left alone, she'd have been {ordinals[outcome.rank_alone - 1]}.",
  ]
}

const ordinals: List<Text> = ["first", "second", "third", "fourth", "fifth", "sixth"]

pub fn lines(outcomes: [Outcome]) -> List<Text> {
  if outcomes.is_empty() { return ["No evening was played."] }
  var rows: List<List<Text>> = [["Seed", "Hen", "Rank", "Shouts", "Points", "Par", "Score"]]
  for outcome in outcomes {
    rows.push([
      "{outcome.seed}",
      outcome.name,
      "{outcome.rank}",
      "{outcome.shouts}",
      "{outcome.points}",
      "{outcome.par}",
      signed(outcome.score()),
    ])
  }

  ["Scorecard"] + aligned(rows) + ["Total score: {signed(outcomes.sum(each => each.score()))}"]
}

// The names, in the second column, line up on the left, and the numbers on the right.
fn aligned(rows: [List<Text>]) -> List<Text> {
  rows.map(row => {
    var cells = List<Text>()
    for column, cell in row {
      width = rows.map(each => each[column].size).max() else panic("there's a heading")
      cells.push(if column == 1 { cell.pad_end(width) } else { cell.pad_start(width) })
    }

    cells.join("  ")
  })
}

fn signed(score: Int) -> Text {
  if score > 0 { "+{score}" } else { "{score}" }
}
