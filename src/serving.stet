// What the player sees when a soup is served, and when the game ends.
import unicode
import ./cooks { name, player }
import ./pot { Gift }
import ./shapley { order_count }
import ./words { exact, indented, listed, rounded }

// Each cook's shares so far, added up, in 120ths.
pub type Scores = [Int; 5]

// `scores` includes this supper.
pub fn bowls(gifts: [Gift], scores: Scores) -> Text {
  var rows: List<List<Text>> = [["", "score", "tonight"]]
  for cook in 0..5 {
    share = pot.share(gifts, cook)
    rows.push([name(cook), rounded(scores[cook]), exact(share), bar(share)])
  }

  "The bowls, which add up to exactly {pot.worth(gifts)}:\n"
    + indented(unicode.format_table(rows, [:left, :right, :left, :left]))
}

// One mark for each whole spoonful.
fn bar(share: Int) -> Text {
  if share < 0 { "(owes the pot)" } else { "#".repeat(share / order_count) }
}

pub fn final_tally(scores: Scores) -> Text {
  ranking = List.filled_by(5, cook => cook).sorted_by(cook => -scores[cook])
  rows: List<List<Text>> = ranking.map(cook => [
    "{1 + scores.count(score => score > scores[cook])}.",
    name(cook),
    exact(scores[cook]),
  ])

  winners = ranking.filter(cook => scores[cook] == scores[ranking[0]])
  verdict = if winners.size > 1 {
    "{listed(winners.map(cook => name(cook)))} share the stone."
  } else if winners[0] == player {
    "You win, and carry the stone home!"
  } else {
    "{name(winners[0])} wins, and carries the stone home."
  }

  "Spoonfuls in all:\n{indented(unicode.format_table(rows, []))}\n{verdict}\n"
}
