// Each letter is a cut, so `ranked("ab", "b")` has the first customer prefer a to b.
fn ranked(first: Str, second: Str) -> Pair<Ranking> {
  Pair { first: letters(first), second: letters(second) }
}

fn letters(text: Str) -> Ranking { text.bytes.map(letter => "{Char(letter)}") }

fn chosen(cut: Str, tie_winner: Seat? = none) -> Outcome { :chosen(Choice { cut, tie_winner }) }

test "a section gets the common cut with the best combined rank" {
  expect propose([ranked("abc", "bca")]) == [chosen("b")]
  expect propose([ranked("abc", "dec")]) == [chosen("c")]
}

test "a cut that only one accepts still counts toward the places of those below it" {
  expect propose([ranked("axyb", "ba")]) == [chosen("a")]
}

test "a section with no common choice isn't confused with one that's unranked" {
  expect propose([ranked("a", "b"), ranked("a", ""), ranked("", "a"), ranked("", "")])
    == [:no_common_cut, :unranked, :unranked, :unranked]
  expect propose([]).is_empty()
}

test "ties go to each customer in turn, and nothing else uses up a turn" {
  tie = ranked("ab", "ba")
  expect propose([tie, ranked("a", "a"), tie, ranked("a", "b"), tie, ranked("", ""), tie]) == [
    chosen("a", :first), chosen("a"), chosen("b", :second), :no_common_cut, chosen("a", :first),
    :unranked, chosen("b", :second),
  ]
}

test "a tie of three goes to the favored customer's favorite" {
  tie = ranked("abc", "cba")
  expect propose([tie, tie]) == [chosen("a", :first), chosen("c", :second)]
}

test "a tie for second place isn't a tie" {
  expect propose([ranked("abc", "acb")]) == [chosen("a")]
}
