import wordalign { HandMatch, InvalidMatch, MatchProblem, Pair }
import ./corpora { hand, written }

test "hand matches may touch and cross, and are kept in source order" {
  annotated = Pair.of_words("a b c", "x y z w").annotated([hand(1, 3, 0, 3), hand(0, 1, 3, 4)])
  expect written(annotated.matches) == "0..1=3..4 hand, 1..3=0..3 hand"
  expect Pair.of_words("", "").annotated([]).matches.is_empty()
}

fn refusal(given: [HandMatch]) -> InvalidMatch? {
  _ = Pair.of_words("a b", "x y").annotated(given) catch error { return error }
  none
}

test "a hand match that's empty or out of range is refused" {
  (offender, problem) = each(
    (hand(1, 1, 0, 1), MatchProblem.empty),
    (hand(0, 1, 2, 2), MatchProblem.empty),
    (hand(2, 1, 0, 1), MatchProblem.empty),
    (hand(0, 1, 1, 3), MatchProblem.out_of_range),
    (hand(-1, 1, 0, 1), MatchProblem.out_of_range),
    (hand(2, 3, 0, 1), MatchProblem.out_of_range),
    (hand(0, 1, Int.min_value(), Int.max_value()), MatchProblem.out_of_range),
  )

  expect refusal([offender]) == InvalidMatch { index: 0, offender, problem }
}

test "a hand match that shares a token with an earlier one is refused" {
  (first, offender) = each(
    (hand(0, 1, 0, 2), hand(1, 2, 1, 2)),
    (hand(1, 2, 0, 1), hand(0, 2, 1, 2)),
    (hand(0, 1, 0, 1), hand(0, 1, 0, 1)),
  )

  expect refusal([first, offender]) == InvalidMatch { index: 1, offender, problem: :shares_token }
}

test "being empty is reported before being out of range, and that before sharing a token" {
  empty = hand(5, 5, 0, 1)
  expect refusal([empty]) == InvalidMatch { index: 0, offender: empty, problem: :empty }

  long = hand(0, 3, 1, 2)
  expect refusal([hand(0, 1, 0, 1), long])
    == InvalidMatch { index: 1, offender: long, problem: :out_of_range }
}

test "a refusal says which match is wrong, and why" {
  (given, message) = each(
    ([hand(0, 1, 0, 1), hand(1, 1, 0, 1)], "the match 1..1 to 0..1 is empty"),
    ([hand(0, 1, 1, 3), hand(1, 1, 0, 1)], "the match 0..1 to 1..3 points outside its pair"),
    (
      [hand(0, 1, 0, 2), hand(1, 2, 1, 2)],
      "the match 1..2 to 1..2 shares a token with an earlier one",
    ),
  )

  expect refusal(given) is some(error) and "{error}" == message
}

test "no hand match can cause a panic" (given: List<HandMatch>) {
  if refusal(given) is some(error) { expect given[error.index] == error.offender }
}
