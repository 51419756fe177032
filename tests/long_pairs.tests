import wordalign { Options, Pair, train }

// The word, and then the numbers from 1 to the count.
fn numbered(word: Str, count: Size) -> List<Text> {
  [copy word] + List.filled_by(count, at => "{at + 1}")
}

fn totals(count: Size) -> Pair {
  Pair { source: numbered("total", count), target: numbered("summe", count) }
}

test "a sure link is kept, however many numbers follow it" {
  count = each(10, 11, 200)
  pair = totals(count)
  expect "{train([pair], copies: :on).align(pair)}"
    == List.filled_by(count + 1, at => "{at}-{at}").join(" ")
}

// 0.9 / 12 is less than 0.1 * 10 / 12.
test "a sure link can still be less likely than staying unlinked" {
  model = train([totals(11)], Options { unlinked_chance: 0.1 }, copies: :on)
  expect "{model.align(totals(11))}" == "1-1 2-2 3-3 4-4 5-5 6-6 7-7 8-8 9-9 10-10 11-11"
}

test "a partner is only helped if its probability is above a half" {
  (times, forward) = each((1, ""), (2, "0-0"))
  pairs = List.filled(times, Pair.of_words("total", "summe")) + [Pair.of_words("total", "betrag")]
  choices = train(pairs).choices(Pair { source: numbered("total", 11), target: ["summe"] })
  expect "{choices.forward}" == forward and "{choices.backward}" == "0-0"
}

// With 13 of each, the probability comes out as 0.5000000000000001.
test "a probability that's a half but for rounding isn't above it" {
  count = each(1..30)
  pairs = List.filled(count, Pair.of_words("total", "summe"))
    + List.filled_by(count, at => Pair.of_words("total", "w{at}"))
  pair = Pair { source: numbered("total", 11), target: ["summe"] }
  expect train(pairs).choices(pair).forward.links.is_empty()
}
