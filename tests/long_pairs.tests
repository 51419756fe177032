import wordalign { Fillers, Options, Pair, train }
import ./corpora { Sketches, hand, pairs_of }
import ./textbook_checks { Reference }

// The word, and then the numbers from 1 to the count.
fn numbered(word: Str, count: Size) -> List<Text> {
  [copy word] + List.filled_by(count, at => "{at + 1}")
}

fn totals(count: Size) -> Pair {
  Pair { source: numbered("total", count), target: numbered("summe", count) }
}

test "a sure link is kept, however many numbers follow it" {
  count = each(10, 11, 200)
  pair = totals(count)
  expect "{train([pair], copies: :on).align(pair)}"
    == List.filled_by(count + 1, at => "{at}-{at}").join(" ")
}

// 0.9 / 12 is less than 0.1 * 10 / 12.
test "a sure link can still be less likely than staying unlinked" {
  model = train([totals(11)], Options { unlinked_chance: 0.1 }, copies: :on)
  expect "{model.align(totals(11))}" == "1-1 2-2 3-3 4-4 5-5 6-6 7-7 8-8 9-9 10-10 11-11"
}

test "a partner is only helped if its probability is above a half" {
  (times, forward) = each((1, ""), (2, "0-0"))
  pairs = List.filled(times, Pair.of_words("total", "summe")) + [Pair.of_words("total", "betrag")]
  choices = train(pairs).choices(Pair { source: numbered("total", 11), target: ["summe"] })
  expect "{choices.forward}" == forward and "{choices.backward}" == "0-0"
}

// With 13 of each, the probability comes out as 0.5000000000000001.
test "a probability that's a half but for rounding isn't above it" {
  count = each(1..30)
  pairs = List.filled(count, Pair.of_words("total", "summe"))
    + List.filled_by(count, at => Pair.of_words("total", "w{at}"))
  pair = Pair { source: numbered("total", 11), target: ["summe"] }
  expect train(pairs).choices(pair).forward.links.is_empty()
}

// Adds numbers, which no drawn pair has, until the side has this many tokens.
fn padded(tokens: [Text], size: Size) -> List<Text> {
  List.filled_by(size, at => if at < tokens.size { copy tokens[at] } else { "{at}" })
}

type LongSize = Int where 11 <= it <= 300

test "no length of pair loses a likely partner that's chosen at 10 tokens" (
  sketches: Sketches,
  size: LongSize,
) {
  pairs = pairs_of(sketches)
  model = train(pairs, Options { unlinked_chance: each(0.08, 0.3) }, copies: each(:off, :on))
  for pair in pairs {
    short = Pair { source: padded(pair.source, 10), target: padded(pair.target, 10) }
    long = Pair { source: padded(pair.source, size), target: padded(pair.target, size) }
    (before, after) = (model.choices(short), model.choices(long))

    // A tie between two partners goes by position, so only the choosing token is compared.
    for link in before.forward.links {
      entry = model.entry(short.source[link.source], short.target[link.target]) else continue
      if entry.forward > 0.5000001 {
        expect after.forward.links.any(other => other.target == link.target)
      }
    }

    for link in before.backward.links {
      entry = model.entry(short.source[link.source], short.target[link.target]) else continue
      if entry.backward > 0.5000001 {
        expect after.backward.links.any(other => other.source == link.source)
      }
    }
  }
}

type SideSize = Int where 8 <= it <= 40

test "in long pairs, each direction chooses what the textbook does" (
  sketches: Sketches,
  source_size: SideSize,
  target_size: SideSize,
) {
  pairs = pairs_of(sketches)
  options = Options { unlinked_chance: each(0.08, 0.3), position_preference: each(0.0, 4.0) }

  // Fillers, matched tokens and unknown ones all count toward a side's length.
  fillers = Fillers { source: ["e", "6"], target: ["e", "6"] }
  model = train(pairs, options, fillers: fillers)
  reference = Reference(pairs, options, fillers)
  for pair in pairs {
    long = Pair {
      source: padded(pair.source, source_size),
      target: padded(pair.target, target_size),
    }

    one = long.annotated([hand(7, 8, 7, 8)])
    reference.expect_choices(one, model.choices_annotated(one))
  }
}
