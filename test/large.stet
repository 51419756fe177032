// Trains on a large made-up corpus whose true links are known, checks how many of them are found,
// and prints how long each step takes. Then it does the same with a large glossary, which may at
// most double the time. An argument sets the number of pairs.

import random
import wordalign { Alignment, Glossary, Link, Options, Pair }

const vocabulary_size = 20_000
const options = Options { position_preference: 4.0 }

data Sample { pair: Pair, links: List<Link> }

// The word "s7" translates to "t7", and the common words are far commoner than the rest, as in real
// text. Some neighbors change places, and fillers that translate nothing are put between them.
fn sample(edit rng: random.Rng, size: Int) -> Sample {
  words = List.filled_by(size, _ => F64(vocabulary_size).pow(rng.float()).floor())
  var order = List.filled_by(size, at => at)
  for at in 1..size {
    if rng.below(5) == 0 { order.swap(at - 1, at) }
  }

  var target = List<Text>(), links = List<Link>()
  for source in order {
    if rng.below(10) == 0 { target.push("filler{rng.below(3)}") }
    links.push(Link { source, target: target.size })
    target.push("t{words[source]}")
  }

  Sample { pair: Pair { source: words.map(word => "s{word}"), target }, links }
}

fn timed<T: Owned>(step: Str, run: fn() -> T) -> T {
  start = Clock.monotonic()
  answer = run()
  Console.print("{step} took {Clock.monotonic() - start}")
  answer
}

fn expect_share(what: Str, part: Int, whole: Int, min_percent: Int) {
  Console.print("{what}: {part} of {whole}")
  if whole == 0 or part * 100 < whole * min_percent { panic("too few {what}") }
}

fn main() {
  count = (Env.args().first() else "100000").to_int() else panic("the argument is a count")
  var rng = random.new(1)
  var samples = List.filled_by(count, _ => sample(edit rng, 5 + rng.below(31)))
  samples.push(sample(edit rng, 3000))
  pairs = samples.map(each_sample => each_sample.pair)

  start = Clock.monotonic()
  model = timed("training", () => wordalign.train(pairs, options))
  alignments = timed("aligning", () => model.align_all(pairs))
  plain_time = Clock.monotonic() - start
  right = true_links_found(samples, alignments)
  expect_share("true links found", right, samples.sum(one => one.links.size), 99)
  expect_share("found links that are true", right, alignments.sum(one => one.links.size), 99)

  lexicon = timed("the lexicon", () => model.lexicon(min_score: 0.3))
  correct = lexicon.count(entry => entry.source[1..] == entry.target[1..])
  expect_share("entries that are right", correct, lexicon.size, 99)

  phrases = timed("the phrase table", () => model.phrase_table(pairs, min_count: 20))
  faithful = phrases.count(phrase => numbers(phrase.source) == numbers(phrase.target))
  expect_share("phrases that are right", faithful, phrases.size, 99)

  check_glossary(samples, pairs, plain_time)
}

fn true_links_found(samples: [Sample], alignments: [Alignment]) -> Int {
  var right = 0
  for at, alignment in alignments {
    right += samples[at].links.count(link => alignment.links.has(link))
  }

  right
}

// Few tokens are matched, so training and choosing still have nearly all of their work to do. Most
// entries begin with the commonest word, so a search by first token would try them all in each
// pair.
fn glossary_entries() -> List<Pair> {
  List.filled_by(10_000, at => Pair.of_words("s{10_000 + at}", "t{10_000 + at}"))
    + List.filled_by(20_000, at => Pair.of_words("s1 s{100 + at}", "t1 t{100 + at}"))
    + List.filled_by(20_000, at => Pair.of_words("s1", "t1 absent{at}"))
}

fn check_glossary(samples: [Sample], pairs: [Pair], plain_time: Duration) {
  entries = glossary_entries()
  start = Clock.monotonic()
  glossary = Glossary.new(entries)
  model = timed("training with a glossary", () => wordalign.train(pairs, options, glossary))
  alignments = timed("aligning with a glossary", () => model.align_all(pairs))
  if Clock.monotonic() - start > plain_time * 2 { panic("the glossary more than doubled the time") }

  right = true_links_found(samples, alignments)
  expect_share("true links found with it", right, samples.sum(one => one.links.size), 99)

  var carried = 0, total = 0
  for at, pair in pairs {
    matches = model.matches(pair)
    carried += matches.count(one => alignments[at].carry(one.source) == :placed(one.target))
    total += matches.size
  }

  expect_share("matches carried exactly", carried, total, 100)
}

// The numbers of a phrase's words, in order of size and without the fillers.
fn numbers(tokens: [Text]) -> List<Int> { tokens.filter_map(token => token[1..].to_int()).sorted() }
