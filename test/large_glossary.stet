// Checks that a glossary of 50,000 entries at most doubles the time to train on and align the large
// corpus, and that its links are still right. An argument sets the number of pairs.

import wordalign { Glossary, Pair }
import ./corpus { expect_share, options, timed, true_links_found }

// Few tokens are matched, so training and choosing still have nearly all of their work to do. Most
// entries begin with the commonest word, so a search by first token would try them all in each
// pair.
fn glossary_entries() -> List<Pair> {
  List.filled_by(10_000, at => Pair.of_words("s{10_000 + at}", "t{10_000 + at}"))
    + List.filled_by(20_000, at => Pair.of_words("s1 s{100 + at}", "t1 t{100 + at}"))
    + List.filled_by(20_000, at => Pair.of_words("s1", "t1 absent{at}"))
}

fn main() {
  samples = corpus.samples()
  pairs = samples.map(sample => sample.pair)
  plain_start = Clock.monotonic()
  _ = timed("training and aligning", () => wordalign.train(pairs, options).align_all(pairs))
  plain_time = Clock.monotonic() - plain_start

  entries = glossary_entries()
  start = Clock.monotonic()
  glossary = Glossary.new(entries)
  model = timed("training with a glossary", () => wordalign.train(pairs, options, glossary))
  alignments = timed("aligning with a glossary", () => model.align_all(pairs))
  if Clock.monotonic() - start > plain_time * 2 { panic("the glossary more than doubled the time") }

  right = true_links_found(samples, alignments)
  expect_share("true links found with it", right, samples.sum(one => one.links.size), 99)

  var carried = 0, total = 0
  for at, pair in pairs {
    matches = model.matches(pair)
    carried += matches.count(one => alignments[at].carry(one.source) == :placed(one.target))
    total += matches.size
  }

  expect_share("matches carried exactly", carried, total, 100)
}
