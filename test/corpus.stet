// A large made-up corpus whose true links are known, and what the scripts that use it share.

import random
import wordalign { Alignment, Link, Options, Pair }

const vocabulary_size = 20_000
pub const options = Options { position_preference: 4.0 }

pub data Sample { pair: Pair, links: List<Link> }

// The word "s7" translates to "t7", and the common words are far commoner than the rest, as in real
// text. Some neighbors change places, and extra words that translate nothing are put between them.
fn sample(edit rng: random.Rng, size: Int) -> Sample {
  words = List.filled_by(size, _ => F64(vocabulary_size).pow(rng.float()).floor())
  var order = List.filled_by(size, at => at)
  for at in 1..size {
    if rng.below(5) == 0 { order.swap(at - 1, at) }
  }

  var target = List<Text>(), links = List<Link>()
  for source in order {
    if rng.below(10) == 0 { target.push("extra{rng.below(3)}") }
    links.push(Link { source, target: target.size })
    target.push("t{words[source]}")
  }

  Sample { pair: Pair { source: words.map(word => "s{word}"), target }, links }
}

// Returns as many pairs as the script's argument says, and one very long one.
pub fn samples() -> List<Sample> {
  count = (Env.args().first() else "100000").to_int() else panic("the argument is a count")
  var rng = random.new(1)
  var all = List.filled_by(count, _ => sample(edit rng, 5 + rng.below(31)))
  all.push(sample(edit rng, 3000))
  all
}

pub fn true_links_found(samples: [Sample], alignments: [Alignment]) -> Int {
  var right = 0
  for at, alignment in alignments {
    right += samples[at].links.count(link => alignment.links.has(link))
  }

  right
}

pub fn timed<T: Owned>(step: Str, run: fn() -> T) -> T {
  start = Clock.monotonic()
  answer = run()
  Console.print("{step} took {Clock.monotonic() - start}")
  answer
}

pub fn expect_share(what: Str, part: Int, whole: Int, min_percent: Int) {
  Console.print("{what}: {part} of {whole}")
  if whole == 0 or part * 100 < whole * min_percent { panic("too few {what}") }
}
