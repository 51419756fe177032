// Checks that the large corpus's extra words stay unlinked if they're in long lists of fillers, and
// that its other links are still right. An argument sets the number of pairs.

import wordalign { Fillers }
import ./corpus { expect_share, options, timed, true_links_found }

fn main() {
  samples = corpus.samples()
  pairs = samples.map(sample => sample.pair)

  // Only the first three occur, and only on the target side.
  listed = List.filled_by(50_000, at => "extra{at}")
  fillers = Fillers { source: listed, target: listed }
  model = timed("training with fillers", () => wordalign.train(pairs, options, fillers: fillers))
  alignments = timed("aligning with fillers", () => model.align_all(pairs))
  right = true_links_found(samples, alignments)
  expect_share("true links found with them", right, samples.sum(one => one.links.size), 99)

  var unlinked = 0, total = 0
  for number, pair in pairs {
    for at, token in pair.target {
      if not token.starts_with("extra") { continue }
      total += 1
      if alignments[number].links.all(link => link.target != at) { unlinked += 1 }
    }
  }

  expect_share("fillers left unlinked", unlinked, total, 100)
}
