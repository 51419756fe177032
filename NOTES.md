# Notes

## Open questions about the spec
- **Which of the links that only one direction chose are kept?** The spec only gives the bounds. We
  use the usual rule, known as grow-diag-final-and.
- **Is the preference for similar positions on by default?** We read "optional" as off, since the
  order of billing codes means nothing.
- **Where does a span go if its links are scattered?** To the shortest span that covers them all. If
  that has a link back to a token outside the marked span, the answer says so.
- **When are two lexicon entries tied?** When their reported scores are equal, so that the list is
  always in order of score. Two that would be equal but for rounding go by their last digits, which
  can depend on the order of the pairs. With a position preference of 4, "a" / "z y x" lists y, z
  and then x. Rounding the scores would make that rare, but a score of 1/3 would then miss a minimum
  of 1/3.
- **Should a long pair be as well linked as a short one?** `unlinked_chance` is the same at any
  length, while the chance of each link is shared among the tokens, so common words go unlinked in
  long pairs. On a word-for-word corpus, the defaults find every link in pairs of 20 tokens, 85% at
  50 and 71% at 100. That's the usual model, and we keep it. The alternative is to lower the chance
  as a pair gets longer, which would change most answers.
- **Should a model be saved?** The spec doesn't ask for it, so there's no format for one.

## Rules that must always hold
1. A link that both directions chose is always kept.
2. No link appears that neither direction chose.
3. A phrase pair has a link inside it, and no link that leads outside it.
4. A span without links is reported as unplaced. Any other span is carried to a place that holds
   every token that it's linked to.
5. A link, a phrase or a carried span never points past the end of its pair.
6. Two tokens that were never seen together are never linked, and never listed in the lexicon.
7. The same pairs and options always give the same answers, and every probability is a number from
   0 to 1.

## Other rules
- A link that only one direction chose is kept if it's next to a kept link, diagonals included, and
  one of its tokens is still unlinked. At the end, a distant one is kept if both of its tokens are
  unlinked, and the forward direction's go first. Nothing grows from those. Of a link's neighbors,
  those that share a token with it are tried before the diagonal ones.
- If a token has two equally likely partners, it chooses the one at the more similar position, and
  then the earlier one. If it's just as likely to be unlinked, it stays unlinked. Likelihoods
  within one part in 10^10 count as equal, so that rounding doesn't settle a tie.
- A pair with an empty side is accepted, and teaches that the other side's tokens can go unlinked.
- An entry's score is the geometric mean of its two probabilities, times n / (n + 1), where n is how
  many training pairs had both tokens. So one stray pair scores at most 0.5. Ties are sorted by
  their tokens.
- Phrases with the same count are ranked by the exact product of their two shares, and then by their
  tokens.
- An empty span has no links, so it's unplaced.
