# Notes

## Rules that must always hold
1. A link that both directions chose is always kept.
2. No link appears that neither direction chose.
3. A phrase pair has a link inside it, and no link that leads outside it.
4. A span without links is reported as unplaced. Any other span is carried to a place that holds
   every token that it's linked to.
5. A link, a phrase or a carried span never points past the end of its pair.
6. Two tokens that were never seen together are never listed in the lexicon, and outside a match
   they're never linked.
7. The same pairs, matches, fillers and options always give the same answers, and every probability
   is a number from 0 to 1.
8. Neither span of a match is empty, and no two matches share a token.
9. A match's span is always carried to exactly its counterpart, as placed, in either direction.
10. No phrase pair holds only part of a match.
11. A bad hand match or glossary entry is an error that names it, and never a panic.
12. Only a hand match or a glossary match ever links a filler. Outside one, it chooses no partner
    and no token chooses it.
13. Fillers don't change what training learns.

## Other rules
- **Bad input.** Of several bad glossary entries, the first is reported. A hand match with several
  problems is reported as empty before out of range, and as out of range before sharing a token. A
  span that ends before it starts is empty, and a hand match that's given twice shares its tokens
  with itself.
- **Glossary matches.** An entry's length counts both terms' tokens, and entries of the same length
  are tried in the order given. A repeated entry is tried only once, in its first place. Each term's
  occurrences are found from the left, without overlap, and never across a filler.
- **Copies.** An exception only stops the copy, so that token can still be matched by hand or by the
  glossary, or be linked in the usual way. So can a token that's a filler only for the other side.
- **Training.** Positions and lengths are those of the whole pair, and `unlinked_chance` is the same
  at any length. A matched token is shared only among its match's other side, and is never unlinked.
  An unmatched one is shared among the unmatched tokens and being unlinked, and the chance that
  positions alone would have given to the matched tokens is added to its chance of being unlinked. A
  pair with an empty side is accepted, and teaches that the other side's tokens can go unlinked.
- **With 0 rounds,** all of a model's links are equally likely, and its matches are still linked.
- **The lexicon.** An entry's score is the geometric mean of its two probabilities, times
  n / (n + 1), where n is how many training pairs had both tokens. If matches always kept the two
  apart, its probabilities are 0. Two scores that would be equal but for rounding go by their last
  digits, which can depend on the order of the pairs.
- **Choosing.** A token that's neither matched nor a filler chooses among the others of that kind,
  by the likelihoods of the whole pair. Matched tokens and fillers keep their positions and count
  toward their side's length, and the chance that positions would have given to them goes to no
  other token, nor to being unlinked. The best partner is found first, and of two that are equally
  likely, it's the one at the more similar position, and then the earlier one. If the other side has
  n tokens, with n above 10, and the token's probability given that partner is above a half, its
  likelihood of staying unlinked is multiplied by 10 / n. It then stays unlinked unless the partner
  is likelier. In each of these comparisons, numbers within one part in 10^10 count as equal, so
  that rounding doesn't settle a tie.
- **Growing** follows the rule that's known as grow-diag-final-and. A link that only one direction
  chose is kept if it's next to a kept link, diagonals included, and one of its tokens is still
  unlinked. Of a link's neighbors, those that share a token with it are tried before the diagonal
  ones. At the end, a distant link is kept if both of its tokens are unlinked, and the forward
  direction's go first. Nothing grows from those. A model does all this as if the pair's unmatched
  fillers weren't there, on both sides, and passes over no other token, linked or not.
- **An empty span** has no links, so it's unplaced.
