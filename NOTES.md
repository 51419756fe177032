# Notes

## Open questions about the spec
None.

## Rules that must always hold
1. A link that both directions chose is always kept.
2. No link appears that neither direction chose.
3. A phrase pair has a link inside it, and no link that leads outside it.
4. A span without links is reported as unplaced. Any other span is carried to a place that holds
   every token that it's linked to.
5. A link, a phrase or a carried span never points past the end of its pair.
6. Two tokens that were never seen together are never listed in the lexicon, and outside a match
   they're never linked.
7. The same pairs, matches, fillers and options always give the same answers, and every probability
   is a number from 0 to 1.
8. Neither span of a match is empty, and no two matches share a token.
9. A match's span is always carried to exactly its counterpart, as placed, in either direction.
10. No phrase pair holds only part of a match.
11. A bad hand match or glossary entry is an error that names it, and never a panic.
12. Only a hand match or a glossary match ever links a filler. Outside one, it chooses no partner
    and no token chooses it.
13. Fillers don't change what training learns, and with none listed they change no answer.

## Other rules
- A link that only one direction chose is kept if it's next to a kept link, diagonals included, and
  one of its tokens is still unlinked. At the end, a distant one is kept if both of its tokens are
  unlinked, and the forward direction's go first. Nothing grows from those. Of a link's neighbors,
  those that share a token with it are tried before the diagonal ones. This is known as
  grow-diag-final-and.
- A model grows a pair's links as if its unmatched fillers weren't there, on both sides and in the
  same order. It passes over no other token, linked or not. `Alignment.grow` passes over none.
- If a token has two equally likely partners, it chooses the one at the more similar position, and
  then the earlier one. If it's just as likely to be unlinked, it stays unlinked. Likelihoods
  within one part in 10^10 count as equal, so that rounding doesn't settle a tie.
- A pair with an empty side is accepted, and teaches that the other side's tokens can go unlinked.
- An entry's score is the geometric mean of its two probabilities, times n / (n + 1), where n is how
  many training pairs had both tokens. So one stray pair scores at most 0.5.
- Two entries are tied only if their reported scores are equal, and then they're sorted by their
  tokens. Two that would be equal but for rounding go by their last digits, which can depend on the
  order of the pairs.
- In training, `unlinked_chance` is the same at any length of pair. In choosing, a token's best
  partner is found first. If the other side has n tokens, counting all of them, with n above 10, and
  the token's probability given that partner is above a half, its likelihood of staying unlinked is
  multiplied by 10 / n before the two are compared. A probability within one part in 10^10 of a half
  isn't above it.
- Phrases with the same count are ranked by the exact product of their two shares, and then by their
  tokens.
- An empty span has no links, so it's unplaced.
- Matches are found by hand first, then from the glossary, and then as copies.
- Glossary entries are tried longest first, counting both terms' tokens, and then in the order
  given. A repeated entry is tried only once, in its first place. Each term's occurrences are found
  from the left, without overlap, among the tokens that aren't matched yet. If both sides have
  equally many they're matched in order, and otherwise the entry matches nothing in that pair.
- With copies on, each token acts as a glossary entry for itself. An exception only stops the copy,
  so that token can still be matched by hand or by the glossary, or be linked in the usual way.
- Of several bad hand matches or glossary entries, the first is reported. A span that ends before it
  starts is empty, and a hand match that's given twice shares its tokens with itself.
- Both directions choose every link between a match's two spans, and no other link touches a matched
  token. Any other token, unless it's a filler, chooses among the unmatched ones that aren't
  fillers, by the likelihoods of the whole pair.
- A filler keeps its position and counts toward its side's length. When tokens choose, the chance
  that positions would have given to it goes to no other token, nor to being unlinked.
- In training, positions and lengths are those of the whole pair. A matched token is shared only
  among its match's other side, and is never unlinked. An unmatched one is shared among the
  unmatched tokens and being unlinked, and the chance that positions alone would have given to the
  matched tokens is added to its chance of being unlinked. Choosing adds no such chance.
- Two tokens that shared a training pair are in the lexicon even if matches always kept them apart,
  with probabilities of 0. A glossary entry alone adds nothing to it.
- With 0 rounds, all of a model's links are equally likely, with matches or without. Its matches are
  still linked.
