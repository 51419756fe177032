# Reviews

## 2027-01-09, at 698b419
**No bug found.** All of this was tried from a separate program that added the package.
- README.md's three examples print what they say.
- 12,000 random corpora, with hand matches, glossaries, copies, fillers, empty sides, odd tokens and
  many ties, against a separate version in 50-digit arithmetic. The matches, lexicon, choices,
  links, carried spans, phrases and phrase table all agreed, except in five. Those had a position
  preference of 100, an unlinked chance of 0 and at least 20 rounds, and each lacked a link or two,
  apparently because the likelihood is too small for a float.
- 61,237 English and French software messages, with up to 400 rounds and with extreme options.
  Nothing panicked. Listing the articles, "of" and "de" as fillers took "file" from 62% linked to
  just "fichier" to about 100%, and left the lexicon the same. Shuffling the pairs changed no link.
- A million pairs with 500,000 fillers, a pair of 200,000 tokens to 1, a pair of 3,000 equal tokens
  a side, a hand match of 1,000 tokens a side, and 3,481 overlapping glossary entries. Each took a
  few seconds at most.
- Hand matches and carried spans with ends at the smallest and largest Int. The bad ones are
  refused.

### For the owner to decide
README.md or NOTES.md names each of these, so none counts as a bug, but each could hurt a user.
1. **A copy links a filler, even one that's listed on both sides.** With copies on and "a" in both
   lists, "a file was deleted" / "un fichier a été supprimé" has the link 0-2, from the English
   article to the French verb. In the software messages, copies gave fillers 602 links, and 471 were
   "a" = "a". Listing the fillers in `:all_but` too removed them all. The ticket says "A filler is
   left unlinked", and a user who turns copies on hasn't named this match, as they have a
   glossary's. Should a filler be an exception to copies by itself? This is NOTES.md's open
   question.
2. **With the default options, long pairs lose links without warning.** In a made-up corpus that's
   translated word for word, almost none of the true links are missed at 20 tokens a pair, but 13%
   are at 40, 21% at 80 and 32% at 160. With an unlinked chance of 0.001, almost none are at any of
   those lengths. Should the default depend on a pair's length?
3. **A translation of a filler is carried as if it were sure.** In the ticket's case 4, with "the"
   as the only filler, "house" is carried to "das haus" as `:placed`, and not as `:entangled`. The
   ticket asks for this, and README.md warns of it.
4. **A phrase table with a large `max_size` takes time by the cube of a pair's length.** For one
   pair that's linked word for word, with `max_size` as its length, it took 0.4 s at 500 tokens, 3 s
   at 1,000 and 24 s at 2,000. The default of 7 is unaffected.
