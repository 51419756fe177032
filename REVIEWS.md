# Reviews

## 2027-01-09, at 698b419
**No bug found.** All of this was tried from a separate program that added the package.
- README.md's three examples print what they say.
- 12,000 random corpora, with hand matches, glossaries, copies, fillers, empty sides, odd tokens and
  many ties, against a separate version in 50-digit arithmetic. The matches, lexicon, choices,
  links, carried spans, phrases and phrase table all agreed, except in five. Those had a position
  preference of 100, an unlinked chance of 0 and at least 20 rounds, and each lacked a link or two,
  apparently because the likelihood is too small for a float.
- 61,237 English and French software messages, with up to 400 rounds and with extreme options.
  Nothing panicked. Listing the articles, "of" and "de" as fillers took "file" from 62% linked to
  just "fichier" to about 100%, and left the lexicon the same. Shuffling the pairs changed no link.
- A million pairs with 500,000 fillers, a pair of 200,000 tokens to 1, a pair of 3,000 equal tokens
  a side, a hand match of 1,000 tokens a side, and 3,481 overlapping glossary entries. Each took a
  few seconds at most.
- Hand matches and carried spans with ends at the smallest and largest Int. The bad ones are
  refused.

### For the owner to decide
README.md or NOTES.md names each of these, so none counts as a bug, but each could hurt a user.
1. **A copy links a filler, even one that's listed on both sides.** With copies on and "a" in both
   lists, "a file was deleted" / "un fichier a été supprimé" has the link 0-2, from the English
   article to the French verb. In the software messages, copies gave fillers 602 links, and 471 were
   "a" = "a". Listing the fillers in `:all_but` too removed them all. The ticket says "A filler is
   left unlinked", and a user who turns copies on hasn't named this match, as they have a
   glossary's. Should a filler be an exception to copies by itself? This is NOTES.md's open
   question.
2. **With the default options, long pairs lose links without warning.** In a made-up corpus that's
   translated word for word, almost none of the true links are missed at 20 tokens a pair, but 13%
   are at 40, 21% at 80 and 32% at 160. With an unlinked chance of 0.001, almost none are at any of
   those lengths. Should the default depend on a pair's length?
3. **A translation of a filler is carried as if it were sure.** In the ticket's case 4, with "the"
   as the only filler, "house" is carried to "das haus" as `:placed`, and not as `:entangled`. The
   ticket asks for this, and README.md warns of it.
4. **A phrase table with a large `max_size` takes time by the cube of a pair's length.** For one
   pair that's linked word for word, with `max_size` as its length, it took 0.4 s at 500 tokens, 3 s
   at 1,000 and 24 s at 2,000. The default of 7 is unaffected.

## 2027-01-09, second review, at 80481e9
**No bug found.** This looked where the first didn't, again from a separate program.
- Software messages in German, Japanese, Chinese, Finnish and Russian, 25,000 to 71,000 pairs each,
  with copies on. Exchanging the two sides only mirrored each direction's choices, and giving the
  corpus three times changed none.
- One corpus on one core, in a caller's test, in JavaScript and in WebAssembly, and several at once
  in tasks and in a parallel loop. Each gave the same checksum of its links, scores and phrase
  count, as it did past a deadline and after a training that a processor limit had stopped.
- Options of -0.0, 5e-324 and just below 1, for 3,000 rounds, with a glossary and empty sides.
  `min_count` and `max_size` at both ends of their ranges. Nothing panicked, and NaN is refused.
- A million links to grow or to take phrases from, a million glossary entries, and a pair with a
  million copies or hand matches. Each took under 3 s.
- `stet prove deps` passes in the caller, and `stet release` in the package.

### For the owner to decide
Each of these follows the tickets' rules, so none counts as a bug, but each could hurt a user and
README.md doesn't warn of it. The figures are from 77,684 English and French software messages, with
the default options. In 153 of them, "password" is translated as "mot de passe".
1. **A filler inside a term cuts the term short, and the piece is reported as `:placed`.** Train on
   "password" / "mot de passe" alone, and align it. The links are 0-0 0-1 0-2. With "de" as a target
   filler, the forward direction still chooses 0-0 0-2, but only 0-0 is kept, as growing doesn't
   step over a filler. So "password" is carried to "mot", and the phrase table has only "password" /
   "mot". In the messages, listing "de" took the marks that land on the whole term from 79 to 59,
   and those placed on one word of it from 53 to 90. In all 90, both "mot" and "passe" had been
   chosen. A glossary entry avoids it. Should two links with only fillers between them be neighbors?
2. **A correction may not reach other pairs, though README.md's example says that it does.** Its
   comment is "Trained on the correction, a model applies it to other pairs". That holds there,
   where the word is new, but a hand match counts as only one pair's evidence. "password" is carried
   wrongly in 74 messages. Training with 1 or 10 of them corrected mended none of the others. With
   all 74 corrected, plain `align` got just 18 of those same pairs right. Should README.md say that
   a correction which has to hold everywhere belongs in the glossary?
3. **Sure links are lost from 12 tokens a pair, and not only past README.md's "about 20".** This
   adds to the first review's item 2. Train on 100 pairs that are "total" / "summe" followed by 11
   numbers, the same on both sides and new in each pair, with copies on. "total" = "summe" has both
   probabilities 1 and scores 0.99, but isn't linked. With 10 numbers it is, and with an unlinked
   chance of 0.001. A correct glossary can bring this on: in word-for-word pairs of 15 tokens, one
   that had every word but the commonest took that word from always linked to never.
