# wordalign
A Stet package that learns which tokens correspond from paired sequences alone, such as sentences
and their translations, or item descriptions and their billing codes. It gives you a ranked lexicon,
the links within each pair, the phrases that go together, and a way to carry marked spans across.

Add this folder to your project with `stet add DIR local/wordalign`. Then:

```stet
import local/wordalign { Pair, Span }

fn main() {
  pairs = [
    Pair.of_words("the house", "das haus"),
    Pair.of_words("the book", "das buch"),
    Pair.of_words("a book", "ein buch"),
  ]

  model = wordalign.train(pairs)
  for entry in model.lexicon(min_score: 0.3) {
    Console.print("{entry.source} = {entry.target}")  // book = buch, and three more
  }

  pair = Pair.of_words("a small house", "ein haus")
  alignment = model.align(pair)
  Console.print("{alignment}")  // 0-0 2-1

  match alignment.carry(Span { start: 2, end: 3 }) {
    :placed(span) => Console.print(pair.target[span.start..span.end].join(" "))  // haus
    :entangled(span) => Console.print("somewhere in {span.start}..{span.end}")
    :unplaced => Console.print("no counterpart")
  }
}
```

demo/main.stet is a longer example.

## Telling it what you know
A *match* is a source span and a target span of one pair that are known to correspond. It's linked
as a whole, always carried to exactly its counterpart, and never split by a phrase. Training learns
from matches too. They're found in this order, and no two share a token:
1. **By hand,** in one pair.
2. **From a glossary,** longest entry first. An entry matches only where its two terms occur equally
   often among the tokens that aren't matched yet, and then in order.
3. **As copies.** With `copies: :on`, each token acts as an entry for itself, which suits
   placeholders and numbers. `:all_but` lists exceptions, and the default is `:off`. A trained model
   doesn't copy fillers either.

```stet
import local/wordalign { Glossary, HandMatch, Pair, Span }

fn main() {
  pairs = [
    Pair.of_words("the house", "la maison"),
    Pair.of_words("the database", "la base de données"),
    Pair.of_words("a house", "une maison"),
  ]

  // The model keeps the glossary and the copies. The French "a" isn't the English one.
  glossary = Glossary.new([Pair.of_words("database", "base de données")])
  model = wordalign.train(pairs, glossary: glossary, copies: :all_but(["a"]))

  pair = Pair.of_words("the %s database failed", "échec de la base de données %s")
  Console.print("{model.align(pair)}")  // 0-2 1-6 2-3 2-4 2-5
  for found in model.matches(pair) {
    words = pair.target[found.target.start..found.target.end].join(" ")
    Console.print("{words}: {found.origin}")  // %s: copy, then base de données: glossary
  }

  // A correction: "failed" is "échec".
  fix = HandMatch { source: Span { start: 3, end: 4 }, target: Span { start: 0, end: 1 } }
  corrected = pair.annotated([fix]) catch error {
    Console.print("{error}")  // As in "the match 3..5 to 0..1 points outside its pair".
    return
  }

  Console.print("{model.align_annotated(corrected)}")  // 0-2 1-6 2-3 2-4 2-5 3-0

  // In training, the correction is one pair's evidence. That's enough here, as "failed" is new.
  lessons = pairs.map(plain => plain.annotated([])) + [corrected]
  taught = wordalign.train_annotated(lessons, glossary: glossary, copies: :all_but(["a"]))
  Console.print("{taught.align(Pair.of_words("%d failed", "échec %d"))}")  // 0-1 1-0
}
```

**A hand match counts as one pair's evidence.** It always holds in its own annotated pair, but in
training the other pairs can outweigh it, and then it mends none of them. A correction that must
hold everywhere belongs in the glossary.

## Leaving filler words unlinked
Little words with no counterpart cling to their neighbors. List them as *fillers*, for the source
side, the target side or both, and nothing that the model learns will get them linked. A filler
keeps its position, so it can still lie inside a phrase or a carried span. Unless it's part of a
match, it doesn't keep the tokens around it from being next to each other, so with "de" as a filler,
"password" is still carried to all of "mot de passe". The lexicon is the same with fillers as
without.

```stet
import local/wordalign { Fillers, Pair }

fn main() {
  pairs = [
    Pair.of_words("open file", "ouvrir le fichier"),
    Pair.of_words("close file", "fermer le fichier"),
    Pair.of_words("open", "ouvrir"),
    Pair.of_words("close", "fermer"),
  ]

  // "file" is linked to both "le" and "fichier".
  Console.print("{wordalign.train(pairs).align(pairs[0])}")  // 0-0 1-1 1-2

  // The model keeps the fillers, for later pairs too.
  model = wordalign.train(pairs, fillers: Fillers { target: ["le", "la", "du"] })
  Console.print("{model.align(pairs[0])}")  // 0-0 1-2
}
```

**A word that's listed on one side alone can leave its translation to cling to a neighbor.** If
"the" is a filler and "das" isn't, "das" takes its next best partner, and "house" is linked to all
of "das haus". So list both, as in `Fillers { source: ["the"], target: ["das"] }`.

Only a hand match or a glossary match links a filler, as "de" is in "database" = "base de données".
A trained model never copies a token that's in either list of fillers. Training still counts those
copies, which keeps the lexicon the same. To keep a token out of training's copies too, list it as
an exception, in `:all_but`.

## Calls
Tokens are compared exactly, so fold case and split off punctuation first if you need to.
`Pair.of_words` splits at ASCII whitespace, and `Pair { source, target }` takes tokens of your own.
Positions start at 0, and a span doesn't include its end.

| Call | What it returns |
|-|-|
| `train(pairs, options, glossary, copies, fillers)` | A model, trained in both directions. |
| `Glossary.new(entries)` | A glossary, from Pairs of terms. It fails with `EmptyTerm`, which has the entry and its index. |
| `pair.annotated(hand_matches)` | An `AnnotatedPair`. It fails with `InvalidMatch`, which has the first match that's empty, out of range or shares a token with an earlier one, its index, and which of those is wrong. |
| `model.matches(pair)` | A pair's matches in source order, each with its origin: `:hand`, `:glossary` or `:copy`. |
| `train_annotated`, and a model's `matches_annotated`, `align_annotated`, `align_all_annotated`, `choices_annotated` and `phrase_table_annotated` | The same as the plain calls, for AnnotatedPairs. |
| `model.lexicon(min_score)` | The tokens that were seen together, best first. Each entry has its probability in each direction, and a score from 0 to 1 that's high if both agree and the tokens shared many pairs. One shared pair scores at most 0.5. |
| `model.translations(source, min_score)`, `model.entry(source, target)` | The entries for one source token, or a single entry. |
| `model.align(pair)`, `model.align_all(pairs)` | The links of a pair, which may be a new one. Tokens may stay unlinked, and unknown ones and fillers always do, unless they're matched. |
| `model.choices(pair)` | The links that each direction chose, before they were combined. |
| `model.phrase_table(pairs, min_count, options)` | The phrase pairs of many pairs, commonest first, with how consistently each goes together. |
| `alignment.phrases(options)` | The phrase pairs of one pair, as spans. |
| `alignment.carry(span)` | The shortest span of the target that has all of the marked span's links. It's `:placed`, or `:entangled` if it's also linked to tokens outside the mark. A span without links is `:unplaced`, and one that's out of range fails. |
| `alignment.flipped()` | The same links from the target's side, for carrying a span back. |
| `Alignment.new(source_size, target_size, links)`, `Alignment.grow(forward, backward)` | An alignment from links of your own, or from two directions of your own. It knows nothing of fillers. |

| Option | Default | Meaning |
|-|-|-|
| `Options.rounds` | 5 | How many times the probabilities are re-estimated. |
| `Options.position_preference` | 0 | From 0 to 100. Try 4 for languages with a similar word order. |
| `Options.unlinked_chance` | 0.08 | From 0 to below 1. Raise it if many tokens have no counterpart, as in item descriptions, and you can't list them as fillers. Lower it if long pairs lose links, as described below. |
| `PhraseOptions.max_size` | 7 | The most tokens on either side of a phrase. |
| `PhraseOptions.allows_unlinked_edges` | false | Whether a phrase may begin or end with an unlinked token. |

**Long pairs can lose their weaker links.** Each partner gets less likely as a pair grows. If a
token's probability given its best partner is above a half, choosing makes up for any length past 10
tokens. A weaker partner gets no help, so it can still be lost from 12 tokens, and pairs of 80
tokens or so can make even a word-for-word translation that weak. Split such pairs, or lower
`unlinked_chance`.

A pair's cost grows with the product of its two lengths, so split documents into sentences. On four
cores, 100,000 pairs of about 20 tokens a side take about 5 s to train, 6 s to align, and 14 s for a
table of the phrases that were seen 20 times, in 1.5 GB. A table of all their phrases takes about
twice as long, in 4 GB. A table reads every token of every phrase, so keep `max_size` small for long
pairs. A model can't be saved, but training again gives the same one.

A glossary of 50,000 words and short terms adds little to those times, and saves time if it matches
many tokens. But a match has a link for every two of its tokens, so one of whole sentences can take
about twice as long.

## What's proved
Two gaps apply throughout:
- **It isn't proved that a model learns the right links.** These rules would also hold of one that
  linked nothing outside its matches. Its probabilities and scores, whether a token chooses a
  partner and which one, and what a glossary and copies match, are only tested.
- **It isn't proved that the package never panics.** Each rule is about calls that return.

The rules:
- **Bad input.** Hand matches are refused exactly when one is empty, is out of range or shares a
  token with another. A glossary is refused exactly when a term is empty.
- **A pair's matches** are in source order and within the pair. None is empty, and no two share a
  token. They include all of its hand matches, and with no glossary and no copies, nothing else.
- **A match stays whole.** Both directions choose every link between its spans, and no other link
  touches its tokens. Each span is carried to exactly the other, as placed, and no phrase pair holds
  only part of it.
- **Choices.** In each direction, an unmatched token chooses at most one partner.
- **Tokens that never shared a training pair** are never linked to each other outside a match.
- **Fillers.** A model keeps exactly the fillers that it was given, each for its own side. A filler
  is never linked, in either direction, unless it's part of a hand match or a glossary match. None
  of the copies that a trained model finds has a token from either list. The lexicon has the same
  entries and numbers with fillers as without.
- **The final links** include every link that both directions chose, and none that neither chose.
  `align_all` gives the same links as `align`, in the order of the pairs.
- **A link that only one direction chose** is left out if both of its tokens have links that the two
  directions agree on. It's never left out if both of its tokens would then be unlinked. If it's
  next to an agreed link, or a model finds only unmatched fillers between them, it's never left out
  if either of them would be.
- **The lexicon.** Two tokens have an entry exactly when they shared a training pair. `lexicon` and
  `translations` list just the entries that reach the minimum score, highest first. Entries with
  exactly equal scores are sorted by their tokens.
- **A pair's phrases** are exactly those that have a link inside and none leading outside, as far as
  the options allow. Each comes once, in order of position.
- **The phrase table** lists just the phrase pairs that are found at least the minimum number of
  times in its pairs' links, once each. Each has the right count, and that count's share, from 0 to
  1, of all the times that its source was found, and its target. The commonest come first, then
  those with the larger product of the two shares, and ties are sorted by their tokens.
- **Spans.** One that's in range is reported as unplaced exactly when it has no links. Any other is
  carried to the shortest span that has all of its links. It's called entangled exactly when that
  span is also linked to a token outside the marked one.
- No link, phrase or carried span points outside its pair.

## What's checked at run time
- Training checks that each probability that it stores is a number from 0 to 1, and would panic if
  one weren't. No input is known to cause that. It's proved that a score made from two such numbers
  is from 0 to 1 too.
- The options' ranges and `min_score`'s, and that `Alignment.grow` is given two alignments of the
  same size. A mistake there panics, so check a number from outside first, with
  `PositionPreference.of`, `UnlinkedChance.of` or `Score.of`.

## What's only tested
- The probabilities, and which partner each token chooses, ties, fillers and long pairs included,
  against a plain textbook version.
- That with no position preference, a token that chooses a partner with a probability above a half
  at 10 tokens still chooses one in a longer pair.
- How `Pair.of_words` splits text into tokens.
- That fillers take away none of a pair's matches but their own copies, and add none.
- What a glossary and copies match, and what training learns from matches, against plain versions.
- That a bad hand match or glossary entry is named in its error, and causes no panic.
- That training passes its run-time check with extreme options, and that a token's probabilities add
  up to 1, unless matches left it no share at all.
- That the same pairs and options give the same links and numbers again, and that rounding doesn't
  build up in a large corpus.
- The rest of the rule for links that only one direction chose, such as which of two rivals is kept,
  against a plain version, and that a model's links grow just as they would with its unmatched
  fillers taken out.
- The formula for an entry's score, that one stray pair scores at most 0.5, and that no entry is
  listed twice.
- That `alignment.phrases` takes little time for each span, however long the pair is.
- That a glossary of 50,000 short entries at most doubles the time to train on and align 100,000
  pairs.
- Accuracy at size. On a made-up corpus with known links, test/large.stet expects 99% of them to be
  found, and 99% of those that are found to be true. Real text is harder.
