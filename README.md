# wordalign
This Stet package learns which tokens correspond from paired sequences alone, such as sentences and
their translations, or item descriptions and their billing codes. It gives you a ranked lexicon, the
links within each pair, the phrases that go together, and a way to carry marked spans across.

## Getting started
Add this folder to your project with `stet add DIR local/wordalign`. The program below trains a
model on three pairs, prints the words that it learned, links the tokens of a new pair, and finds
where the word "house" lies in its translation. demo/main.stet is a longer example.

```stet
import local/wordalign { Pair, Span }

fn main() {
  pairs = [
    Pair.of_words("the house", "das haus"),
    Pair.of_words("the book", "das buch"),
    Pair.of_words("a book", "ein buch"),
  ]

  model = wordalign.train(pairs)
  for entry in model.lexicon(min_score: 0.3) {
    Console.print("{entry.source} = {entry.target}")  // book = buch, and three more
  }

  pair = Pair.of_words("a small house", "ein haus")
  alignment = model.align(pair)
  Console.print("{alignment}")  // 0-0 2-1

  match alignment.carry(Span { start: 2, end: 3 }) {
    :placed(span) => Console.print(pair.target[span.start..span.end].join(" "))  // haus
    :entangled(span) => Console.print("somewhere in {span.start}..{span.end}")
    :unplaced => Console.print("no counterpart")
  }
}
```

A pair has a *source* and a *target*. `Pair.of_words` splits each at ASCII whitespace, and
`Pair { source, target }` takes tokens of your own. Tokens are compared exactly, so fold case and
split off punctuation first if you need to.

Positions start at 0, and a span doesn't include its end. The link `2-1` joins source token 2,
"house", to target token 1, "haus". Tokens may stay unlinked, as the unknown word "small" does.

A model is trained in two directions. Forward, each target token chooses a source token as its
partner, and backward, each source token chooses a target token. The final links are grown from the
ones that both directions chose.

## The main calls
| Call | What it does |
|-|-|
| `train(pairs, options, glossary, copies, fillers)` | It trains a model, and needs only the pairs. A model can't be saved, but training again gives the same one. |
| `model.lexicon(min_score)` | It lists the tokens that were seen together, best first. Each entry has its probability in each direction, and a score from 0 to 1 that's high if both agree and the tokens shared many pairs. One shared pair scores at most 0.5. |
| `model.translations(source, min_score)`, `model.entry(source, target)` | They return the entries for one source token, or a single entry. |
| `model.align(pair)`, `model.align_all(pairs)` | They link the tokens of one pair or of many, which may be new ones. |
| `alignment.carry(span)` | It finds where a span of the source lies in the target. The answer is `:placed`, `:entangled` if that place is also linked to tokens outside the span, or `:unplaced` if the span has no links. It fails if the span is out of range. |
| `alignment.flipped()` | It returns the same links from the target's side, for carrying a span back. |
| `alignment.phrases(options)` | It lists the phrase pairs of one pair, which are spans that translate each other as a whole. |
| `model.phrase_table(pairs, min_count, options)` | It lists the phrase pairs of many pairs, commonest first, with how consistently each goes together. |
| `model.choices(pair)` | It returns the links that each direction chose, before they were combined. |
| `Alignment.new(source_size, target_size, links)`, `Alignment.grow(forward, backward)` | They make an alignment from links of your own, or from two directions of your own. |

| Option | Default | Meaning |
|-|-|-|
| `Options.rounds` | 5 | This is how many times the probabilities are re-estimated. |
| `Options.position_preference` | 0 | This is how much links between similar positions are preferred, from 0 to 100. Try 4 for languages with a similar word order. |
| `Options.unlinked_chance` | 0.08 | This is how likely a token is to have no counterpart, from 0 to below 1. Raise it if many have none, as in item descriptions, and you can't list them as [fillers](#leaving-filler-words-unlinked). |
| `PhraseOptions.max_size` | 7 | This is the most tokens that either side of a phrase may have. |
| `PhraseOptions.allows_unlinked_edges` | false | This says whether a phrase may begin or end with an unlinked token. |

**An option or a `min_score` that's out of range causes a panic.** So check a number from outside
first, with `PositionPreference.of`, `UnlinkedChance.of` or `Score.of`. `Alignment.grow` also panics
if its two alignments aren't of the same size.

## Long pairs and large corpora
**Long pairs can lose their weaker links.** Each partner gets less likely as a pair grows. If a
token's probability given its best partner is above a half, choosing makes up for any length past 10
tokens. A weaker partner gets no help, so it can still be lost from 12 tokens. Long pairs can make
even a word-for-word translation that weak, at a length that depends on the vocabulary. In 5,000
made-up word-for-word pairs, 16% of the links were lost at 80 tokens with 20,000 words, but 20% at
just 50 tokens with 1,000 words. Neither lost any at 40 tokens. Split long pairs, or lower
`unlinked_chance`.

**A pair's cost grows with the product of its two lengths,** so split documents into sentences. On
four cores, 100,000 pairs of about 20 tokens a side take about 5 s to train, 6 s to align, and 14 s
for a table of the phrases that were seen 20 times, in 1.5 GB. A table of all their phrases takes
about twice as long, in 4 GB. A table reads every token of every phrase, so keep `max_size` small
for long pairs.

## Telling it what you know
A *match* is a source span and a target span of one pair that are known to correspond. It's linked
as a whole, even if its tokens are new to the model, and training learns from it too. Matches are
found in this order:
1. **Hand matches** are those that you give for one pair.
2. **A glossary's entries** are tried longest first. An entry matches only where its two terms occur
   equally often among the tokens that aren't matched yet, and then in order.
3. **Copies** are matched if you pass `copies: :on`. Each token then acts as an entry for itself,
   which suits placeholders and numbers. `:all_but` lists exceptions, and the default is `:off`.

```stet
import local/wordalign { Glossary, HandMatch, Pair, Span }

fn main() {
  pairs = [
    Pair.of_words("the house", "la maison"),
    Pair.of_words("the database", "la base de données"),
    Pair.of_words("a house", "une maison"),
  ]

  // The model keeps the glossary and the copies. The French "a" isn't the English one.
  glossary = Glossary.new([Pair.of_words("database", "base de données")])
  model = wordalign.train(pairs, glossary: glossary, copies: :all_but(["a"]))

  pair = Pair.of_words("the %s database failed", "échec de la base de données %s")
  Console.print("{model.align(pair)}")  // 0-2 1-6 2-3 2-4 2-5
  for found in model.matches(pair) {
    words = pair.target[found.target.start..found.target.end].join(" ")
    Console.print("{words}: {found.origin}")  // %s: copy, then base de données: glossary
  }

  // A correction: "failed" is "échec".
  fix = HandMatch { source: Span { start: 3, end: 4 }, target: Span { start: 0, end: 1 } }
  corrected = pair.annotated([fix]) catch error {
    Console.print("{error}")  // As in "the match 3..5 to 0..1 points outside its pair".
    return
  }

  Console.print("{model.align_annotated(corrected)}")  // 0-2 1-6 2-3 2-4 2-5 3-0

  // In training, the correction is one pair's evidence. That's enough here, as "failed" is new.
  lessons = pairs.map(plain => plain.annotated([])) + [corrected]
  taught = wordalign.train_annotated(lessons, glossary: glossary, copies: :all_but(["a"]))
  Console.print("{taught.align(Pair.of_words("%d failed", "échec %d"))}")  // 0-1 1-0
}
```

| Call | What it does |
|-|-|
| `Glossary.new(entries)` | It makes a glossary from Pairs of terms. It fails with `EmptyTerm`, which has the entry and its index. |
| `pair.annotated(hand_matches)` | It makes an `AnnotatedPair`. It fails with `InvalidMatch`, which has the first match that's empty, out of range or shares a token with an earlier one, its index, and which of those is wrong. |
| `model.matches(pair)` | It lists a pair's matches, each with its origin, which is `:hand`, `:glossary` or `:copy`. |
| `train_annotated`, and a model's `matches_annotated`, `align_annotated`, `align_all_annotated`, `choices_annotated` and `phrase_table_annotated` | They do the same as the plain calls, for AnnotatedPairs. |

**A hand match counts as one pair's evidence.** It always holds in its own annotated pair, but in
training the other pairs can outweigh it, and then it mends none of them. A correction that must
hold everywhere belongs in the glossary.

**Long matches take time.** A glossary of 50,000 words and short terms adds little to the times
above, and saves time if it matches many tokens. But a match has a link for every two of its tokens,
so a glossary of whole sentences can take about twice as long.

## Leaving filler words unlinked
Little words with no counterpart cling to their neighbors. List them as *fillers*, for the source
side, the target side or both, and nothing that the model learns will get them linked.

```stet
import local/wordalign { Fillers, Pair }

fn main() {
  pairs = [
    Pair.of_words("open file", "ouvrir le fichier"),
    Pair.of_words("close file", "fermer le fichier"),
    Pair.of_words("open", "ouvrir"),
    Pair.of_words("close", "fermer"),
  ]

  // "file" is linked to both "le" and "fichier".
  Console.print("{wordalign.train(pairs).align(pairs[0])}")  // 0-0 1-1 1-2

  // The model keeps the fillers, for later pairs too.
  model = wordalign.train(pairs, fillers: Fillers { target: ["le", "la", "du"] })
  Console.print("{model.align(pairs[0])}")  // 0-0 1-2
}
```

A filler keeps its position, so it can still lie inside a phrase or a carried span. It doesn't keep
the tokens around it from being next to each other, so with "de" as a filler, "password" is still
carried to all of "mot de passe". But a filler that's part of a hand match or a glossary match, as
"de" is in "database" = "base de données", is linked like any other matched token. `Alignment.grow`
knows nothing of fillers.

**A word that's listed on one side alone can leave its translation to cling to a neighbor.** If
"the" is a filler and "das" isn't, "das" takes its next best partner, and "house" is linked to all
of "das haus". So list both, as in `Fillers { source: ["the"], target: ["das"] }`.

**Training still counts a filler's copies,** though a trained model never copies a token that's in
either list. To keep a token out of training's copies too, list it as an exception, in `:all_but`.

## What's proved
Two gaps apply throughout:
- **It isn't proved that a model learns the right links.** These rules would also hold of one that
  linked nothing outside its matches.
- **It isn't proved that the package never panics.** Each rule is about calls that return. Training
  checks on every call that each probability that it stores is a number from 0 to 1, and would panic
  if one weren't. No input is known to cause that.

These rules are proved of every model and pair:
- **The lexicon.** Two tokens have an entry exactly when they shared a training pair. `lexicon` and
  `translations` list just the entries that reach the minimum score, highest first. Entries with
  exactly equal scores are sorted by their tokens. A score is from 0 to 1, given that its two
  probabilities passed training's check.
- **Choices.** In each direction, an unmatched token chooses at most one partner. Outside a match,
  two tokens that never shared a training pair are never linked to each other.
- **The final links** include every link that both directions chose, and none that neither chose.
  `align_all` gives the same links as `align`, in the order of the pairs.
- **A link that only one direction chose** is left out if both of its tokens have links that the two
  directions agree on. It's never left out if both of its tokens would then be unlinked. If it's
  next to an agreed link, or a model finds only unmatched fillers between them, it's never left out
  if either of them would be.
- **Spans.** One that's in range is reported as unplaced exactly when it has no links. Any other is
  carried to the shortest span that has all of its links. It's called entangled exactly when that
  span is also linked to a token outside the marked one.
- **A pair's phrases** are exactly those that have a link inside and none leading outside, as far as
  the options allow. Each comes once, in order of position.
- **The phrase table** lists just the phrase pairs that are found at least the minimum number of
  times in its pairs' links, once each. Each has the right count, and that count's share, from 0 to
  1, of all the times that its source was found, and its target. The commonest come first, then
  those with the larger exact product of the two shares, and ties are sorted by their tokens.
- **No link, phrase or carried span points outside its pair.**

These are proved of matches and fillers:
- **Bad input.** Hand matches are refused exactly when one is empty, is out of range or shares a
  token with another. A glossary is refused exactly when a term is empty.
- **A pair's matches** are in source order and within the pair. None is empty, and no two share a
  token. They include all of its hand matches, and with no glossary and no copies, nothing else.
- **A match stays whole.** Both directions choose every link between its spans, and no other link
  touches its tokens. Each span is carried to exactly the other, as placed, and no phrase pair holds
  only part of it.
- **Fillers.** A model keeps exactly the fillers that it was given, each for its own side. A filler
  is never linked, in either direction, unless it's part of a hand match or a glossary match. None
  of the copies that a trained model finds has a token from either list. The lexicon has the same
  entries and numbers with fillers as without.

## What's only tested
- **The probabilities** are compared with a plain textbook version, with matches and without. Tests
  also check that a token's probabilities add up to 1, unless matches left it no share at all, and
  that training passes its own check with extreme options.
- **Scores** are compared with their formula, and with the limit for one shared pair. Tests also
  check that no entry is listed twice.
- **Whether a token chooses a partner, and which one,** is compared with the textbook version too,
  ties, fillers and long pairs included. With no position preference, a token that chooses a partner
  with a probability above a half at 10 tokens is tested to still choose one in a longer pair.
- **The rest of the rule for growing links,** such as which of two rivals is kept, is compared with
  a plain version. A model's links are tested to grow just as they would with its unmatched fillers
  taken out.
- **What a glossary and copies match** is compared with a plain version. Tests also check that
  fillers take away none of a pair's matches but their own copies, and add none.
- **Input.** Tests check how `Pair.of_words` splits text, and that a bad hand match or glossary
  entry is named in its error and causes no panic.
- **Repeating.** Tests check that the same pairs and options give the same links and numbers again,
  and that rounding doesn't build up in a large corpus.
- **Speed.** Tests check that `alignment.phrases` takes little time for each span, however long the
  pair is, and that a glossary of 50,000 short entries at most doubles the time to train on and
  align 100,000 pairs.
- **Accuracy** is tested on a large made-up corpus with known links. test/large.stet expects 99% of
  them to be found, and 99% of those that are found to be true. Real text is harder.
