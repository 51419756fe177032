// Learns a little Spanish from ten sentences, and then carries marks over to a new one.

import wordalign { Alignment, Options, Pair, Span }

fn lessons() -> List<Pair> {
  [
    Pair.of_words("the red house", "la casa roja"),
    Pair.of_words("the white house", "la casa blanca"),
    Pair.of_words("a red door", "una puerta roja"),
    Pair.of_words("a white flower", "una flor blanca"),
    Pair.of_words("the flower", "la flor"),
    Pair.of_words("ana sees the door", "ana ve la puerta"),
    Pair.of_words("ana paints the red house", "ana pinta la casa roja"),
    Pair.of_words("luis paints a white flower", "luis pinta una flor blanca"),
    Pair.of_words("luis sees a house", "luis ve una casa"),
    Pair.of_words("ana has a red door", "ana tiene una puerta roja"),
  ]
}

fn words(tokens: [Text], span: Span) -> Text { tokens[span.start..span.end].join(" ") }

fn print_carried(pair: Pair, alignment: Alignment, mark: Span) {
  place = match alignment.carry(mark) {
    :placed(span) => words(pair.target, span)
    :entangled(span) => "somewhere in \"{words(pair.target, span)}\""
    :unplaced => "unplaced"
  }

  Console.print("  {words(pair.source, mark)} -> {place}")
}

fn main() {
  pairs = lessons()
  model = wordalign.train(pairs, Options { rounds: 10 })

  Console.print("Lexicon")
  for entry in model.lexicon(min_score: 0.3) {
    Console.print("  {entry.score.to_fixed(2)} {entry.source} = {entry.target}")
  }

  Console.print("Phrases")
  for phrase in model.phrase_table(pairs, min_count: 2) {
    if phrase.source.size == 1 { continue }
    Console.print("  {phrase.count}x {phrase.source.join(" ")} = {phrase.target.join(" ")}")
  }

  pair = Pair.of_words("luis paints the white door today", "hoy luis pinta la puerta blanca")
  alignment = model.align(pair)
  Console.print("Links in a new pair: {alignment}")
  print_carried(pair, alignment, Span { start: 3, end: 5 })
  print_carried(pair, alignment, Span { start: 2, end: 4 })
  print_carried(pair, alignment, Span { start: 5, end: 6 })
}
