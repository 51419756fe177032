// Finds matches the slow and obvious way. It shares no code with the package.

import wordalign { AnnotatedPair, Copies, Match, Origin, Pair, Span }

pub fn matches(annotated: AnnotatedPair, entries: [Pair], copies: Copies) -> List<Match> {
  var ordered = List<Pair>()
  for entry in entries { ordered.push_unique(entry) }
  ordered.sort_by(entry => -(entry.source.size + entry.target.size))

  var found = copy annotated.matches
  for entry in ordered { try_entry(annotated.pair, entry, :glossary, edit found) }
  for token in annotated.pair.source {
    if copies is :off or (copies is :all_but(exceptions) and exceptions.has(token)) { continue }
    try_entry(annotated.pair, Pair { source: [token], target: [token] }, :copy, edit found)
  }

  found.sorted_by(one => one.source.start)
}

fn try_entry(pair: Pair, entry: Pair, origin: Origin, edit found: List<Match>) {
  sources = occurrences(pair.source, entry.source, found.map(one => one.source))
  targets = occurrences(pair.target, entry.target, found.map(one => one.target))
  if sources.size != targets.size { return }
  for at, source in sources { found.push(Match { source, target: targets[at], origin }) }
}

fn occurrences(tokens: [Text], term: [Text], matched: [Span]) -> List<Span> {
  var found = List<Span>(), start = 0
  while start + term.size <= tokens.size {
    end = start + term.size
    if tokens[start..end] == term
        and not matched.any(span => span.start < end and start < span.end) {
      found.push(Span { start, end })
      start = end
    } else {
      start += 1
    }
  }

  found
}
