// Terms that are known to correspond wherever they occur.

part of wordalign

pub type Glossary {
  sources: Terms = Terms.new(),
  targets: Terms = Terms.new(),
  // For each source term, its target terms, and the turn in which each entry is tried.
  turns: Map<TermId, Map<TermId, Int>> = Map(),
}

// The index is the entry's position in the list that was given.
pub data EmptyTerm { index: Size, entry: Pair }

pub EmptyTerm is Shown {
  fn text(self) -> Text {
    (source, target) = (@entry.source.join(" "), @entry.target.join(" "))
    "glossary entry {@index}, \"{source}\" = \"{target}\", has an empty term"
  }
}

// Each entry is a source term and a target term, of one or more tokens each.
pub fn Glossary.new(entries: [Pair]) -> Glossary fails EmptyTerm {
  claim succeeds == every entry in entries { entry.source.size > 0 and entry.target.size > 0 }

  for index, entry in entries {
    if entry.source.is_empty() or entry.target.is_empty() { fail EmptyTerm { index, entry } }
  }

  // The sort is stable, so entries of the same length stay in the order that they were given.
  sizes = entries.map(entry => entry.source.size + entry.target.size)
  var glossary = Glossary {}
  for turn, index in sizes.sorted_indexes((a, b) => a > b) {
    source = glossary.sources.add(entries[index].source)
    target = glossary.targets.add(entries[index].target)
    edit turns = glossary.turns.get_or_insert(source, Map())
    if not turns.has(target) { turns[target] = turn }
  }

  glossary
}

pub fn Glossary.is_empty(self) -> Bool { @turns.is_empty() }

// Adds the glossary's matches among the tokens that aren't matched yet.
fn Glossary.match_terms(self, pair: Pair, edit found: Matching) {
  proved require found.is_for(pair.source.size, pair.target.size)

  claim found.is_for(pair.source.size, pair.target.size)
    and extends(found.matches, old found.matches)
  claim every one in found.matches { (old found.matches).has(one) or one.origin is :glossary }

  sources = @sources.found_in(pair.source)
  targets = @targets.found_in(pair.target)
  for (_, source, target) in @entries_among(sources, targets) {
    found.add_in_order(sources[source], targets[target], :glossary)
  }
}

// Returns the turn and the terms of each entry that has both of its terms among these, in turn.
fn Glossary.entries_among(
  self,
  sources: Map<TermId, List<Span>>,
  targets: Map<TermId, List<Span>>,
) -> List<(Int, TermId, TermId)> {
  var entries = List<(Int, TermId, TermId)>()
  for source, _ in sources {
    // A term may have thousands of entries, and a pair thousands of terms, so the fewer are read.
    turns = @turns[source]
    if turns.size < targets.size {
      for target, turn in turns {
        if targets.has(target) { entries.push((turn, source, target)) }
      }
    } else {
      for target, _ in targets {
        if turns.get(target) is some(turn) { entries.push((turn, source, target)) }
      }
    }
  }

  entries.sort()
  entries
}
