// The terms of one side of a glossary, in a trie, so that the time to find them in a sequence
// doesn't grow with how many there are.

import ./links/alignment { Span }

// A node of the trie. The root is 0.
pub type TermId = Int

pub type Terms {
  token_ids: Map<Text, Int> = Map(),
  // From a node and a token's id to the next node.
  edges: Map<(TermId, Int), TermId> = Map(),
  // The other nodes are only the beginnings of terms.
  whole: Set<TermId> = Set(),
}

pub fn Terms.new() -> Terms { Terms {} }

// Equal terms get the same id.
pub fn Terms.add(edit self, term: [Text]) -> TermId {
  var node = 0
  for token in term {
    id = @token_ids.get_or_insert(token, @token_ids.size)
    node = @edges.get_or_insert((node, id), @edges.size + 1)
  }

  @whole.add(node)
  node
}

// Returns the terms that occur in a sequence, each with all of its occurrences from the left, even
// those that overlap.
pub fn Terms.found_in(self, sequence: [Text]) -> Map<TermId, List<Span>> {
  claim every _, spans in result {
    every span in spans { span.start < span.end }
  }

  ids = sequence.map(token => @token_ids.get(token))
  var found = Map<TermId, List<Span>>()
  for start in 0..ids.size {
    var node = 0
    for at in start..ids.size {
      id = ids[at] else break
      node = @edges.get((node, id)) else break
      if @whole.has(node) {
        found.get_or_insert(node, []).push(Span { start, end: at + 1 })
      }
    }
  }

  found
}
