// Combines the two directions' links by the rule that's known as grow-diag-final-and.

part of alignment

// The steps to a link's neighbors. Those that share a token come first, and then the diagonals.
const neighbor_steps: [(Int, Int); 8] = [
  (-1, 0),
  (0, -1),
  (1, 0),
  (0, 1),
  (-1, -1),
  (-1, 1),
  (1, -1),
  (1, 1),
]

// The links that have been kept so far, in the order that they were kept, and the tokens that
// they touch.
type Growth { links: List<Link>, sources: Set<Int>, targets: Set<Int> }

fn Growth.keep(edit self, link: Link) {
  @links.push(link)
  @sources.add(link.source)
  @targets.add(link.target)
}

// Counts the link's tokens that have no link yet.
fn Growth.free_ends(self, link: Link) -> Int {
  Int(not @sources.has(link.source)) + Int(not @targets.has(link.target))
}

// Starts from the links that both alignments have. A link that only one has is added if it's next
// to a kept link and one of its tokens is still unlinked, or at the end if both of them are.
// Both alignments have to be of the same pair, with the same side as their source.
pub fn Alignment.grow(forward: Alignment, backward: Alignment) -> Alignment {
  require forward.source_size == backward.source_size, forward.target_size == backward.target_size

  claim result.source_size == forward.source_size and result.target_size == forward.target_size
  claim every link in forward.links {
    if backward.links.has(link) { result.links.has(link) }
  }

  claim every link in result.links { forward.links.has(link) or backward.links.has(link) }

  chosen = forward.links + backward.links
  chosen_backward = Set.of(backward.links)
  agreed = forward.links.filter(link => chosen_backward.has(link))
  var growth = Growth { links: [], sources: Set(), targets: Set() }
  for at, link in agreed {
    invariant growth.links == agreed[..at]

    growth.keep(link)
  }

  growth.spread(Set.of(chosen))
  for link in chosen {
    invariant every kept in agreed { growth.links.has(kept) }
    invariant every kept in growth.links { forward.links.has(kept) or backward.links.has(kept) }

    if growth.free_ends(link) == 2 { growth.keep(link) }
  }

  Alignment.of_fitting(forward.source_size, forward.target_size, take growth.links)
}

// Keeps the candidates that are next to a kept link and reach an unlinked token, nearest first.
// A token never loses a link, so a candidate that's turned down needn't be tried again.
fn Growth.spread(edit self, take candidates: Set<Link>) {
  claim terminates
  claim every link in old @links { @links.has(link) }
  claim every link in @links { (old @links).has(link) or (old candidates).has(link) }

  var next = 0
  while next < @links.size {
    decreases candidates.size + @links.size - next

    from = @links[next]
    for (source_step, target_step) in neighbor_steps {
      neighbor = Link { source: from.source + source_step, target: from.target + target_step }
      if candidates.swap_remove(neighbor) and @free_ends(neighbor) > 0 { @keep(neighbor) }
    }

    next += 1
  }
}
