// Combines the two directions' links by the rule that's known as grow-diag-final-and.

part of alignment

// The steps to a link's neighbors. Those that share a token come first, and then the diagonals.
const neighbor_steps: [(Int, Int); 8] = [
  (-1, 0),
  (0, -1),
  (1, 0),
  (0, 1),
  (-1, -1),
  (-1, 1),
  (1, -1),
  (1, 1),
]

// For each position of each side, whether growing goes as if its token weren't there. A position
// past the end of its list isn't skipped.
pub data Skipped { sources: List<Bool> = [], targets: List<Bool> = [] }

// Takes a step of -1, 0 or 1 along one side, and goes on past any skipped positions.
fn stepped(from: Int, step: Int, skipped: [Bool]) -> Int {
  proved require -1 <= step <= 1

  claim terminates
  claim (result - from).sign() == step and is_next_to(from, result, skipped)

  if step == 0 { return from }

  var at = from + step
  while skipped.get(at) == true {
    decreases if step > 0 { skipped.size - at } else { at + 1 }

    at += step
  }

  at
}

// The links that have been kept so far, in the order that they were kept, and the tokens that
// they touch.
type Growth { links: List<Link>, sources: Set<Int>, targets: Set<Int> }
  claim are_ends_of(@links, @sources, @targets)

fn Growth.keep(edit self, link: Link) {
  claim @links == old @links + [link]

  @links.push(link)
  @sources.add(link.source)
  @targets.add(link.target)
}

// Counts the link's tokens that have no link yet.
fn Growth.free_ends(self, link: Link) -> Int {
  claim result == Int(not has_source(@links, link)) + Int(not has_target(@links, link))

  Int(not @sources.has(link.source)) + Int(not @targets.has(link.target))
}

// Starts from the links that both alignments have. A link that only one has is added if it's next
// to a kept link and one of its tokens is still unlinked, or at the end if both of them are.
// Both alignments have to be of the same pair, with the same side as their source.
pub fn Alignment.grow(forward: Alignment, backward: Alignment) -> Alignment {
  require forward.source_size == backward.source_size, forward.target_size == backward.target_size

  claim is_grown_from(result, forward, backward, Skipped {})

  grow_past(forward, backward, Skipped {})
}

// The same as `Alignment.grow`, except that skipped tokens don't keep two links from being
// neighbors.
pub fn grow_past(forward: Alignment, backward: Alignment, skipped: Skipped) -> Alignment {
  proved require forward.source_size == backward.source_size
  proved require forward.target_size == backward.target_size

  claim is_grown_from(result, forward, backward, skipped)

  chosen = forward.links + backward.links
  chosen_backward = Set.of(backward.links)
  agreed = forward.links.filter(link => chosen_backward.has(link))
  prove agreed == forward.links.filter(link => backward.links.has(link))
  kept = grown_from(agreed, chosen, skipped)
  spec unsorted = kept
  grown = Alignment.of_fitting(forward.source_size, forward.target_size, kept)
  proof same_ends(unsorted, grown.links)

  // The proof is found without this step, but much more slowly.
  prove every link in grown.links {
    agreed.has(link) or not (has_source(agreed, link) and has_target(agreed, link))
  }

  grown
}

fn grown_from(agreed: [Link], chosen: [Link], skipped: Skipped) -> List<Link> {
  claim every link in agreed { result.has(link) }
  claim every link in result {
    agreed.has(link)
      or (chosen.has(link) and not (has_source(agreed, link) and has_target(agreed, link)))
  }

  claim every link in chosen { has_source(result, link) or has_target(result, link) }
  claim every link in chosen {
    if any other in agreed { are_neighbors(other, link, skipped) } {
      has_source(result, link) and has_target(result, link)
    }
  }

  var growth = Growth { links: [], sources: Set(), targets: Set() }
  for at, link in agreed {
    invariant growth.links == agreed[..at]

    growth.keep(link)
  }

  growth.spread(Set.of(chosen), skipped)
  prove every link in chosen {
    if any other in agreed { are_neighbors(other, link, skipped) } {
      has_source(growth.links, link) and has_target(growth.links, link)
    }
  }

  growth.fill_in(chosen)
  take growth.links
}

// Keeps the candidates that are next to a kept link and reach an unlinked token, nearest first.
// A token never loses a link, so a candidate that's turned down needn't be tried again.
fn Growth.spread(edit self, take candidates: Set<Link>, skipped: Skipped) {
  claim terminates
  claim adds_to(@links, old @links, link => (old candidates).has(link))
  claim every link in old candidates {
    if any kept in @links { are_neighbors(kept, link, skipped) } {
      has_source(@links, link) and has_target(@links, link)
    }
  }

  var next = 0
  while next < @links.size {
    decreases candidates.size + @links.size - next

    // Every neighbor of a link that's been visited has been tried.
    invariant every done in @links[..next] {
      every link in candidates { not are_neighbors(done, link, skipped) }
    }

    from = @links[next]
    spec before = @links
    spec untried = candidates
    for step, (source_step, target_step) in neighbor_steps {
      invariant before.is_prefix_of(@links) and every link in candidates { untried.has(link) }

      // A candidate that's been tried has both of its tokens linked, whether or not it was kept.
      invariant every link in old candidates {
        candidates.has(link) or (has_source(@links, link) and has_target(@links, link))
      }

      invariant every link in candidates {
        every done in 0..step {
          not are_neighbors(from, link, skipped)
            or (link.source - from.source).sign() != neighbor_steps[done].0
            or (link.target - from.target).sign() != neighbor_steps[done].1
        }
      }

      neighbor = Link {
        source: stepped(from.source, source_step, skipped.sources),
        target: stepped(from.target, target_step, skipped.targets),
      }

      if candidates.swap_remove(neighbor) and @free_ends(neighbor) > 0 { @keep(neighbor) }
    }

    next += 1
  }
}

// Keeps the candidates whose tokens are both unlinked, in order.
fn Growth.fill_in(edit self, candidates: [Link]) {
  claim adds_to(@links, old @links, link => candidates.has(link))
  claim every link in candidates { has_source(@links, link) or has_target(@links, link) }

  for link in candidates {
    if @free_ends(link) == 2 { @keep(link) }
  }
}

// The claims are written in terms of these definitions, which share nothing with the code.

// What growing promises.
pub spec fn is_grown_from(
  grown: Alignment,
  forward: Alignment,
  backward: Alignment,
  skipped: Skipped,
) -> Bool {
  agreed = forward.links.filter(link => backward.links.has(link))
  grown.source_size == forward.source_size
    and grown.target_size == forward.target_size
    // It has every link that both directions chose, and none that neither chose.
    and (every link in forward.links {
      if backward.links.has(link) { grown.links.has(link) }
    })
    and (every link in grown.links { forward.links.has(link) or backward.links.has(link) })
    // A chosen link is only left out if one of its tokens has another.
    and (every link in forward.links + backward.links {
      has_source(grown.links, link) or has_target(grown.links, link)
    })
    // Next to an agreed link, it's only left out if both of them have.
    and (every link in forward.links + backward.links {
      if any other in agreed { are_neighbors(other, link, skipped) } {
        has_source(grown.links, link) and has_target(grown.links, link)
      }
    })
    // A link that only one direction chose never joins two tokens that both have agreed links.
    and every link in grown.links {
      agreed.has(link) or not (has_source(agreed, link) and has_target(agreed, link))
    }
}

pub spec fn has_source(links: [Link], link: Link) -> Bool {
  any other in links { other.source == link.source }
}

pub spec fn has_target(links: [Link], link: Link) -> Bool {
  any other in links { other.target == link.target }
}

pub spec fn are_neighbors(from: Link, to: Link, skipped: Skipped) -> Bool {
  from != to
    and is_next_to(from.source, to.source, skipped.sources)
    and is_next_to(from.target, to.target, skipped.targets)
}

// It's the same position, or the nearest on either hand that isn't skipped.
spec fn is_next_to(from: Int, to: Int, skipped: [Bool]) -> Bool {
  from == to
    or (not is_skipped(to, skipped)
      and every at in min(from, to) + 1..max(from, to) { is_skipped(at, skipped) })
}

pub spec fn is_skipped(at: Int, skipped: [Bool]) -> Bool { 0 <= at < skipped.size and skipped[at] }

spec fn are_ends_of(links: [Link], sources: Set<Int>, targets: Set<Int>) -> Bool {
  opaque

  (every at: Int {
    sources.has(at) == any link in links { link.source == at }
  })
    and every at: Int {
      targets.has(at) == any link in links { link.target == at }
    }
}

// The earlier links are all still there, and each new one is a candidate that reaches a token which
// they didn't.
spec fn adds_to(links: [Link], earlier: [Link], is_candidate: fn(Link) -> Bool) -> Bool {
  earlier.is_prefix_of(links) and every link in links[earlier.size..] {
    is_candidate(link) and not (has_source(earlier, link) and has_target(earlier, link))
  }
}

// Sorting the links leaves the same tokens linked.
proof fn same_ends(links: [Link], sorted: [Link]) {
  require every link in links { sorted.has(link) }

  claim every link: Link {
    if has_source(links, link) { has_source(sorted, link) }
  }

  claim every link: Link {
    if has_target(links, link) { has_target(sorted, link) }
  }
}
