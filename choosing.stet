// The links that each direction of a model chooses in a pair.

part of wordalign

// The links that each direction chose. In both, a link's source is a position in the pair's source.
pub data Choices {
  // Each unmatched target token chose at most one source token.
  forward: Alignment,
  // Each unmatched source token chose at most one target token.
  backward: Alignment,
}

// Returns the two directions' links, before they're combined.
pub fn Model.choices(self, pair: Pair) -> Choices {
  claim @may_choose(pair, @matches(pair), result)

  @choices_with_matches(pair, @matches(pair))
}

fn Model.choices_with_matches(self, pair: Pair, matches: [Match]) -> Choices {
  proved require are_matches_of(pair, matches) and @copies_no_filler(pair, matches)

  claim @may_choose(pair, matches, result)

  choices = @choices_in(@masked(pair, matches), matches)

  // Taken all at once, the parts of the claim are too much for a quick search.
  prove links_matches_exactly(choices.forward, matches)
  prove links_matches_exactly(choices.backward, matches)
  prove @supports_with_matches(pair, matches, choices.forward)
  prove @supports_with_matches(pair, matches, choices.backward)
  prove @skips_fillers(pair, matches, choices.forward)
  prove @skips_fillers(pair, matches, choices.backward)
  choices
}

// Aligning pairs of 20 tokens measured about 6% slower without `inline`.
inline fn Model.choices_in(self, masked: MaskedPair, matches: [Match]) -> Choices {
  source = PlacedSide(masked.source.ids, @options)
  target = PlacedSide(masked.target.ids, @options)
  forward = chosen_links(@forward, source, target, @options)
  backward = chosen_links(@backward, target, source, @options).flipped()
  Choices {
    forward: matching.with_match_links(forward, matches),
    backward: matching.with_match_links(backward, matches),
  }
}

fn chosen_links(
  direction: Direction,
  from: PlacedSide,
  to: PlacedSide,
  options: Options,
) -> Alignment {
  claim result.source_size == from.ids.size and result.target_size == to.ids.size
  claim every a in result.links {
    every b in result.links { a.target != b.target or a == b }
  }

  claim every link in result.links {
    direction.lists_both(from.ids[link.source], to.ids[link.target])
  }

  choices = direction.choose(from, to, options)
  var links = List<Link>()
  for target, choice in choices {
    // Each link is its target's one choice.
    invariant every link in links {
      0 <= link.target < target and choices[link.target] == link.source
    }

    if choice is some(source) { links.push(Link { source, target }) }
  }

  Alignment.new(from.ids.size, to.ids.size, links) catch _ {
    panic("a direction chooses within its pair")
  }
}

// The claims are written in terms of these definitions.

// Both directions have all of each match's links, and no other link touches a matched token. Any
// other token chooses at most one partner, only one that it was seen with, and only if neither is a
// filler.
pub spec fn Model.may_choose(self, pair: Pair, matches: [Match], chosen: Choices) -> Bool {
  links_matches_exactly(chosen.forward, matches)
    and links_matches_exactly(chosen.backward, matches)
    and @supports_with_matches(pair, matches, chosen.forward)
    and @supports_with_matches(pair, matches, chosen.backward)
    and @skips_fillers(pair, matches, chosen.forward)
    and @skips_fillers(pair, matches, chosen.backward)
    and (every a in chosen.forward.links {
      every b in chosen.forward.links { a.target != b.target or a == b or is_matched(a, matches) }
    })
    and every a in chosen.backward.links {
      every b in chosen.backward.links { a.source != b.source or a == b or is_matched(a, matches) }
    }
}

// Each link is in one of the pair's matches, or joins two of its tokens that were seen together.
pub spec fn Model.supports(self, pair: Pair, found: Alignment) -> Bool {
  @supports_with_matches(pair, @matches(pair), found)
}

pub spec fn Model.supports_with_matches(
  self,
  pair: Pair,
  matches: [Match],
  found: Alignment,
) -> Bool {
  found.source_size == pair.source.size
    and found.target_size == pair.target.size
    and every link in found.links {
      is_matched(link, matches) or @saw_together(pair.source[link.source], pair.target[link.target])
    }
}
