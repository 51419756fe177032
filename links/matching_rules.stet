// The definitions that the claims about matches are written in, which share nothing with the code,
// and what follows from them.

part of matching

// It isn't empty, and it's within its side.
pub spec fn fits(span: Span, size: Int) -> Bool { 0 <= span.start < span.end <= size }

pub spec fn are_apart(a: Span, b: Span) -> Bool { a.end <= b.start or b.end <= a.start }

pub spec fn share_no_token(a: Match, b: Match) -> Bool {
  are_apart(a.source, b.source) and are_apart(a.target, b.target)
}

pub spec fn are_valid(matches: [Match], source_size: Int, target_size: Int) -> Bool {
  (every one in matches {
    fits(one.source, source_size) and fits(one.target, target_size)
  })
    and every j, b in matches {
      every i, a in matches { i == j or share_no_token(a, b) }
    }
}

pub spec fn can_be_matches(given: [HandMatch], source_size: Int, target_size: Int) -> Bool {
  are_valid(given.map(one => by_hand(one)), source_size, target_size)
}

pub spec fn is_in_source_order(matches: [Match]) -> Bool {
  every at in 1..matches.size { matches[at - 1].source.start <= matches[at].source.start }
}

pub spec fn by_hand(given: HandMatch) -> Match {
  Match { source: given.source, target: given.target, origin: :hand }
}

// The earlier matches are all still there, and none of the others is said to be by hand.
pub spec fn extends(matches: [Match], earlier: [Match]) -> Bool {
  (every one in earlier { matches.has(one) })
    and every one in matches { earlier.has(one) or one.origin is not :hand }
}

// The link joins the two spans of a match.
pub spec fn is_matched(link: Link, matches: [Match]) -> Bool {
  any one in matches { joins(link, one) }
}

pub spec fn joins(link: Link, one: Match) -> Bool {
  lies_in(link.source, one.source) and lies_in(link.target, one.target)
}

// It has every link between each match's two spans, and no other link touches a matched token.
pub spec fn links_matches_exactly(found: Alignment, matches: [Match]) -> Bool {
  (every link: Link {
    if is_matched(link, matches) { found.links.has(link) }
  }) and every one in matches { found.is_closed(one.source, one.target) }
}

// What a user relies on. Each match is carried to exactly its counterpart, either way, and a phrase
// pair of any size has all of it or none of it.
pub spec fn keeps_matches_whole(found: Alignment, matches: [Match]) -> Bool {
  every one in matches {
    found.carry(one.source) == :placed(one.target)
      and found.flipped().carry(one.target) == :placed(one.source)
      and every phrase: PhrasePair {
        every max_size: Int {
          if found.is_phrase(phrase, max_size) { has_all_or_none(phrase, one) }
        }
      }
  }
}

pub spec fn has_all_or_none(phrase: PhrasePair, one: Match) -> Bool {
  (holds(phrase.source, one.source) and holds(phrase.target, one.target))
    or (are_apart(phrase.source, one.source) and are_apart(phrase.target, one.target))
}

spec fn holds(outer: Span, inner: Span) -> Bool {
  outer.start <= inner.start and inner.end <= outer.end
}

pub proof fn exact_links_keep_matches_whole(found: Alignment, matches: [Match]) {
  require are_valid(matches, found.source_size, found.target_size),
    links_matches_exactly(found, matches)

  claim keeps_matches_whole(found, matches)

  prove every one in matches {
    found.carry(one.source) == :placed(one.target)
      and found.flipped().carry(one.target) == :placed(one.source)
  } by {
    carried_exactly(found, one.source, one.target)

    // Carrying back is the same, from the other side.
    flipping_keeps_blocks(found, one.source, one.target)

    // The prover can do without this, but it completes the argument.
    carried_exactly(found.flipped(), one.target, one.source)
  }

  prove every one in matches {
    every phrase: PhrasePair {
      if found.is_closed(phrase.source, phrase.target)
          and phrase.source.start < phrase.source.end
          and phrase.target.start < phrase.target.end {
        has_all_or_none(phrase, one)
      }
    }
  } by {
    never_split(found, one, phrase)
  }
}

// Every link between the two spans is there, and they have no others.
spec fn is_block(found: Alignment, source: Span, target: Span) -> Bool {
  fits(source, found.source_size)
    and fits(target, found.target_size)
    and found.is_closed(source, target)
    and every link: Link {
      if lies_in(link.source, source) and lies_in(link.target, target) { found.links.has(link) }
    }
}

proof fn flipping_keeps_blocks(found: Alignment, source: Span, target: Span) {
  require is_block(found, source, target)

  claim is_block(found.flipped(), target, source)

  prove every link: Link {
    if lies_in(link.source, target) and lies_in(link.target, source) {
      found.links.has(Link { source: link.target, target: link.source })
        and found.flipped().links.has(link)
    }
  }
}

proof fn carried_exactly(found: Alignment, source: Span, target: Span) {
  require is_block(found, source, target)

  claim found.carry(source) == :placed(target)

  prove found.links.has(Link { source: source.start, target: target.start })
  prove found.links.has(Link { source: source.start, target: target.end - 1 })
}

proof fn never_split(found: Alignment, one: Match, phrase: PhrasePair) {
  require is_block(found, one.source, one.target)

  claim if found.is_closed(phrase.source, phrase.target)
      and phrase.source.start < phrase.source.end
      and phrase.target.start < phrase.target.end {
    has_all_or_none(phrase, one)
  }

  // If the phrase has any token of the match, it has one of these two. Each is linked to both ends
  // of the other span, and no link leaves a phrase.
  source = min(max(one.source.start, phrase.source.start), one.source.end - 1)
  target = min(max(one.target.start, phrase.target.start), one.target.end - 1)
  prove found.links.has(Link { source, target: one.target.start })
  prove found.links.has(Link { source, target: one.target.end - 1 })
  prove found.links.has(Link { source: one.source.start, target })
  prove found.links.has(Link { source: one.source.end - 1, target })
}
