// The spans of one pair that are known to correspond. Everything here works on positions, and never
// sees a token.

part matching_rules

import ./alignment { Alignment, Link, PhrasePair, Span, lies_in }

pub type Origin = hand | glossary | copy

pub data Match { source: Span, target: Span, origin: Origin }

pub fn flipped(matches: [Match]) -> List<Match> {
  matches.map(one => Match { ..one, source: one.target, target: one.source })
}

// Two spans that the user says correspond.
pub data HandMatch { source: Span, target: Span }

pub type MatchProblem = empty | out_of_range | shares_token

// The index is the match's position in the list that was given.
pub data InvalidMatch { index: Size, offender: HandMatch, problem: MatchProblem }

pub InvalidMatch is Shown {
  fn text(self) -> Text {
    HandMatch { source, target } = @offender
    reason = match @problem {
      :empty => "is empty"
      :out_of_range => "points outside its pair"
      :shares_token => "shares a token with an earlier one"
    }

    "the match {source.start}..{source.end} to {target.start}..{target.end} {reason}"
  }
}

// Returns the matches in source order, or fails with the first that can't be one.
pub fn from_hand(given: [HandMatch], source_size: Size, target_size: Size) -> List<Match>
    fails InvalidMatch {
  claim succeeds == can_be_matches(given, source_size, target_size)
  claim if succeeds {
    are_valid(result, source_size, target_size) and is_in_source_order(result)
  }

  claim if succeeds { is_permutation(result, given.map(one => by_hand(one))) }

  var matching = Matching.new(source_size, target_size)
  for index, offender in given {
    invariant matching.matches == given[..index].map(one => by_hand(one))

    one = Match { source: offender.source, target: offender.target, origin: :hand }
    if matching.problem(one) is some(problem) { fail InvalidMatch { index, offender, problem } }
    matching.add(one)
  }

  matching.in_source_order()
}

// The matches that have been found so far, and which tokens of each side they've taken.
pub type Matching { pub readonly matches: List<Match>, sources: List<Bool>, targets: List<Bool> }
  claim are_valid(@matches, @sources.size, @targets.size)
  claim every at, is_taken in @sources {
    is_taken == any one in @matches { lies_in(at, one.source) }
  }
  claim every at, is_taken in @targets {
    is_taken == any one in @matches { lies_in(at, one.target) }
  }

pub spec fn Matching.is_for(self, source_size: Int, target_size: Int) -> Bool {
  @sources.size == source_size and @targets.size == target_size
}

pub spec fn Matching.has_room_for(self, one: Match) -> Bool {
  fits(one.source, @sources.size)
    and fits(one.target, @targets.size)
    and every other in @matches { share_no_token(other, one) }
}

pub fn Matching.new(source_size: Size, target_size: Size) -> Matching {
  Matching {
    matches: [],
    sources: List.filled(source_size, false),
    targets: List.filled(target_size, false),
  }
}

fn Matching.problem(self, one: Match) -> MatchProblem? {
  claim (result is none) == @has_room_for(one)

  if one.source.start >= one.source.end or one.target.start >= one.target.end { return :empty }
  if not (is_within(one.source, @sources.size) and is_within(one.target, @targets.size)) {
    return :out_of_range
  }

  // If two spans overlap, the later start is in both.
  prove every other in @matches {
    (are_apart(other.source, one.source) or @sources[max(other.source.start, one.source.start)])
      and (are_apart(other.target, one.target)
        or @targets[max(other.target.start, one.target.start)])
  }

  if is_free(one.source, @sources) and is_free(one.target, @targets) { none } else { :shares_token }
}

fn is_within(span: Span, size: Size) -> Bool { 0 <= span.start and span.end <= size }

fn is_free(span: Span, taken: [Bool]) -> Bool { not taken[span.start..span.end].has(true) }

pub fn Matching.add(edit self, one: Match) {
  proved require @has_room_for(one)

  claim @matches == old @matches + [one] and @is_for(old @sources.size, old @targets.size)

  @matches.push(one)
  @sources[one.source.start..one.source.end].fill(true)
  @targets[one.target.start..one.target.end].fill(true)
}

// Takes all of two terms' occurrences, from the left. If equally many are available on both sides,
// it matches those in order.
pub fn Matching.add_in_order(edit self, sources: [Span], targets: [Span], origin: Origin) {
  proved require every span in sources { span.start < span.end }
  proved require every span in targets { span.start < span.end }
  proved require origin is not :hand

  claim @is_for(old @sources.size, old @targets.size)
  claim extends(@matches, old @matches)
  claim every one in @matches {
    (old @matches).has(one)
      or (one.origin == origin and sources.has(one.source) and targets.has(one.target))
  }

  free_sources = available(sources, @sources)
  free_targets = available(targets, @targets)
  if free_sources.size != free_targets.size { return }

  // If two spans overlap, the later start is in both.
  prove every other in @matches {
    every span in free_sources {
      are_apart(other.source, span) or @sources[max(other.source.start, span.start)]
    }
  }

  prove every other in @matches {
    every span in free_targets {
      are_apart(other.target, span) or @targets[max(other.target.start, span.start)]
    }
  }

  for at, source in free_sources { @add(Match { source, target: free_targets[at], origin }) }
}

// Leaves out each span that has a matched token, or overlaps one that was kept before it.
fn available(spans: [Span], taken: [Bool]) -> List<Span> {
  proved require every span in spans { span.start < span.end }

  claim every span in result {
    fits(span, taken.size) and every at in span.start..span.end { not taken[at] }
  }

  claim every span in result { spans.has(span) }
  claim every j, later in result {
    every span in result[..j] { span.end <= later.start }
  }

  var kept = List<Span>(), end = 0
  for span in spans {
    invariant every done in kept { done.end <= end }

    if span.start >= end and is_free(span, taken) {
      kept.push(span)
      end = span.end
    }
  }

  kept
}

pub fn Matching.in_source_order(self) -> List<Match> {
  claim is_permutation(result, @matches)
  claim are_valid(result, @sources.size, @targets.size) and is_in_source_order(result)

  @matches.sorted_by(one => one.source.start)
}

fn Match.links(self) -> List<Link> {
  claim every link: Link {
    result.has(link) == (lies_in(link.source, @source) and lies_in(link.target, @target))
  }

  var links = List<Link>()
  for source in @source.start..@source.end {
    for target in @target.start..@target.end { links.push(Link { source, target }) }
  }

  links
}

// Adds every link between each match's two spans.
pub fn with_match_links(take others: Alignment, matches: [Match]) -> Alignment {
  claim result.source_size == (old others).source_size
    and result.target_size == (old others).target_size
  claim every link: Link {
    result.links.has(link) == ((old others).links.has(link) or is_matched(link, matches))
  }

  if matches.is_empty() { return others }

  var links = copy others.links
  for one in matches { links.append(one.links()) }

  Alignment.new(others.source_size, others.target_size, links) catch _ {
    panic("a match lies within its pair")
  }
}
