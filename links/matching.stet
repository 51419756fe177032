// The spans of one pair that are known to correspond. Everything here works on positions, and never
// sees a token.

import ./alignment { Alignment, Link, Span }

pub type Origin = hand | glossary | copy

pub data Match { source: Span, target: Span, origin: Origin }

pub fn flipped(matches: [Match]) -> List<Match> {
  matches.map(one => Match { ..one, source: one.target, target: one.source })
}

// Two spans that the user says correspond.
pub data HandMatch { source: Span, target: Span }

pub type MatchProblem = empty | out_of_range | shares_token

// The index is the match's position in the list that was given.
pub data InvalidMatch { index: Size, offender: HandMatch, problem: MatchProblem }

pub InvalidMatch is Shown {
  fn text(self) -> Text {
    HandMatch { source, target } = @offender
    reason = match @problem {
      :empty => "is empty"
      :out_of_range => "points outside its pair"
      :shares_token => "shares a token with an earlier one"
    }

    "the match {source.start}..{source.end} to {target.start}..{target.end} {reason}"
  }
}

// Returns the matches in source order, or fails with the first that can't be one.
pub fn from_hand(given: [HandMatch], source_size: Size, target_size: Size) -> List<Match>
    fails InvalidMatch {
  var matching = Matching.new(source_size, target_size)
  for index, offender in given {
    one = Match { source: offender.source, target: offender.target, origin: :hand }
    if matching.problem(one) is some(problem) { fail InvalidMatch { index, offender, problem } }
    matching.add(one)
  }

  matching.in_source_order()
}

// The matches that have been found so far, and which tokens of each side they've taken.
pub type Matching { matches: List<Match>, sources: List<Bool>, targets: List<Bool> }

pub fn Matching.new(source_size: Size, target_size: Size) -> Matching {
  Matching {
    matches: [],
    sources: List.filled(source_size, false),
    targets: List.filled(target_size, false),
  }
}

fn Matching.problem(self, one: Match) -> MatchProblem? {
  if one.source.start >= one.source.end or one.target.start >= one.target.end { return :empty }
  if not (is_within(one.source, @sources.size) and is_within(one.target, @targets.size)) {
    return :out_of_range
  }

  if is_free(one.source, @sources) and is_free(one.target, @targets) { none } else { :shares_token }
}

fn is_within(span: Span, size: Size) -> Bool { 0 <= span.start and span.end <= size }

fn is_free(span: Span, taken: [Bool]) -> Bool { not taken[span.start..span.end].has(true) }

pub fn Matching.add(edit self, one: Match) {
  @matches.push(one)
  @sources[one.source.start..one.source.end].fill(true)
  @targets[one.target.start..one.target.end].fill(true)
}

// Takes all of two terms' occurrences, from the left. If equally many are available on both sides,
// it matches those in order.
pub fn Matching.add_in_order(edit self, sources: [Span], targets: [Span], origin: Origin) {
  free_sources = available(sources, @sources)
  free_targets = available(targets, @targets)
  if free_sources.size != free_targets.size { return }
  for at, source in free_sources { @add(Match { source, target: free_targets[at], origin }) }
}

// Leaves out each span that has a matched token, or overlaps one that was kept before it.
fn available(spans: [Span], taken: [Bool]) -> List<Span> {
  var kept = List<Span>(), end = 0
  for span in spans {
    if span.start >= end and is_free(span, taken) {
      kept.push(span)
      end = span.end
    }
  }

  kept
}

pub fn Matching.in_source_order(self) -> List<Match> { @matches.sorted_by(one => one.source.start) }

// Adds every link between each match's two spans.
pub fn linked(take others: Alignment, matches: [Match]) -> Alignment {
  if matches.is_empty() { return others }

  var links = copy others.links
  for one in matches {
    for source in one.source.start..one.source.end {
      for target in one.target.start..one.target.end { links.push(Link { source, target }) }
    }
  }

  Alignment.new(others.source_size, others.target_size, links) catch _ {
    panic("a match lies within its pair")
  }
}
