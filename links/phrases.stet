// Finds the spans of one pair that translate each other as a whole.

part of alignment

pub data PhrasePair { source: Span, target: Span }

pub data PhraseOptions {
  // The most tokens that either side of a phrase pair may have.
  max_size: Size = 7,
  // Whether a phrase may begin or end with an unlinked token. That gives many more pairs.
  allows_unlinked_edges: Bool = false,
}

// Returns every pair of spans that has a link inside it and none leading outside it, as far as the
// options allow. They're sorted by the source's start and end, and then by the target's.
pub fn Alignment.phrases(self, options: PhraseOptions = PhraseOptions {}) -> List<PhrasePair> {
  claim every pair in result { @is_phrase(pair, options.max_size) }

  var found = List<PhrasePair>()
  for start in 0..@source_size {
    for end in start + 1..=min(start + options.max_size, @source_size) {
      source = Span { start, end }
      target = @cover(source) else continue
      if target.end - target.start > options.max_size { break }
      if not @leads_back_inside(source, target) { continue }

      if options.allows_unlinked_edges {
        found.append(@widenings(PhrasePair { source, target }, options.max_size))
      } else if @links_source(start) and @links_source(end - 1) {
        found.push(PhrasePair { source, target })
      }
    }
  }

  found
}

fn Alignment.links_source(self, position: Int) -> Bool {
  @links.any(link => link.source == position)
}

// Returns a phrase pair, and each way to extend its target over the unlinked tokens beside it.
fn Alignment.widenings(self, pair: PhrasePair, max_size: Size) -> List<PhrasePair> {
  proved require @is_phrase(pair, max_size)

  claim every wider in result { @is_phrase(wider, max_size) }

  room = @room_around(pair.target)
  var found = List<PhrasePair>()
  for start in max(room.start, pair.target.end - max_size)..=pair.target.start {
    for end in pair.target.end..=min(room.end, start + max_size) {
      found.push(PhrasePair { source: pair.source, target: Span { start, end } })
    }
  }

  found
}

// Extends a span of the target each way, up to the nearest linked token.
fn Alignment.room_around(self, target: Span) -> Span {
  claim 0 <= result.start and result.end <= @target_size
  claim every link in @links {
    if lies_in(link.target, result) { lies_in(link.target, target) }
  }

  var start = 0, end = Int(@target_size)
  for link in @links {
    if link.target < target.start { start = max(start, link.target + 1) }
    if link.target >= target.end { end = min(end, link.target) }
  }

  Span { start, end }
}

// Both spans are within their sides and the limit, a link joins them, and none leads outside.
pub spec fn Alignment.is_phrase(self, pair: PhrasePair, max_size: Int) -> Bool {
  0 <= pair.source.start < pair.source.end <= min(@source_size, pair.source.start + max_size)
    and 0 <= pair.target.start < pair.target.end <= min(@target_size, pair.target.start + max_size)
    and (any link in @links { lies_in(link.source, pair.source) })
    and @is_closed(pair.source, pair.target)
}
