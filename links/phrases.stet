// Finds the spans of one pair that translate each other as a whole.

part of alignment

pub data PhrasePair { source: Span, target: Span }

pub data PhraseOptions {
  // The most tokens that either side of a phrase pair may have.
  max_size: Size = 7,
  // Whether a phrase may begin or end with an unlinked token. That gives many more pairs.
  allows_unlinked_edges: Bool = false,
}

// Returns every pair of spans that has a link inside it and none leading outside it, as far as the
// options allow. They're sorted by the source's start and end, and then by the target's.
pub fn Alignment.phrases(self, options: PhraseOptions = PhraseOptions {}) -> List<PhrasePair> {
  claim every pair in result { @is_phrase(pair, options.max_size) }
  claim options.allows_unlinked_edges or every pair in result { @has_linked_edges(pair) }

  // None is missed, and none is repeated.
  claim every pair: PhrasePair {
    if @is_wanted(pair, options) { result.has(pair) }
  }

  claim is_ascending(result)

  back = @flipped()
  source_covers = @token_covers()
  target_covers = back.token_covers()
  var found = List<PhrasePair>()
  for start in 0..@source_size {
    var source = Window {}, target = Window {}
    for end in start + 1..min(start + options.max_size, @source_size) + 1 {
      invariant every pair in found {
        @is_wanted(pair, options) and (pair.source.start, pair.source.end) < (start, end)
      }

      invariant every pair: PhrasePair {
        if @is_wanted(pair, options) and (pair.source.start, pair.source.end) < (start, end) {
          found.has(pair)
        }
      }

      // The target's window follows the source's cover, which only ever widens.
      invariant source.cover is none or source.cover == target.span
      invariant source.cover is not none or target.span.start == target.span.end

      @widen(edit source, Span { start, end }, source_covers)
      cover = source.cover else continue
      if cover.end - cover.start > options.max_size { break }

      // No link of the cover may lead back outside the source's span.
      back.widen(edit target, cover, target_covers)
      if target.cover is some(reach) and (reach.start < start or reach.end > end) { continue }

      pair = PhrasePair { source: source.span, target: cover }
      if options.allows_unlinked_edges {
        found.append(@widenings(pair, options.max_size, target_covers))
      } else if source_covers[start] is not none and source_covers[end - 1] is not none {
        found.push(pair)
      }
    }
  }

  found
}

// Returns a phrase pair, and each way to extend its target over the unlinked tokens beside it.
fn Alignment.widenings(
  self,
  pair: PhrasePair,
  max_size: Size,
  target_covers: [Span?],
) -> List<PhrasePair> {
  proved require @is_phrase(pair, max_size)
  proved require @is_cover(pair.source, pair.target)
  proved require @marks_linked_targets(target_covers)

  claim every wider in result { @is_phrase(wider, max_size) and wider.source == pair.source }
  claim every wider: PhrasePair {
    if @is_phrase(wider, max_size) and wider.source == pair.source { result.has(wider) }
  }

  claim is_ascending(result)

  room = @room_around(pair.target, max_size, target_covers)
  var found = List<PhrasePair>()
  for start in room.start..pair.target.start + 1 {
    invariant every wider: PhrasePair {
      if @is_phrase(wider, max_size)
          and wider.source == pair.source
          and wider.target.start < start {
        found.has(wider)
      }
    }

    invariant is_ascending(found)

    for end in pair.target.end..min(room.end, start + max_size) + 1 {
      invariant every wider in found {
        @is_phrase(wider, max_size)
          and wider.source == pair.source
          and (wider.target.start, wider.target.end) < (start, end)
      }

      invariant every wider: PhrasePair {
        if @is_phrase(wider, max_size)
            and wider.source == pair.source
            and (wider.target.start, wider.target.end) < (start, end) {
          found.has(wider)
        }
      }

      found.push(PhrasePair { source: pair.source, target: Span { start, end } })
    }
  }

  found
}

// Extends a span of the target each way, up to the nearest linked token, or as far as a phrase that
// has the span could reach.
fn Alignment.room_around(self, target: Span, max_size: Size, target_covers: [Span?]) -> Span {
  proved require 0 <= target.start < target.end <= min(@target_size, target.start + max_size)
  proved require @marks_linked_targets(target_covers)

  claim max(0, target.end - max_size) <= result.start and result.end <= @target_size
  claim every link in @links {
    if lies_in(link.target, result) { lies_in(link.target, target) }
  }

  // It goes as far as it can.
  claim result.start == max(0, target.end - max_size) or any link in @links {
    link.target == result.start - 1 and link.target < target.start
  }

  claim result.end == min(@target_size, target.start + max_size)
    or any link in @links { link.target == result.end and link.target >= target.end }

  var start = target.start, end = target.end
  while start > max(0, target.end - max_size) and target_covers[start - 1] is none { start -= 1 }
  while end < min(@target_size, target.start + max_size) and target_covers[end] is none { end += 1 }
  Span { start, end }
}

// Each target token has a cover exactly if it has a link.
spec fn Alignment.marks_linked_targets(self, covers: [Span?]) -> Bool {
  covers.size == @target_size and every at, cover in covers {
    (cover is not none) == any link in @links { link.target == at }
  }
}

// Both spans are within their sides and the limit, a link joins them, and none leads outside.
pub spec fn Alignment.is_phrase(self, pair: PhrasePair, max_size: Int) -> Bool {
  0 <= pair.source.start < pair.source.end <= min(@source_size, pair.source.start + max_size)
    and 0 <= pair.target.start < pair.target.end <= min(@target_size, pair.target.start + max_size)
    and (any link in @links { lies_in(link.source, pair.source) })
    and @is_closed(pair.source, pair.target)
}

// Both spans begin and end with a linked token.
pub spec fn Alignment.has_linked_edges(self, pair: PhrasePair) -> Bool {
  (any link in @links { link.source == pair.source.start })
    and (any link in @links { link.source == pair.source.end - 1 })
    and (any link in @links { link.target == pair.target.start })
    and (any link in @links { link.target == pair.target.end - 1 })
}

// It's a phrase pair that the options allow.
pub spec fn Alignment.is_wanted(self, pair: PhrasePair, options: PhraseOptions) -> Bool {
  @is_phrase(pair, options.max_size) and (options.allows_unlinked_edges or @has_linked_edges(pair))
}

pub spec fn is_ascending(pairs: [PhrasePair]) -> Bool {
  every j in 0..pairs.size {
    every i in 0..j { comes_before(pairs[i], pairs[j]) }
  }
}

spec fn comes_before(a: PhrasePair, b: PhrasePair) -> Bool {
  (a.source.start, a.source.end, a.target.start, a.target.end)
    < (b.source.start, b.source.end, b.target.start, b.target.end)
}
