// Carries a marked span of the source across to the target.

part of alignment

// The positions from start up to, but not including, end.
pub data Span { start: Int, end: Int }

// Where a span of the source lies in the target. That's the shortest span that has every token
// that it's linked to, along with any unlinked tokens between them.
pub type Placement =
  // Nothing in this span is linked to a token outside the marked one.
  | placed(Span)
  // Something in this span is, so it says more than the marked one did.
  | entangled(Span)
  // The marked span has no links.
  | unplaced

pub data SpanOutOfRange { span: Span, size: Size }

pub SpanOutOfRange is Shown {
  fn text(self) -> Text { "{@span.start}..{@span.end} isn't a span of {@size} tokens" }
}

fn Span.has(self, position: Int) -> Bool { @start <= position < @end }

// Finds where a span of the source lies in the target. To go the other way, use `flipped` first.
pub fn Alignment.carry(self, span: Span) -> Placement fails SpanOutOfRange {
  claim succeeds == (0 <= span.start <= span.end <= @source_size)
  claim if succeeds {
    match result {
      :placed(found) => @is_cover(span, found) and @is_closed(span, found)
      :entangled(found) => @is_cover(span, found) and not @is_closed(span, found)
      :unplaced => every link in @links { not lies_in(link.source, span) }
    }
  }

  if not 0 <= span.start <= span.end <= @source_size {
    fail SpanOutOfRange { span, size: @source_size }
  }

  found = @cover(span) else return :unplaced
  if @leads_back_inside(span, found) { :placed(found) } else { :entangled(found) }
}

// Returns the shortest span of the target that has all of a source span's links, if it has any.
fn Alignment.cover(self, source: Span) -> Span? {
  claim @has_cover(source, result)

  var first = @target_size, last = -1
  for at, link in @links {
    // The ends stay crossed until a link is found.
    invariant if last < 0 { first == @target_size } else { 0 <= first <= last < @target_size }
    invariant every done in @links[..at] {
      if lies_in(done.source, source) { first <= done.target <= last }
    }

    // Once a link has been found, each end of the span is at one.
    invariant last < 0
      or any done in @links { lies_in(done.source, source) and done.target == first }
    invariant last < 0
      or any done in @links { lies_in(done.source, source) and done.target == last }

    if source.has(link.source) {
      first = min(first, link.target)
      last = max(last, link.target)
    }
  }

  if last < 0 { none } else { Span { start: first, end: last + 1 } }
}

// Whether every link of the target span comes from the source span.
fn Alignment.leads_back_inside(self, source: Span, target: Span) -> Bool {
  @links.all(link => source.has(link.source) or not target.has(link.target))
}

// The claims are written in terms of these definitions, which share nothing with the code.

pub spec fn lies_in(position: Int, span: Span) -> Bool { span.start <= position < span.end }

// The target span has all of the source span's links, and begins and ends with one of them.
pub spec fn Alignment.is_cover(self, source: Span, target: Span) -> Bool {
  0 <= target.start < target.end <= @target_size
    and (every link in @links {
      if lies_in(link.source, source) { lies_in(link.target, target) }
    })
    and (any link in @links { lies_in(link.source, source) and link.target == target.start })
    and (any link in @links {
      lies_in(link.source, source) and link.target == target.end - 1
    })
}

// It's the span's cover, or none if the span has no links.
spec fn Alignment.has_cover(self, source: Span, found: Span?) -> Bool {
  match found {
    some(target) => @is_cover(source, target)
    none => every link in @links { not lies_in(link.source, source) }
  }
}

// No link leads from inside either span to outside the other.
pub spec fn Alignment.is_closed(self, source: Span, target: Span) -> Bool {
  every link in @links { lies_in(link.source, source) == lies_in(link.target, target) }
}
