// Follows a span's cover as the span widens. Asking `cover` each time would read all of the links.

part of alignment

// Returns the cover of each source token by itself.
fn Alignment.token_covers(self) -> List<Span?> {
  claim @has_token_covers(result)

  var covers = List<Span?>.filled(@source_size, none)
  for link in @links {
    covers[link.source] =
      joined(covers[link.source], Span { start: link.target, end: link.target + 1 })
  }

  covers
}

// Returns the shortest span that has both.
fn joined(a: Span?, b: Span?) -> Span? {
  first = a else return b
  second = b else return a
  Span { start: min(first.start, second.start), end: max(first.end, second.end) }
}

// A span of the source, and its cover.
data Window { span: Span = Span { start: 0, end: 0 }, cover: Span? = none }

// Moves a window's edges out to a wider span, and reads only the tokens that come in. An empty
// window can go anywhere.
fn Alignment.widen(self, edit window: Window, wider: Span, token_covers: [Span?]) {
  proved require @has_token_covers(token_covers) and @has_cover(window.span, window.cover)
  proved require 0 <= wider.start <= wider.end <= @source_size
  proved require window.span.start == window.span.end
    or wider.start <= window.span.start < window.span.end <= wider.end

  claim window.span == wider and @has_cover(wider, window.cover)

  if window.span.start == window.span.end {
    window.span = Span { start: wider.start, end: wider.start }
  }

  for at in reverse wider.start..window.span.start {
    invariant @has_cover(Span { start: at, end: window.span.end }, window.cover)

    window.cover = joined(window.cover, token_covers[at])
  }

  for at in window.span.end..wider.end {
    invariant @has_cover(Span { start: wider.start, end: at }, window.cover)

    window.cover = joined(window.cover, token_covers[at])
  }

  window.span = wider
}

spec fn Alignment.has_token_covers(self, covers: [Span?]) -> Bool {
  covers.size == @source_size
    and every at, found in covers { @has_cover(Span { start: at, end: at + 1 }, found) }
}
