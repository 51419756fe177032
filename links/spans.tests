import ./samples { aligned }

// "I do not know the red house" and "je ne connais pas la maison rouge là"
fn carried(start: Int, end: Int) -> Placement {
  aligned(7, 8, "0-0 2-1 2-3 3-2 4-4 5-6 6-5").carry(Span { start, end })
}

test carried {
  0, 1 => :placed(Span { start: 0, end: 1 })
  5, 7 => :placed(Span { start: 5, end: 7 })
  1, 4 => :placed(Span { start: 1, end: 4 })
  0, 7 => :placed(Span { start: 0, end: 7 })
  2, 3 => :entangled(Span { start: 1, end: 4 })
  4, 6 => :entangled(Span { start: 4, end: 7 })
  1, 2 => :unplaced
  3, 3 => :unplaced
  7, 7 => :unplaced
}

test "an unlinked token between two linked ones is carried with them" {
  expect aligned(1, 3, "0-0 0-2").carry(Span { start: 0, end: 1 })
    == :placed(Span { start: 0, end: 3 })
}

test "a span is carried back by the flipped alignment" {
  back = aligned(2, 3, "0-2 1-0").flipped()
  expect back.carry(Span { start: 2, end: 3 }) == :placed(Span { start: 0, end: 1 })
  expect back.carry(Span { start: 1, end: 2 }) == :unplaced
}

test "a span that isn't within the source is refused, and not called unplaced" {
  (start, end) = each((-1, 2), (3, 2), (6, 8), (8, 8))
  expect carried(start, end) fails SpanOutOfRange { size: 7, .. }
  expect "{SpanOutOfRange { span: Span { start, end }, size: 7 }}"
    == "{start}..{end} isn't a span of 7 tokens"
}
