import ./samples { Position, Sketch, aligned }

fn shown(pairs: [PhrasePair]) -> Text {
  pairs.map(p => "{p.source.start}..{p.source.end}={p.target.start}..{p.target.end}").join(" ")
}

test "words that change places form a phrase, but not with half of their neighbors" {
  // "the red house" and "la maison rouge"
  expect shown(aligned(3, 3, "0-0 1-2 2-1").phrases())
    == "0..1=0..1 0..3=0..3 1..2=2..3 1..3=1..3 2..3=1..2"
}

test "a phrase has an unlinked edge only if that's asked for" {
  alignment = aligned(2, 2, "1-0")
  expect shown(alignment.phrases()) == "1..2=0..1"
  expect shown(alignment.phrases(PhraseOptions { allows_unlinked_edges: true }))
    == "0..2=0..1 0..2=0..2 1..2=0..1 1..2=0..2"
}

test "a pair without links has no phrases" {
  options = PhraseOptions { allows_unlinked_edges: each(false, true) }
  expect aligned(each(0, 3), each(0, 3), "").phrases(options).is_empty()
}

// The example in Koehn's Statistical Machine Translation, "michael assumes that he will stay in the
// house" and "michael geht davon aus , dass er im haus bleibt", for which the book lists 24 pairs.
test "the textbook's example has 24 phrase pairs" {
  alignment = aligned(9, 10, "0-0 1-1 1-2 1-3 2-5 3-6 4-9 5-9 6-7 7-7 8-8")
  expect alignment.phrases(PhraseOptions { max_size: 1 << 56, allows_unlinked_edges: true }).size
    == 24
}

test "all the phrases of a long pair are found in good time" {
  size = 2000
  alignment = Alignment.new(size, size, List.filled_by(size, at => Link { source: at, target: at }))
  expect alignment.phrases(PhraseOptions { max_size: size }).size == size * (size + 1) / 2
}

type Shape = straight | reversed | spaced | all_to_one | one_to_all

fn shaped(shape: Shape, size: Size) -> Alignment {
  links = List.filled_by(size, at => match shape {
    :straight => Link { source: at, target: at }
    :reversed => Link { source: at, target: size - 1 - at }
    // One link in the middle of each ten tokens.
    :spaced => Link { source: at / 10 * 10 + 5, target: at / 10 * 10 + 5 }
    :all_to_one => Link { source: at, target: 0 }
    :one_to_all => Link { source: 0, target: at }
  })

  Alignment.new(size, size, links)
}

// These two rely on a test's limit on its steps, which is the same on any machine. Reading all of
// the links for each span or for each phrase would exceed it.
test "short phrases cost little for each token, however the links lie" {
  size = 200_000
  (shape, with_linked_edges, with_any_edges) = each(
    (Shape.straight, 2 * size - 1, 2 * size - 1),
    (Shape.reversed, 2 * size - 1, 2 * size - 1),
    (Shape.spaced, size / 10, 9 * size / 10),
    (Shape.all_to_one, 0, 0),
    (Shape.one_to_all, 0, 0),
  )

  alignment = shaped(shape, size)
  expect alignment.phrases(PhraseOptions { max_size: 2 }).size == with_linked_edges
  expect alignment.phrases(PhraseOptions { max_size: 2, allows_unlinked_edges: true }).size
    == with_any_edges
}

test "phrases of any size cost little for each span, however the links lie" {
  size = 3000
  (shape, count) = each(
    (Shape.reversed, size * (size + 1) / 2),
    (Shape.spaced, size / 10 * (size / 10 + 1) / 2),
    (Shape.all_to_one, 1),
    (Shape.one_to_all, 1),
  )

  expect shaped(shape, size).phrases(PhraseOptions { max_size: size }).size == count
}

test "the phrases are those that trying every two spans finds" (
  sketch: Sketch,
  count: Position,
  max_size: Position,
) {
  alignment = Sketch { links: sketch.links.first_items(count + 2) }.alignment()
  for allows_unlinked_edges in [false, true] {
    for limit in [Int(max_size), 7] {
      options = PhraseOptions { max_size: limit, allows_unlinked_edges }
      expect alignment.phrases(options) == plain_phrases(alignment, options)
    }
  }
}

fn plain_phrases(alignment: Alignment, options: PhraseOptions) -> List<PhrasePair> {
  var found = List<PhrasePair>()
  for source in spans_up_to(alignment.source_size, options.max_size) {
    leaving = alignment.links.filter(link => source.start <= link.source < source.end)
    for target in spans_up_to(alignment.target_size, options.max_size) {
      arriving = alignment.links.filter(link => target.start <= link.target < target.end)
      if leaving.is_empty() or leaving != arriving { continue }
      has_linked_edges = has_edges(leaving.map(link => link.source), source)
        and has_edges(leaving.map(link => link.target), target)
      if has_linked_edges or options.allows_unlinked_edges {
        found.push(PhrasePair { source, target })
      }
    }
  }

  found
}

fn has_edges(positions: [Int], span: Span) -> Bool {
  positions.has(span.start) and positions.has(span.end - 1)
}

fn spans_up_to(size: Int, max_size: Int) -> List<Span> {
  var spans = List<Span>()
  for start in 0..size {
    for end in start + 1..=size {
      if end - start <= max_size { spans.push(Span { start, end }) }
    }
  }

  spans
}
