import ./samples { Sketch, aligned }

test "links are sorted, and a repeat is dropped" {
  expect "{aligned(3, 3, "2-0 0-2 0-1 2-0")}" == "0-1 0-2 2-0"
}

test "a link that points outside its pair is refused" {
  (source, target) = each((-1, 0), (0, -1), (2, 0), (0, 3))
  link = Link { source, target }
  expect Alignment.new(2, 3, [Link { source: 1, target: 2 }, link]) fails LinkOutOfRange { .. }
  expect "{LinkOutOfRange { link }}" == "the link {source}-{target} points outside its pair"
}

test "flipping exchanges the two sides" {
  expect aligned(2, 3, "0-2 1-0").flipped() == aligned(3, 2, "0-1 2-0")
}

test "flipping twice changes nothing" (sketch: Sketch) {
  expect sketch.alignment().flipped().flipped() == sketch.alignment()
}
