import ./samples { Sketch, aligned }

fn grown(forward: Str, backward: Str) -> Text {
  "{Alignment.grow(aligned(5, 5, forward), aligned(5, 5, backward))}"
}

test grown {
  "", ""                               => ""
  // Agreed links are kept, even where they share their tokens.
  "0-0 0-1 1-0 1-1", "0-0 0-1 1-0 1-1" => "0-0 0-1 1-0 1-1"
  // Growth goes on from a link that was itself grown, in any direction.
  "0-0 0-1 0-2", "0-0"                 => "0-0 0-1 0-2"
  "2-2", "0-2 1-2 2-2"                 => "0-2 1-2 2-2"
  // A diagonal neighbor counts.
  "0-0 1-4", "0-0 1-1 1-4"             => "0-0 1-1 1-4"
  // A neighbor between two linked tokens adds nothing.
  "0-0 0-1 1-1", "0-0 1-1"             => "0-0 1-1"
  // A distant link needs both of its tokens to be unlinked.
  "0-0 3-3", "0-0"                     => "0-0 3-3"
  "0-0 0-3", "0-0"                     => "0-0"
  // Of two distant links that compete, the forward one wins.
  "0-4", "0-2"                         => "0-4"
  // Of two neighbors that compete, one that shares a token wins over a diagonal one.
  "1-1 1-2 2-4", "1-1 2-2 2-4"         => "1-1 1-2 2-4"
  "0-4 1-1 1-0", "0-0 0-4 1-1"         => "0-4 1-0 1-1"
  // Nothing grows from a link that was kept at the end.
  "3-3 3-4", ""                        => "3-3"
}

test "growing stays between the two directions, and stops only when it has to" (
  a: Sketch,
  b: Sketch,
  shared: Sketch,
) {
  forward = Sketch { links: a.links + shared.links.first_items(2) }.alignment()
  backward = Sketch { links: b.links + shared.links.first_items(2) }.alignment()
  kept = Alignment.grow(forward, backward).links
  chosen = forward.links + backward.links
  agreed = forward.links.filter(link => backward.links.has(link))
  expect agreed.all(link => kept.has(link)) and kept.all(link => chosen.has(link))

  for link in chosen {
    if kept.has(link) and not agreed.has(link) { expect linked_ends(agreed, link) < 2 }
    if not kept.has(link) { expect linked_ends(kept, link) > 0 }
    if not kept.has(link) and agreed.any(other => touches(other, link)) {
      expect linked_ends(kept, link) == 2
    }
  }
}

test "growing keeps what a plain version of the rule keeps" (a: Sketch, b: Sketch, shared: Sketch) {
  forward = Sketch { links: a.links + shared.links.first_items(3) }.alignment()
  backward = Sketch { links: b.links + shared.links.first_items(3) }.alignment()
  expect Alignment.grow(forward, backward).links == plain_grow(forward.links, backward.links)
}

// Visits the links in the order that they were kept. Of each one's neighbors, it tries those that
// share a token before the diagonal ones, and an earlier one of those before a later one.
fn plain_grow(forward: [Link], backward: [Link]) -> List<Link> {
  chosen = forward + backward
  var kept = forward.filter(link => backward.has(link)), at = 0
  while at < kept.size {
    from = copy kept[at]
    neighbors = chosen
      .filter(link => touches(link, from))
      .sorted_by(link => (link.source != from.source and link.target != from.target, link))
    for link in neighbors {
      if linked_ends(kept, link) < 2 { kept.push(link) }
    }

    at += 1
  }

  for link in chosen {
    if linked_ends(kept, link) == 0 { kept.push(link) }
  }

  kept.sorted()
}

fn linked_ends(links: [Link], link: Link) -> Int {
  Int(links.any(other => other.source == link.source))
    + Int(links.any(other => other.target == link.target))
}

fn touches(a: Link, b: Link) -> Bool {
  (a.source - b.source).abs() <= 1 and (a.target - b.target).abs() <= 1
}
