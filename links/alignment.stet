// The links within one pair. Everything here works on positions, and never sees a token.

part growing, spans, windows, phrases

// Joins a source token to a target token, by their positions, which start at 0.
pub data Link { source: Int, target: Int }

Link is Ordered

// A token may have any number of links, or none. They're sorted by source, and then by target.
pub type Alignment {
  pub readonly source_size: Size,
  pub readonly target_size: Size,
  pub readonly links: List<Link>,
}
  claim every link in @links {
    0 <= link.source < @source_size and 0 <= link.target < @target_size
  }
  claim every i in 1..@links.size { @links[i - 1] < @links[i] }

pub data LinkOutOfRange { link: Link }

pub LinkOutOfRange is Shown {
  fn text(self) -> Text {
    "the link {@link.source}-{@link.target} points outside its pair"
  }
}

fn Link.fits(self, source_size: Size, target_size: Size) -> Bool {
  0 <= @source < source_size and 0 <= @target < target_size
}

fn Link.flipped(self) -> Link { Link { source: @target, target: @source } }

// Makes an alignment from links of your own, which may be in any order and may repeat.
pub fn Alignment.new(source_size: Size, target_size: Size, links: [Link]) -> Alignment
    fails LinkOutOfRange {
  claim succeeds == every link in links {
    0 <= link.source < source_size and 0 <= link.target < target_size
  }

  claim if succeeds {
    result.source_size == source_size and result.target_size == target_size
  }

  claim if succeeds {
    every link: Link { result.links.has(link) == links.has(link) }
  }

  for link in links {
    if not link.fits(source_size, target_size) { fail LinkOutOfRange { link } }
  }

  Alignment.of_fitting(source_size, target_size, links)
}

// The same as `new`, for links that the package has made itself.
fn Alignment.of_fitting(source_size: Size, target_size: Size, take links: List<Link>) -> Alignment {
  proved require every link in links { link.fits(source_size, target_size) }

  claim result.source_size == source_size and result.target_size == target_size
  claim every link: Link { result.links.has(link) == (old links).has(link) }

  links.sort()
  links.dedup()
  Alignment { source_size, target_size, links }
}

// Returns the same links, with the source and the target exchanged.
pub fn Alignment.flipped(self) -> Alignment {
  claim result.source_size == @target_size and result.target_size == @source_size
  claim every link in @links {
    result.links.has(Link { source: link.target, target: link.source })
  }

  claim every link in result.links {
    @links.has(Link { source: link.target, target: link.source })
  }

  Alignment.of_fitting(@target_size, @source_size, @links.map(link => link.flipped()))
}

pub Alignment is Equal

// Shows the links in the form that other aligners use, as in "0-0 1-2 2-1".
pub Alignment is Shown {
  fn text(self) -> Text { @links.map(link => "{link.source}-{link.target}").join(" ") }
}
