// Alignments for tests, written out or generated.

import ./alignment { Alignment, Link }

// Reads links that are written as in "0-0 1-2".
pub fn aligned(source_size: Size, target_size: Size, written: Str) -> Alignment {
  links = written.words().map(word => {
    [source, target] = word.split('-').filter_map(part => part.to_int()) else panic("not a link")
    Link { source, target }
  })

  Alignment.new(source_size, target_size, links)
}

// There are few positions, so that generated links often meet.
pub type Position = Int where 0 <= it < 6
pub data Sketch { links: List<(Position, Position)> }

// The sides differ in size, so that mixing them up is noticed.
pub fn Sketch.alignment(self) -> Alignment {
  Alignment.new(6, 7, @links.map(((source, target)) => Link { source, target }))
}
