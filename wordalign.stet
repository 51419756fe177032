// Learns which tokens correspond from paired sequences alone, such as sentences and their
// translations, or item descriptions and their billing codes.

pub module

import ./links/alignment

pub type Link = alignment.Link
pub type Alignment = alignment.Alignment
pub type LinkOutOfRange = alignment.LinkOutOfRange
pub type Span = alignment.Span
pub type Placement = alignment.Placement
pub type SpanOutOfRange = alignment.SpanOutOfRange
pub type PhrasePair = alignment.PhrasePair
pub type PhraseOptions = alignment.PhraseOptions
