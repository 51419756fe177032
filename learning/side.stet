// One side of the training pairs, with each token replaced by a number.

// A token's position in its side's vocabulary.
pub type TokenId = u32

// The distinct tokens, in the order that they first appeared, and how many times each did.
pub type Vocabulary = Map<Text, Int>

pub type Side {
  pub readonly vocabulary: Vocabulary = Map(),
  // All of the sequences, end to end.
  pub readonly ids: List<TokenId> = [],
  // Where each sequence starts and ends in ids.
  pub readonly bounds: List<(Size, Size)> = [],
}

pub fn Side.new() -> Side { Side {} }

pub fn Side.add(edit self, sequence: [Text]) {
  start = @ids.size
  for token in sequence {
    id = @vocabulary.position_or_insert(token, 0)
    @vocabulary.value_at(id) += 1
    @ids.push(u32(id))
  }

  @bounds.push((start, @ids.size))
}

// Returns none for a token that isn't in the vocabulary.
pub fn id_of(vocabulary: Vocabulary, token: Str) -> TokenId? { u32(try vocabulary.position(token)) }
