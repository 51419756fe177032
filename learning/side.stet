// One side of the training pairs, with each token replaced by a number.

// A token's position in its side's vocabulary.
pub type TokenId = u32

// The distinct tokens, in the order that they first appeared.
pub type Vocabulary = Set<Text>

pub type Side {
  pub readonly vocabulary: Vocabulary = Set(),
  // All of the sequences, end to end.
  pub readonly ids: List<TokenId> = [],
  // Where each sequence starts and ends in ids.
  pub readonly bounds: List<(Size, Size)> = [],
}
  claim every id in @ids { id < @vocabulary.size }
  claim every (start, end) in @bounds { start <= end <= @ids.size }

pub fn Side.new() -> Side { Side {} }

// The sequence with the given number has a token with this id.
pub spec fn Side.has_id(self, number: Int, id: Int) -> Bool {
  0 <= number < @bounds.size and any at in @bounds[number].0..@bounds[number].1 { @ids[at] == id }
}

pub spec fn Side.has_token(self, number: Int, token: Str) -> Bool {
  @vocabulary.position(token) is some(id) and @has_id(number, id)
}

pub fn Side.add(edit self, sequence: [Text]) {
  claim @bounds.size == old @bounds.size + 1
  claim every token: Text { @has_token(old @bounds.size, token) == sequence.has(token) }
  claim every number in 0..old @bounds.size {
    every token: Text {
      @has_token(number, token) == (old self).has_token(number, token)
    }
  }

  start = @ids.size
  for token in sequence {
    id = @vocabulary.position(token) else @vocabulary.size
    if id == @vocabulary.size { @vocabulary.add(token) }
    @ids.push(u32(id))
  }

  @bounds.push((start, @ids.size))
}

pub fn Side.sequence(self, number: Int) -> [TokenId] {
  claim every id: TokenId { result.has(id) == @has_id(number, id) }

  (start, end) = @bounds[number]
  @ids[start..end]
}

// Returns none for a token that isn't in the vocabulary.
pub fn id_of(vocabulary: Vocabulary, token: Str) -> TokenId? { u32(try vocabulary.position(token)) }
