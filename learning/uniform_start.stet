// The rows that training starts from. They list every two tokens that shared a pair, even those
// that matches keep apart, so nothing here knows about matches.

part of training

// Gives the same probability to every two tokens that occur together.
fn uniform_start(from: Side, to: Side) -> Direction {
  proved require from.bounds.size == to.bounds.size

  claim result.rows.size == from.vocabulary.size and result.is_sorted()
  claim every id, row in result.rows {
    every token: TokenId { row.tokens.has(token) == share_a_pair(from, id, to, token) }
  }

  // With no "to" tokens, nothing gets this.
  chance = probability.share(1, max(to.vocabulary.size, 1))
  var rows = List<Row>(), last_row = List.filled(to.vocabulary.size, -1)
  var counters = List.filled(to.vocabulary.size, PairCounter {})
  for row, sequences in sequences_across(from, to) {
    var tokens = List<TokenId>()
    for pair, sequence in sequences {
      invariant every token, last in last_row {
        last < row or (last == row and any one in tokens { one == token })
      }

      invariant every token in tokens { share_a_pair(from, row, to, token) }
      invariant every done in sequences[..pair] {
        every token in done { tokens.has(token) }
      }

      for token in sequence {
        if replace(edit last_row[token], row) != row { tokens.push(token) }
        counters[token].add(pair)
      }
    }

    tokens.sort_by_int(token => Int(token))
    shared_pairs = tokens.map(token => replace(edit counters[token], PairCounter {}).count)
    rows.push(Row { chances: List.filled(tokens.size, chance), shared_pairs, tokens })
  }

  Direction { rows, unlinked: List.filled(to.vocabulary.size, chance) }
}

// Returns, for each "from" token, the "to" sequence of each pair that has it, once for each pair.
// With the pairs' numbers instead, reading them would take twice as many trips to memory.
fn sequences_across(from: Side, to: Side) -> List<List<[TokenId]>> {
  from to

  proved require from.bounds.size == to.bounds.size

  claim result.size == from.vocabulary.size
  claim every id, sequences in result {
    every token: TokenId {
      is_in_any(token, sequences) == share_a_pair(from, id, to, token)
    }
  }

  var across = List.filled(from.vocabulary.size, List<[TokenId]>())
  var last_pair = List.filled(from.vocabulary.size, -1)
  for pair in 0..from.bounds.size {
    invariant every id, sequences in across {
      every token: TokenId {
        is_in_any(token, sequences)
          == any done in 0..pair { from.has_id(done, id) and to.has_id(done, token) }
      }
    }

    spec before = across
    (ids, sequence) = (from.sequence(pair), to.sequence(pair))
    for at, id in ids {
      invariant every other, last in last_pair {
        last <= pair and (last == pair) == any done in ids[..at] { done == other }
      }

      invariant every other, sequences in across {
        sequences
          == if last_pair[other] == pair { before[other] + [sequence] } else { before[other] }
      }

      if replace(edit last_pair[id], pair) != pair { across[id].push(sequence) }
    }
  }

  across
}

spec fn is_in_any(token: TokenId, sequences: [[TokenId]]) -> Bool {
  any sequence in sequences { sequence.has(token) }
}

// Counts the pairs that a token is in. It's given one pair's number at a time, and a pair counts
// once, however often the token is repeated in it.
type PairCounter { count: u32 = 0, last_pair: Int = -1 }

fn PairCounter.add(edit self, pair: Int) {
  if replace(edit @last_pair, pair) != pair { @count += 1 }
}
