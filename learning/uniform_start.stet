// The rows that training starts from. They list every two tokens that shared a pair, even those
// that matches keep apart, so nothing here knows about matches.

part of training

// Gives the same probability to every two tokens that occur together.
fn uniform_start(from: Side, to: Side) -> Direction {
  proved require from.bounds.size == to.bounds.size

  claim result.rows.size == from.vocabulary.size and result.is_sorted()
  claim every id, row in result.rows {
    every token: TokenId { row.tokens.has(token) == share_a_pair(from, id, to, token) }
  }

  // With no "to" tokens, nothing gets this.
  chance = probability.share(1, max(to.vocabulary.size, 1))
  var rows = List<Row>(), last_row = List.filled(to.vocabulary.size, -1)
  var counters = List.filled(to.vocabulary.size, PairCounter {})
  for row, pairs in from.sequences_by_token() {
    var tokens = List<TokenId>()
    for count, pair in pairs {
      invariant every token, last in last_row {
        last < row or (last == row and any one in tokens { one == token })
      }

      invariant every token in tokens { share_a_pair(from, row, to, token) }
      invariant every done in pairs[..count] {
        every token: TokenId {
          if to.has_id(done, token) { tokens.has(token) }
        }
      }

      for token in to.sequence(pair) {
        if replace(edit last_row[token], row) != row { tokens.push(token) }
        counters[token].add(pair)
      }
    }

    tokens.sort_by_int(token => Int(token))
    shared_pairs = tokens.map(token => replace(edit counters[token], PairCounter {}).count)
    rows.push(Row { chances: List.filled(tokens.size, chance), shared_pairs, tokens })
  }

  Direction { rows, unlinked: List.filled(to.vocabulary.size, chance) }
}

// Counts the pairs that a token is in. It's given their numbers in order, and a pair counts once,
// however often the token is repeated in it.
type PairCounter { count: u32 = 0, last_pair: Int = -1 }

fn PairCounter.add(edit self, pair: Int) {
  if replace(edit @last_pair, pair) != pair { @count += 1 }
}
