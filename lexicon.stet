// Which tokens correspond, and how strongly.

part of wordalign

pub type Score = F64 where 0.0 <= it <= 1.0

// Two tokens that were seen together.
pub data Entry {
  source: Text,
  target: Text,
  // The probability of the target given the source, and of the source given the target.
  forward: Probability,
  backward: Probability,
  // The geometric mean of the two, discounted if the tokens shared few pairs. So it's high only if
  // both directions agree, and one stray pair can't score above 0.5.
  score: Score,
}

// Returns none if the two tokens were never seen together.
pub fn Model.entry(self, source: Str, target: Str) -> Entry? {
  claim (result is not none) == @saw_together(source, target)
  claim if result is some(entry) { entry.source == source and entry.target == target }

  @entry_by_ids(try id_of(@sources, source), try id_of(@targets, target), 0.0)
}

// Returns every entry with at least the given score. The best come first, and ties are sorted by
// their source and then their target.
pub fn Model.lexicon(self, min_score: Score = 0.0) -> List<Entry> {
  claim every entry in result {
    @saw_together(entry.source, entry.target)
      and entry.score >= min_score
      and @entry(entry.source, entry.target) == entry
  }

  claim every a: Text {
    every b: Text {
      if @entry(a, b) is some(entry) and entry.score >= min_score { result.has(entry) }
    }
  }

  claim is_ranked(result)

  var entries = List<Entry>()
  for source in 0..@sources.size {
    invariant every entry in entries {
      @saw_together(entry.source, entry.target)
        and entry.score >= min_score
        and @entry(entry.source, entry.target) == entry
    }

    invariant every a: Text {
      every b: Text {
        if @sources.position(a) is some(id)
            and id < source
            and @entry(a, b) is some(entry)
            and entry.score >= min_score {
          entries.has(entry)
        }
      }
    }

    entries.append(@entries_of(u32(source), min_score))
  }

  ranked(entries)
}

// Returns the part of the lexicon that's about one source token. It's empty for an unknown one.
pub fn Model.translations(self, source: Str, min_score: Score = 0.0) -> List<Entry> {
  claim every entry in result {
    entry.source == source
      and @saw_together(source, entry.target)
      and entry.score >= min_score
      and @entry(source, entry.target) == entry
  }

  claim every target: Text {
    if @entry(source, target) is some(entry) and entry.score >= min_score { result.has(entry) }
  }

  claim is_ranked(result)

  id = id_of(@sources, source) else return []
  ranked(@entries_of(id, min_score))
}

fn Model.entries_of(self, source: TokenId, min_score: Score) -> List<Entry> {
  proved require source < @sources.size

  spec token = @sources.key_at(source)
  claim every entry in result {
    entry.source == token
      and @saw_together(token, entry.target)
      and entry.score >= min_score
      and @entry(token, entry.target) == entry
  }

  claim every target: Text {
    if @entry(token, target) is some(entry) and entry.score >= min_score { result.has(entry) }
  }

  @forward.rows[source].tokens.filter_map(target => @entry_by_ids(source, target, min_score))
}

// Most entries score too low to be wanted, so their tokens aren't copied until that's been tested.
fn Model.entry_by_ids(self, source: TokenId, target: TokenId, min_score: Score) -> Entry? {
  row = @forward.rows[source]
  at = try row.position(target)
  forward = row.chances[at]
  backward = @backward.chance(target, source) else panic("both directions saw the same pairs")
  score = score_of(forward, backward, row.shared_pairs[at])
  if score < min_score { return none }
  Entry {
    source: @sources.key_at(source),
    target: @targets.key_at(target),
    forward,
    backward,
    score,
  }
}

// Discounts an entry as if there had been one more pair, which spoke against it. Otherwise the top
// of a real lexicon is all words that met once. How often each token was seen is no guide, since
// its other appearances may say nothing about this entry.
fn score_of(forward: Probability, backward: Probability, shared_pairs: Size) -> Score {
  claim never panics

  (forward * backward).sqrt() * probability.share(shared_pairs, shared_pairs + 1)
}

fn ranked(take entries: List<Entry>) -> List<Entry> {
  claim is_permutation(result, old entries) and is_ranked(result)

  entries.sort_by(entry => (-entry.score, entry.source[..], entry.target[..]))
  entries
}

// The best come first, and ties are in the order of their tokens.
pub spec fn is_ranked(entries: [Entry]) -> Bool {
  every at in 1..entries.size { may_precede(entries[at - 1], entries[at]) }
}

spec fn may_precede(a: Entry, b: Entry) -> Bool {
  a.score > b.score or (a.score == b.score and (a.source, a.target) <= (b.source, b.target))
}
