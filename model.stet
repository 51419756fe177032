// A model, and how it's trained.

part of wordalign

// What was learned from some pairs. It doesn't keep the pairs themselves.
pub type Model {
  sources: Vocabulary,
  targets: Vocabulary,
  // From source tokens to target tokens, and the reverse.
  forward: Direction,
  backward: Direction,
  options: Options,
  knowledge: Knowledge,
  fillers: FillerSets,
}
  claim @forward.is_sorted() and @backward.is_sorted()
  claim every a: TokenId {
    every b: TokenId { @forward.lists(a, b) == @backward.lists(b, a) }
  }

// Trains the two directions separately, each on its own core if there are two. The model keeps the
// glossary, the choice of copies and the fillers, for later pairs. Fillers don't change what's
// learned.
pub fn train(
  pairs: [Pair],
  options: Options = Options {},
  glossary: Glossary = Glossary {},
  copies: Copies = :off,
  fillers: Fillers = Fillers {},
) -> Model {
  claim result.is_trained_on(pairs, glossary, copies, fillers)

  train_with_hand_matches(pairs, pairs.map(_ => List<Match>()), options, glossary, copies, fillers)
}

fn train_with_hand_matches(
  pairs: [Pair],
  hand: [List<Match>],
  options: Options,
  glossary: Glossary,
  copies: Copies,
  fillers: Fillers,
) -> Model {
  proved require hand.size == pairs.size
  proved require every at, pair in pairs { are_matches_of(pair, hand[at]) }

  claim result.is_trained_on(pairs, glossary, copies, fillers)
  claim identical(result.knowledge, Knowledge.new(glossary, copies))

  // Matches are found as if there were no fillers, so that those don't change what's learned.
  knowledge = Knowledge.new(glossary, copies)
  matches =
    parallel.filled_by(pairs.size, at => knowledge.matches(pairs[at], hand[at], FillerSets {}))
  (source, target) = sides_of(pairs)
  (forward, backward) = parallel.both_complete(
    () => training.train(source, target, matches, options),
    () => training.train(target, source, matches.map(matching.flipped), options),
  )

  Model {
    sources: source.vocabulary,
    targets: target.vocabulary,
    forward,
    backward,
    options,
    knowledge,
    fillers: FillerSets.new(fillers),
  }
}

// Returns the pairs' sources and their targets.
fn sides_of(pairs: [Pair]) -> (Side, Side) {
  claim are_sides_of(pairs, result.0, result.1)

  var source = Side.new(), target = Side.new()
  for pair in pairs {
    source.add(pair.source)
    target.add(pair.target)
  }

  (source, target)
}

// The claims are written in terms of these definitions.

// What both ways of training promise. The model has seen together just the tokens that share a
// pair, finds matches only if it was told how, and has the fillers that it was given.
pub spec fn Model.is_trained_on(
  self,
  pairs: [Pair],
  glossary: Glossary,
  copies: Copies,
  fillers: Fillers,
) -> Bool {
  (every a: Text {
    every b: Text {
      @saw_together(a, b) == any pair in pairs { pair.source.has(a) and pair.target.has(b) }
    }
  })
    and @finds_matches() == (not glossary.is_empty() or copies is not :off)
    and @has_fillers(fillers)
}

// Either direction has a probability for the two tokens.
pub spec fn Model.saw_together(self, source: Str, target: Str) -> Bool {
  @sources.position(source) is some(source_id)
    and @targets.position(target) is some(target_id)
    and (@forward.lists(source_id, target_id) or @backward.lists(target_id, source_id))
}

spec fn are_sides_of(pairs: [Pair], source: Side, target: Side) -> Bool {
  source.bounds.size == pairs.size
    and target.bounds.size == pairs.size
    and (every at, pair in pairs {
      every token: Text { source.has_token(at, token) == pair.source.has(token) }
    })
    and every at, pair in pairs {
      every token: Text { target.has_token(at, token) == pair.target.has(token) }
    }
}
