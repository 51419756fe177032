// A model, and how it's trained.

part of wordalign

// What was learned from some pairs. It doesn't keep the pairs themselves.
pub type Model {
  sources: Vocabulary,
  targets: Vocabulary,
  // From source tokens to target tokens, and the reverse.
  forward: Direction,
  backward: Direction,
  options: Options,
  knowledge: Knowledge,
  fillers: FillerSets = FillerSets {},
}
  claim @forward.is_sorted() and @backward.is_sorted()
  claim every a: TokenId {
    every b: TokenId { @forward.lists(a, b) == @backward.lists(b, a) }
  }

// Either direction has a probability for the two tokens.
pub spec fn Model.saw_together(self, source: Str, target: Str) -> Bool {
  @sources.position(source) is some(source_id)
    and @targets.position(target) is some(target_id)
    and (@forward.lists(source_id, target_id) or @backward.lists(target_id, source_id))
}

// Trains the two directions separately, each on its own core if there are two. The model keeps the
// glossary, the choice of copies and the fillers, for later pairs. Fillers don't change what's
// learned.
pub fn train(
  pairs: [Pair],
  options: Options = Options {},
  glossary: Glossary = Glossary {},
  copies: Copies = :off,
  fillers: Fillers = Fillers {},
) -> Model {
  claim every a: Text {
    every b: Text {
      result.saw_together(a, b) == any pair in pairs { pair.source.has(a) and pair.target.has(b) }
    }
  }

  claim result.finds_matches() == (not glossary.is_empty() or copies is not :off)
  claim result.has_fillers(fillers)

  knowledge = Knowledge.new(glossary, copies)
  matches = parallel.map(pairs, pair => knowledge.matches(pair, [], FillerSets {}))
  train_given(pairs, matches, options, knowledge).with_fillers(fillers)
}

// There's a list of matches for each pair.
fn train_given(
  pairs: [Pair],
  matches: [List<Match>],
  options: Options,
  take knowledge: Knowledge,
) -> Model {
  claim every a: Text {
    every b: Text {
      result.saw_together(a, b) == any pair in pairs { pair.source.has(a) and pair.target.has(b) }
    }
  }

  claim identical(result.knowledge, old knowledge)

  var source = Side.new(), target = Side.new()
  for at, pair in pairs {
    invariant source.bounds.size == at and target.bounds.size == at
    invariant every done in 0..at {
      every token: Text {
        source.has_token(done, token) == pairs[done].source.has(token)
      }
    }

    invariant every done in 0..at {
      every token: Text {
        target.has_token(done, token) == pairs[done].target.has(token)
      }
    }

    source.add(pair.source)
    target.add(pair.target)
  }

  (forward, backward) = parallel.both_complete(
    () => training.train(source, target, matches, options),
    () => training.train(target, source, matches.map(matching.flipped), options),
  )

  Model {
    sources: source.vocabulary,
    targets: target.vocabulary,
    forward,
    backward,
    options,
    knowledge,
  }
}
