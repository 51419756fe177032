// A pair's final links, which are grown from the two directions' choices.

part of wordalign

// Links the tokens of a pair, which needn't be one that the model was trained on.
pub fn Model.align(self, pair: Pair) -> Alignment {
  spec chosen = @choices(pair)

  claim result.source_size == pair.source.size and result.target_size == pair.target.size
  claim every link in chosen.forward.links {
    if chosen.backward.links.has(link) { result.links.has(link) }
  }

  claim every link in result.links {
    chosen.forward.links.has(link) or chosen.backward.links.has(link)
  }

  claim @supports(pair, result)
  claim @skips_fillers(pair, @matches(pair), result)
  claim @grows_past_fillers(pair, @matches(pair), chosen, result)
  claim keeps(result, @matches(pair)) and keeps_whole(result, @matches(pair))

  // So all that's claimed of growing holds here, and the forward direction goes first.
  claim result
    == grow_past(chosen.forward, chosen.backward, @masked(pair, @matches(pair)).skipped())
  claim if @has_fillers(Fillers {}) { result == Alignment.grow(chosen.forward, chosen.backward) }

  @align_given(pair, @matches(pair))
}

fn Model.align_given(self, pair: Pair, matches: [Match]) -> Alignment {
  proved require are_matches_of(pair, matches) and @copies_no_filler(pair, matches)

  claim @grows_past_fillers(pair, matches, @choices_given(pair, matches), result)

  masked = @masked(pair, matches)
  choices = @choices_in(masked, matches)
  skipped = masked.skipped()
  grown = grow_past(choices.forward, choices.backward, skipped)
  proof @skipping_grows_past_fillers(pair, matches, choices, skipped, grown)
  proof matching.kept_matches_are_whole(grown, matches)
  grown
}

// Aligns each pair, on all of the cores.
pub fn Model.align_all(self, pairs: [Pair]) -> List<Alignment> {
  claim result.size == pairs.size
  claim every at, pair in pairs { result[at] == @align(pair) }
  claim every at, pair in pairs { @supports(pair, result[at]) }
  claim every at, pair in pairs { @skips_fillers(pair, @matches(pair), result[at]) }

  parallel.map(pairs, pair => @align(pair))
}
