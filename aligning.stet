// A pair's final links, which are grown from the two directions' choices.

part of wordalign

// Links the tokens of a pair, which needn't be one that the model was trained on.
pub fn Model.align(self, pair: Pair) -> Alignment {
  claim @may_align(pair, @matches(pair), @choices(pair), result)

  @align_with_matches(pair, @matches(pair))
}

fn Model.align_with_matches(self, pair: Pair, matches: [Match]) -> Alignment {
  proved require are_matches_of(pair, matches) and @copies_no_filler(pair, matches)

  claim @may_align(pair, matches, @choices_with_matches(pair, matches), result)

  masked = @masked(pair, matches)
  choices = @choices_in(masked, matches)

  // The proof is found without this step, but much more slowly.
  prove choices == @choices_with_matches(pair, matches) and @may_choose(pair, matches, choices)

  skipped = masked.skipped()
  grown = grow_past(choices.forward, choices.backward, skipped)
  proof @skipping_grows_past_fillers(pair, matches, choices, skipped, grown)
  proof matching.exact_links_keep_matches_whole(grown, matches)
  grown
}

// Aligns each pair, on all of the cores.
pub fn Model.align_all(self, pairs: [Pair]) -> List<Alignment> {
  claim result.size == pairs.size
  claim every at, pair in pairs { result[at] == @align(pair) }
  claim every at, pair in pairs { @supports(pair, result[at]) }
  claim every at, pair in pairs { @skips_fillers(pair, @matches(pair), result[at]) }

  parallel.map(pairs, pair => @align(pair))
}

// What aligning promises, for a plain pair or an annotated one, given its matches and its choices.
pub spec fn Model.may_align(
  self,
  pair: Pair,
  matches: [Match],
  chosen: Choices,
  found: Alignment,
) -> Bool {
  skipped = @masked(pair, matches).skipped()
  @supports_with_matches(pair, matches, found)
    and @skips_fillers(pair, matches, found)
    and @grows_past_fillers(pair, matches, chosen, found)
    and links_matches_exactly(found, matches)
    and keeps_matches_whole(found, matches)
    and is_grown_from(found, chosen.forward, chosen.backward, skipped)
    // The forward direction goes first, and with no fillers, nothing is passed over.
    and found == grow_past(chosen.forward, chosen.backward, skipped)
    and if @has_fillers(Fillers {}) {
      if Alignment.grow(chosen.forward, chosen.backward) returns plain { found == plain }
    }
}
