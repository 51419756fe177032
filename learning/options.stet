// How a model is trained.

// It stops short of 1, where nothing could be linked.
pub type UnlinkedChance = F64 where 0.0 <= it < 1.0

pub data Options {
  // How many times the probabilities are re-estimated.
  rounds: Size = 5,
  // How likely a token is to have no counterpart, before anything is known about it.
  unlinked_chance: UnlinkedChance = 0.08,
}
