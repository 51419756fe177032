// How a model is trained.

// It stops short of 1, where nothing could be linked.
pub type UnlinkedChance = F64 where 0.0 <= it < 1.0

// At 100, a link across a whole pair is already 10^43 times less likely than a straight one. Much
// more than that, and the weights would be too small for a float.
pub type PositionPreference = F64 where 0.0 <= it <= 100.0

pub data Options {
  // How many times the probabilities are re-estimated.
  rounds: Size = 5,
  // How likely a token is to have no counterpart, before anything is known about it.
  unlinked_chance: UnlinkedChance = 0.08,
  // How much links between similar positions are preferred. 0 ignores positions, and 4 suits
  // languages with a similar word order.
  position_preference: PositionPreference = 0.0,
}
