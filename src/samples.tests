// Helpers that several modules' tests share.
import random
import ./season { Season, make_friends }

pub fn sample_season(seed: u32) -> Season {
  var rng = random.new(seed)
  friendships = make_friends(edit rng)
  Season(edit rng, friendships)
}
