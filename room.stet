// Says when a collection should give back its spare room. Lists, deques and maps keep all that they
// ever grew to, so one for each position or key would add up to far more than is needed at once.

// The most items that a collection has had since it last shrank.
pub type Room { most: Size }

const too_small_to_shrink = 4

pub fn Room.new() -> Room { Room { most: 0 } }

// Takes note of a removal, given the sizes before and after it, and returns whether to shrink now.
// That's when three quarters have gone, so the removals pay for the copying.
pub fn Room.should_shrink(edit self, before: Size, after: Size) -> Bool {
  @most = max(@most, before)
  if @most <= too_small_to_shrink or after > @most / 4 { return false }
  @most = after
  true
}
