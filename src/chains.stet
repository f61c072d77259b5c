// Decides which revisions are kept whole.
//
// Each list here has a flag for each revision, in the catalog's order. One that isn't whole is a
// difference from the next, so retrieving it takes the chain of differences up to the next whole
// one.

// The most difference files that a retrieval may need.
pub type Limit = Size

// Returns which revisions should be whole. It leaves whole copies where they are while they're
// needed, since moving one means rewriting files.
pub fn plan(is_whole_now: [Bool], limit: Limit) -> List<Bool> {
  claim result.size == is_whole_now.size
  claim every at in 0..result.size { is_in_reach(result, at, limit) }

  var is_whole = List<Bool>(), chain: Size = 0
  for at, was_whole in is_whole_now {
    invariant is_whole.size == at and chain <= min(limit, at)
    invariant at < is_whole_now.size or chain == 0
    invariant every done in 0..at - chain { is_in_reach(is_whole, done, limit) }

    later = is_whole_now[at + 1..]
    joined_chain = chain + 1 + if was_whole { leading_differences(later) } else { 0 }
    is_needed = later.is_empty() or joined_chain > limit
    is_whole.push(is_needed)
    chain = if is_needed { 0 } else { chain + 1 }
  }

  is_whole
}

pub spec fn is_in_reach(is_whole: [Bool], at: Int, limit: Int) -> Bool {
  any whole in 0..is_whole.size { is_whole[whole] and at <= whole <= at + limit }
}

// The last revision doesn't count, since it's always made whole.
fn leading_differences(is_whole: [Bool]) -> Size {
  if is_whole.is_empty() { 0 } else { is_whole.find(true) else (is_whole.size - 1) }
}
