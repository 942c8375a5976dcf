// Ranks the runs that can be trusted, by their errors.
part proofs/ranking

import ./diagnosis { Diagnosis }

// Adding up an error rounds it too, so two that differ by this share of the larger are equal.
const summing_rounding = 1e-9

// Returns how much error rounding alone can give a run, since each step adds a little.
pub fn rounding_error(steps: Size) -> F64 { 1e-15 * F64(steps) }

// Returns the error that a scheme is ranked by, or none if it may not be ranked. An unstable
// scheme can have a tiny error just before it blows up, and so can one that's a whole lap out.
pub fn score(entry: Diagnosis) -> F64? {
  claim identical(result, ranked_error(entry))

  :finished(found) = entry.outcome else return none
  if entry.growth is none and not found.placement.is_lost() { found.error } else { none }
}

// Returns a scheme's place among `rivals`, from 1. Errors that only differ by rounding share a
// place.
pub fn rank(entry: Diagnosis, rivals: [Diagnosis]) -> Int? {
  claim (result is not none)
    == (entry.outcome is :finished(found)
      and entry.growth is none
      and not found.placement.is_lost())
  claim if result is some(place) { place == 1 + rivals.count(rival => beats(rival, entry)) }

  own = try score(entry)
  1 + rivals.count(rival => {
    rounding = rounding_error(rival.run.steps_taken)
    score(rival) is some(other) and other + rounding < own * (1.0 - summing_rounding)
  })
}

// The rest of this file is the rules that the ranks have to keep.

pub spec fn ranked_error(entry: Diagnosis) -> F64? {
  if entry.outcome is :finished(found) and entry.growth is none and not found.placement.is_lost() {
    found.error
  } else {
    none
  }
}

// Rounding can account for a billionth of an error, and for 1e-15 more in each step.
pub spec fn beats(entry: Diagnosis, other: Diagnosis) -> Bool {
  ranked_error(entry) is some(own)
    and ranked_error(other) is some(theirs)
    and own + 1e-15 * F64(entry.run.steps_taken) < theirs * (1.0 - 1e-9)
}

spec fn has_least_error(entry: Diagnosis, all: [Diagnosis]) -> Bool {
  ranked_error(entry) is some(own) and every rival in all {
    if ranked_error(rival) is some(other) { own <= other } else { true }
  }
}

// No scheme is ranked above one with a smaller error, or level with one that's clearly better. The
// least error comes first.
pub proof fn ranks_follow_errors(all: [Diagnosis], better_at: Size, worse_at: Size) {
  require better_at < all.size, worse_at < all.size

  spec better = all[better_at]
  spec worse = all[worse_at]

  require ranked_error(better) is some(less) and ranked_error(worse) is some(more) and less <= more

  claim rank(better, all) is some(high)
    and rank(worse, all) is some(low)
    and 1 <= high <= low <= all.size
    and (high < low or not beats(better, worse))
  claim if has_least_error(better, all) { rank(better, all) == 1 }

  prove every rival in all { not beats(rival, better) or beats(rival, worse) } by {
    beats_both(rival, better, worse)
  }

  beats_both(better, better, worse)
  prove if has_least_error(better, all) {
    every rival in all { not beats(rival, better) }
  } by {
    prove every rival in all { not beats(rival, better) } by { beats_only_worse(rival, better) }
  }
}
