// The lemmas about ranks and verdicts.
part of diagnosis

proof fn beats_both(rival: Diagnosis, better: Diagnosis, worse: Diagnosis) {
  require better.ranked_error() is some(less)
    and worse.ranked_error() is some(more)
    and less <= more
  claim not rival.beats(better) or rival.beats(worse)
  claim not better.beats(better) and not worse.beats(worse)

  if better.ranked_error() is some(least) and worse.ranked_error() is some(most) {
    margins_keep_order(least, most)
  }
}

proof fn beats_only_worse(winner: Diagnosis, loser: Diagnosis) {
  claim if winner.beats(loser) {
    winner.ranked_error() is some(less) and loser.ranked_error() is some(more) and less < more
  }
}

proof fn margins_keep_order(less: F64, more: F64) {
  require 0.0 <= less <= more
  claim less * (1.0 - 1e-9) <= more * (1.0 - 1e-9)
  claim less * (1.0 - 1e-9) <= less and more * (1.0 - 1e-9) <= more
}

proof fn upwind_keeps_pace(scheme: Scheme, time_step: F64) {
  require takes_from_behind(scheme.weights, direction_of(time_step)), time_step.abs() == 1.0
  claim scheme.is_exact_shift(time_step) and spectrum.only_averages(scheme.weights)
}
