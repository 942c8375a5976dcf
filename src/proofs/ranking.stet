// The lemmas about ranks.
part of ranking

proof fn beats_both(rival: Diagnosis, better: Diagnosis, worse: Diagnosis) {
  require ranked_error(better) is some(less) and ranked_error(worse) is some(more) and less <= more
  claim not beats(rival, better) or beats(rival, worse)
  claim not beats(better, better) and not beats(worse, worse)

  if ranked_error(better) is some(least) and ranked_error(worse) is some(most) {
    margins_keep_order(least, most)
  }
}

proof fn beats_only_worse(winner: Diagnosis, loser: Diagnosis) {
  claim if beats(winner, loser) {
    ranked_error(winner) is some(less) and ranked_error(loser) is some(more) and less < more
  }
}

proof fn margins_keep_order(less: F64, more: F64) {
  require 0.0 <= less <= more
  claim less * (1.0 - 1e-9) <= more * (1.0 - 1e-9)
  claim less * (1.0 - 1e-9) <= less and more * (1.0 - 1e-9) <= more
}
