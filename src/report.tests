import ./samples { HundredthsTo150 }

test "the opening paragraph only tells left from right by a word" (
  step: HundredthsTo150,
  steps: u8,
) {
  rightward = Setup { shape: :bell, cells: 64, time_step: F64(step) / 100.0, steps }
  leftward = Setup { ..rightward, time_step: -rightward.time_step }
  expect describe(leftward).words().list()
    == describe(rightward).replace("right", "left").words().list()
}
