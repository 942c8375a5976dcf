// The proof that each sweep of a leap goes on from the `done` steps before it.
part of strands

proof fn settling_sweep(
  rows: [Row],
  input: Input,
  ring: [F64],
  taps: [F64],
  steps: Int,
  done: Int,
) {
  require can_leap(ring, taps, steps), 0 <= done < steps, has_room(input.rows, input.overlap, ring)
  require input.pattern.fits(taps), are_spread(input.taps, taps)
  require holds(input.rows, after_slides(ring, taps, done)), is_swept(rows, input, :settle, 1)
  claim holds(rows, after_slides(ring, taps, done + 1))

  sliding.rest_stays_bounded(ring, taps, steps, done, 1)
  sweep_slides(rows, input, :settle, 1, after_slides(ring, taps, done), taps)
}

// A sweep needn't settle its sums if the floor stays above what's negligible.
proof fn quick_sweep(
  rows: [Row],
  input: Input,
  chore: Chore,
  depth: Int,
  floor: F64,
  ring: [F64],
  stencil: Stencil,
  steps: Int,
  done: Int,
) {
  spec taps = stencil.taps
  spec lower = faded(floor, stencil.least_tap, depth)

  require can_leap(ring, taps, steps), 0 <= done, depth > 0, done + depth <= steps
  require has_room(input.rows, input.overlap, ring), (taps.size - 1) * depth <= margin
  require input.pattern.fits(taps), are_spread(input.taps, taps), chore is not :settle
  require holds(input.rows, after_slides(ring, taps, done)), is_swept(rows, input, chore, depth)
  require has_floor(after_slides(ring, taps, done), floor), not (lower < negligible)

  claim holds(rows, after_slides(ring, taps, done + depth))
  claim has_floor(after_slides(ring, taps, done + depth), lower)

  fade.floor_holds(after_slides(ring, taps, done), taps, stencil.least_tap, floor, depth)
  sweep_slides(rows, input, chore, depth, after_slides(ring, taps, done), taps)
  sliding.slides_add_up(ring, taps, done, depth)
}

// Every cell of the ring is somewhere in the rows, so a floor for those is one for the ring.
proof fn floor_of_rows(
  rows: [Row],
  overlap: Int,
  floor: F64,
  ring: [F64],
  taps: [F64],
  steps: Int,
  done: Int,
) {
  spec values = after_slides(ring, taps, done)
  spec length = rows.size - margin

  require can_leap(ring, taps, steps), 0 <= done <= steps, has_room(rows, overlap, ring)
  require holds(rows, values), is_floor(floor, rows[..length])

  claim has_floor(values, floor)

  prove every cell in 0..values.size { values[cell].abs() >= floor } by {
    held(rows, values, cell % length, cell / length)
  }
}
