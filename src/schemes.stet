// The update schemes. The wave moves one cell in a unit of time, so a time step is also the number
// of cells that it moves in each step: the Courant number, c. A negative one sends it left.
import math
import ./ring { Weights }

// Weights whose sum is smaller than this have canceled, and what's left may be only rounding.
const canceled_sum = 1e-9

// A moment is right if it's within this share of its terms' sizes, since each term is rounded.
const moment_rounding = 1e-9

// `stable_up_to` is the largest size of time step at which no wavelength grows, if there's any.
pub table Classic | title: Str       | stable_up_to: F64? {
  upwind          | "upwind"         | 1.0
  lax_friedrichs  | "lax-friedrichs" | 1.0
  lax_wendroff    | "lax-wendroff"   | 1.0
  beam_warming    | "beam-warming"   | 2.0
  fromm           | "fromm"          | 1.0
  centered        | "centered"       | none
  downwind        | "downwind"       | none
}

// A scheme turns round with the wave, so that upwind always takes from the side that it comes from.
pub fn Classic.weights(self, c: F64) -> Weights {
  if c < 0.0 { @rightward_weights(-c).reversed() } else { @rightward_weights(c) }
}

fn Classic.rightward_weights(self, c: F64) -> Weights {
  match self {
    :upwind => [c, 1.0 - c, 0.0]
    :lax_friedrichs => [(1.0 + c) / 2.0, 0.0, (1.0 - c) / 2.0]
    :lax_wendroff => [c * (c + 1.0) / 2.0, 1.0 - c * c, c * (c - 1.0) / 2.0]
    :beam_warming => [c * (c - 1.0) / 2.0, c * (2.0 - c), (c - 1.0) * (c - 2.0) / 2.0, 0.0, 0.0]
    :fromm => {
      outer = c * (c - 1.0) / 4.0
      [outer, c * (5.0 - c) / 4.0, (1.0 - c) * (4.0 + c) / 4.0, outer, 0.0]
    }
    :centered => [c / 2.0, 1.0, -c / 2.0]
    :downwind => [0.0, 1.0 + c, -c]
  }
}

// The same weights, as a student would type them when c is above 0.
pub table formulas(classic: Classic) -> Str {
  :upwind         => "c, 1-c, 0"
  :lax_friedrichs => "(1+c)/2, 0, (1-c)/2"
  :lax_wendroff   => "c*(c+1)/2, 1-c^2, c*(c-1)/2"
  :beam_warming   => "c*(c-1)/2, c*(2-c), (c-1)*(c-2)/2, 0, 0"
  :fromm          => "c*(c-1)/4, c*(5-c)/4, (1-c)*(4+c)/4, c*(c-1)/4, 0"
  :centered       => "c/2, 1, -c/2"
  :downwind       => "0, 1+c, -c"
}

// The formulas when c is below 0, for the schemes that lean to one side. The others keep theirs.
pub table leftward_formulas(classic: Classic) -> Str? {
  :upwind       => "0, 1+c, -c"
  :beam_warming => "0, 0, (c+1)*(c+2)/2, -c*(2+c), c*(c+1)/2"
  :fromm        => "0, c*(c+1)/4, (1+c)*(4-c)/4, -c*(5+c)/4, c*(c+1)/4"
  :downwind     => "c, 1-c, 0"
  else          => none
}

// A scheme that's ready to run at one time step. `classic` is none if it's a student's own.
pub data Scheme { name: Text, weights: Weights, classic: Classic? = none }

pub fn Classic.scheme(self, time_step: F64) -> Scheme {
  Scheme { name: @title, weights: @weights(time_step), classic: self }
}

// Whether each step just copies every cell from as far upwind as the wave moves.
pub fn Scheme.is_exact_shift(self, time_step: F64) -> Bool {
  source = @weights.find_where(weight => weight != 0.0) else return false
  F64(ring.reach(@weights) - source) == time_step
    and @weights[source] == 1.0
    and @weights[source + 1..].all(weight => weight == 0.0)
}

// Returns how many cells to the right each step moves a long wave, or none if the weights cancel.
pub fn Scheme.drift(self, time_step: F64) -> F64? {
  // The classic formulas all give c, whatever rounding does to their weights.
  if @classic is not none { return time_step }

  total = math.sum(@weights)
  if total.abs() < canceled_sum { return none }
  @moment(1).sum / total
}

// Weights are only tested up to this order.
pub const max_order = 10

// Returns the lowest power of x that a step doesn't move exactly, apart from rounding. Returns
// none if it moves them all, up to `max_order`.
pub fn Scheme.first_wrong_power(self, time_step: F64) -> Int? {
  for power in 0..=max_order {
    Moment { sum, sizes } = @moment(power)
    if not sum.is_near(time_step.powi(power), moment_rounding * sizes) { return power }
  }

  none
}

// The sum of `weight * k^power`, where k is how many cells a weight stands left of the middle, and
// the sum of those terms' sizes.
pub data Moment { sum: F64, sizes: F64 }

pub fn Scheme.moment(self, power: Int) -> Moment {
  var sum = 0.0, sizes = 0.0
  for at, weight in @weights {
    term = weight * F64(ring.reach(@weights) - at).powi(power)
    sum += term
    sizes += term.abs()
  }

  Moment { sum, sizes }
}
