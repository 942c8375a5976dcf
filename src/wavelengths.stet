// The part of the report that says what a scheme does to each wavelength, and which ones grow.
import math
import unicode { Align }
import ./experiment { Setup }
import ./ring { Weights }
import ./schemes { Scheme }
import ./spectrum { Band, Growth }
import ./wording { number }

// Weights whose sum is this near to 1 add up to 1. Very large ones can be rounded by more.
const sum_rounding = 1e-9

// Returns the numbers of waves to show: those nearest to some short wavelengths, and the longest.
fn samples(cells: Size) -> List<Size> {
  var waves = List<Size>()
  for length in [2, 4, 8, 16, 32, cells] {
    if length <= cells {
      waves.push_unique(min((cells + length / 2) / length, cells / 2))
    }
  }

  waves
}

// Keeps two decimals, or as many as tell it from the next wavelength that fits the ring.
fn wavelength(cells: Size, waves: Size) -> Text {
  length = F64(cells) / F64(waves)
  gap_to_next = length / F64(waves + 1)
  number(length, (-gap_to_next.log10()).ceil().to_int_clamped(2, 15))
}

// Writes how many times a height is multiplied, without the digits of one that's gone or huge.
fn factor(gain: F64, places: Int) -> Text {
  require 1 <= places <= 15

  if gain >= 1e6 { return ">1e6" }
  "x{gain.to_fixed(if gain >= 100.0 { 0 } else { places })}"
}

fn speed_text(speed: F64?) -> Text {
  share = speed else return "-"
  if share.abs() >= 10.0 {
    return if share > 0.0 { ">999%" } else { "<-999%" }
  }

  "{number((100.0 * share).round_to(1))}%"
}

// Tabulates a few wavelengths, from the weights alone.
pub fn table(setup: Setup, weights: Weights, steps: Size) -> Text {
  var lengths: List<Text> = ["wavelength in cells"], each_step: List<Text> = ["height per step"]
  var overall: List<Text> = ["after {steps.with_noun("step")}"], speeds: List<Text> = ["speed"]
  var alignments: List<Align> = [:left]
  for waves in samples(setup.cells) {
    gain = spectrum.response(weights, setup.cells, waves).gain
    speed = spectrum.speed(weights, setup.cells, waves, setup.time_step)
    lengths.push(wavelength(setup.cells, waves))
    each_step.push(factor(gain, 4))
    overall.push(factor(gain.powi(steps), 2))
    speeds.push(speed_text(speed))
    alignments.push(:right)
  }

  unicode.format_table([lengths, each_step, overall, speeds], alignments)
}

// Says which wavelengths grow and how fast, and what would help.
pub fn stability(setup: Setup, scheme: Scheme, growth: Growth?) -> Text {
  var sentences = List<Text>()
  if growth is some(found) {
    sentences = ["UNSTABLE.", what_grows(setup.cells, found.bands), fastest(setup.cells, found)]
    if scheme.classic is some(classic) {
      sentences.push(advice(classic.stable_up_to, setup.time_step))
    }
  } else {
    sentences = ["stable. No wavelength on this ring grows."]
  }

  total = math.sum(scheme.weights)
  if not total.is_near(1.0, sum_rounding) and scheme.classic is none {
    sentences.push(
      "The weights add up to {number(total, 10)} and not 1, so even a flat level would change."
    )
  }

  sentences.join(" ")
}

fn what_grows(cells: Size, bands: [Band]) -> Text {
  var lengths = List<Text>()
  for band in reverse bands {
    if band.most == 0 { continue }
    (shortest, longest) = (wavelength(cells, band.most), wavelength(cells, max(band.fewest, 1)))
    lengths.push(if shortest == longest { shortest } else { "{shortest} to {longest}" })
  }

  if lengths.is_empty() { return "Only the average level grows." }
  level = if bands[0].fewest == 0 { ", and so does the average level" } else { "" }
  "Wavelengths of {lengths.join(" and ")} cells grow{level}."
}

fn fastest(cells: Size, growth: Growth) -> Text {
  which = if growth.fastest == 0 {
    "the average level"
  } else {
    "{wavelength(cells, growth.fastest)} cells"
  }

  pace = if growth.gain >= 2.0 {
    "is multiplied by {number(growth.gain, 2)} in each step"
  } else {
    "doubles every {wording.amount_of(1.0 / growth.gain.log2(), "step", 1)}"
  }

  "The fastest is {which}, which {pace}."
}

fn advice(stable_up_to: F64?, time_step: F64) -> Text {
  limit = stable_up_to else return "No time step makes this scheme stable."
  range = if time_step < 0.0 { "-{limit} or nearer to 0" } else { "{limit} or less" }
  "A time step of {range} would be stable."
}
