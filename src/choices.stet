// Turns what a student asks for into a setup and schemes that are ready to run, or refuses it.
import scan
import ./experiment { Setup, TimeStep }
import ./formula
import ./schemes { Classic, Scheme }
import ./shapes { Cells, Shape }

pub data Refusal { message: Text }

pub const too_many_steps = "that would take too many steps to count"

// A run as it's asked for, which may be too large or too long. Without `steps`, it goes round
// `laps` times, or else once.
pub data Request { shape: Shape, cells: Int, time_step: TimeStep, steps: Size?, laps: F64? = none }

pub fn Request.setup(self) -> Setup {
  cells = Cells.of(@cells) else fail Refusal { message: "no computer has room for so many cells" }
  counted = @steps else experiment.steps_for_laps(@laps else 1.0, cells, @time_step)
  steps = counted else fail Refusal { message: too_many_steps }
  if not experiment.is_within_reach(@time_step, steps) {
    fail Refusal { message: "the wave would travel too far to say which cell it's in" }
  }

  Setup { shape: @shape, cells, time_step: @time_step, steps }
}

// One that smears, one that smears more, one that lags, one that leads and one that blows up.
const defaults: List<Classic> = [:upwind, :lax_friedrichs, :lax_wendroff, :beam_warming, :centered]

pub fn read_all(words: [Text], setup: Setup) -> List<Scheme> {
  // No weight has overflowed, whether it's a student's or a classic one.
  claim if succeeds {
    every scheme in result { scheme.weights.all(weight => weight.is_finite()) }
  }

  if words.is_empty() {
    return defaults.map(classic => classic.scheme(setup.time_step))
  }

  var chosen = List<Scheme>()
  for word in words {
    scheme = read(word, setup)
    if chosen.any(earlier => earlier.name == scheme.name) {
      fail Refusal { message: "two schemes are called {scheme.name}" }
    }

    chosen.push(scheme)
  }

  chosen
}

fn find_classic(name: Str) -> Classic? { Classic.all.first_where(known => known.title == name) }

fn read(word: Str, setup: Setup) -> Scheme {
  (before, weights) = word.cut('=')
  name = before.trim()
  if weights is some(text) { return read_own(name, text, setup) }
  classic = find_classic(name) else fail Refusal {
    message: "there's no scheme called \"{name}\". See --list, or write your own as in mine=c,1-c,0",
  }

  classic.scheme(setup.time_step)
}

fn read_own(name: Str, text: Str, setup: Setup) -> Scheme {
  if name.is_empty() or name.char_list().any(letter => letter.is_unsafe_to_print()) {
    fail Refusal { message: "your scheme needs a printable name before its =, as in mine=c,1-c,0" }
  }

  if find_classic(name) is not none { fail refusal(name, "a classic scheme has that name") }
  weights = formula.evaluate_list(text, setup.time_step) catch e {
    match e {
      scan.ParseError(mistake) =>
        fail refusal(name, "{mistake.message}, {place(text, mistake.offset)}")
      TooDeep(_) => fail refusal(name, "a formula is nested too deeply")
    }
  }

  if weights.find_where(weight => not weight.is_finite()) is some(at) {
    fail refusal(name, "weight {at + 1} isn't a finite number when c is {setup.time_step}")
  }

  if weights.size % 2 == 0 {
    fail refusal(name, "give an odd number of weights, with the cell's own in the middle")
  }

  if weights.size > setup.cells {
    fail refusal(name, "it has {weights.size} weights, but the ring has only {setup.cells} cells")
  }

  Scheme { name, weights }
}

fn refusal(name: Str, problem: Str) -> Refusal { Refusal { message: "{name}: {problem}" } }

fn place(text: Str, offset: Size) -> Text {
  if offset == text.size { "at the end" } else { "at \"{text[offset..]}\"" }
}
