// Sets up the rings of --refine, or says why they couldn't be compared.
import ./choices { Refusal, Request, too_many_steps }
import ./experiment { Setup }

pub type Doublings = Int where 1 <= it <= 10

// Returns the first ring's setup, and then one for each doubling.
pub fn ring_setups(first: Request, doublings: Doublings) -> List<Setup> {
  claim if succeeds {
    result.size == doublings + 1
      and every ring in 0..doublings { is_doubling(result[ring], result[ring + 1]) }
  }

  if obstacle(first) is some(reason) { fail Refusal { message: "--refine {reason}" } }
  var setups: List<Setup> = [first.setup()]
  for ring in 0..doublings {
    finer = doubled(setups[ring]) catch refusal {
      fail Refusal { message: "--refine {doublings} is too many doublings: {refusal.message}" }
    }

    setups.push(finer)
  }

  setups
}

fn obstacle(first: Request) -> Text? {
  differs = "which would be a different shape on each ring"
  if first.shape is :spike { return "can't use a spike, {differs}" }
  if first.shape is :packet and first.cells < 32 {
    return "can't use a packet on under 32 cells, {differs}"
  }

  if first.steps == 0 {
    return "can't use --steps 0, which leaves no error to compare"
  }

  none
}

// A finer ring is set up as a plain run would be, so it's refused for the same reasons.
fn doubled(coarser: Setup) -> Setup {
  steps = Size.of(2 * coarser.steps) else fail Refusal { message: too_many_steps }
  Request {
    shape: coarser.shape,
    cells: 2 * coarser.cells,
    time_step: coarser.time_step,
    steps,
  }.setup()
}

spec fn is_doubling(coarser: Setup, finer: Setup) -> Bool {
  finer.cells == 2 * coarser.cells
    and finer.steps == 2 * coarser.steps
    and finer.shape == coarser.shape
    and identical(finer.time_step, coarser.time_step)
}
