// Finds the best sampling delay in the results of a sweep. The delays span one clock period, so
// they form a circle, on which delay 0 follows the last one.

// A run of delays that passed. It may go past the last delay and on from 0.
pub data Window { start: Size, width: Size, middle: Size }

// Whether `width` delays in a row pass, going around the circle from `start`.
pub spec fn all_pass(passes: [Bool], start: Int, width: Int) -> Bool {
  0 <= start < passes.size
    and 0 <= width <= passes.size
    and every at in start..start + width { passes_at(passes, at) }
}

// Positions from `passes.size` on are the second time around the circle.
spec fn passes_at(passes: [Bool], at: Int) -> Bool {
  passes.get(at) == true or passes.get(at - passes.size) == true
}

// Returns the widest run of passing delays, or none if no delay passed.
pub fn widest(passes: [Bool]) -> Window? {
  claim (result is none) == (not passes.has(true))
  claim if result is some(found) { all_pass(passes, found.start, found.width) }

  // No run is wider, and none that's as wide starts earlier.
  claim if result is some(found) {
    every start in 0..passes.size {
      every width in 1..=passes.size {
        if all_pass(passes, start, width) {
          width < found.width or (width == found.width and start >= found.start)
        }
      }
    }
  }

  claim if result is some(found) {
    found.middle == (found.start + (found.width - 1) / 2) % passes.size
  }

  // Whatever "middle" means, the driver mustn't sample at a delay that failed.
  claim if result is some(found) { passes.get(found.middle) == true }

  count = passes.size
  var best_start = 0, best_width = 0, run_start = 0

  // Going around twice shows a run that wraps in one piece.
  for at in 0..2 * count {
    invariant 0 <= run_start <= at and (run_start == 0 or not passes_at(passes, run_start - 1))
    invariant if best_width == 0 { not passes[..min(at, count)].has(true) and run_start == at }
    invariant best_start <= run_start
    invariant every start in 0..count {
      every width in 1..=count {
        if start + width <= at and all_pass(passes, start, width) {
          width < best_width or (width == best_width and start >= best_start)
        }
      }
    }

    if not passes[around(at, count)] {
      run_start = at + 1
    } else if best_width < at + 1 - run_start <= count and run_start < count {
      best_start = run_start
      best_width = at + 1 - run_start
    }
  }

  if best_width == 0 { return none }
  middle = around(best_start + (best_width - 1) / 2, count)
  Window { start: best_start, width: best_width, middle }
}

// Whether this delay failed, and the one on each side of it passed.
pub spec fn is_gap(passes: [Bool], delay: Int) -> Bool {
  passes.get(delay) == false
    and passes.get(if delay == 0 { passes.size - 1 } else { delay - 1 }) == true
    and passes.get(if delay == passes.size - 1 { 0 } else { delay + 1 }) == true
}

pub fn needs_second_try(passes: [Bool], delay: Size) -> Bool {
  proved require delay < passes.size

  claim result == is_gap(passes, delay)

  count = passes.size
  not passes[delay]
    and passes[around(delay + count - 1, count)]
    and passes[around(delay + 1, count)]
}

// If just one delay of a window is spoiled, and it's neither the first nor the last, it's a gap.
pub proof fn a_blip_inside_a_window_is_a_gap(clean: [Bool], found: Window, step: Int) {
  require widest(clean) == found and 0 < step < found.width - 1

  spec delay = (found.start + step) % clean.size
  claim is_gap(clean[..delay] + [false] + clean[delay + 1..], delay)
}

fn around(at: Int, count: Size) -> Int {
  if at < count { at } else { at - count }
}
