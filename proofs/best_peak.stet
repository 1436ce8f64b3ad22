// Why the knockout finds the earliest of the best cuts.

part of peaks

// Unlike `every scale: Int`, `every unit: Unit` isn't limited to 64 bits.
spec data Unit { scale: Int }

spec fn gap<Error: Cost>(a: [Error], b: [Error], unit: Unit) -> Int {
  scaled_sum(a, unit.scale) - scaled_sum(b, unit.scale)
}

// The whole error of a climb's fit after some steps.
spec fn error_after<Error: Cost>(last_blocks: [LastBlock<Error>], steps: Int, unit: Unit) -> Int {
  require 0 <= steps <= last_blocks.size
  decreases steps

  if steps == 0 { return 0 }
  last = last_blocks[steps - 1]
  error_after(last_blocks, min(last.start, steps - 1), unit) + last.error.scaled(unit.scale)
}

spec fn error_at<Error: Cost>(
  rising: Int,
  rises: Climb<Error>,
  falls: Climb<Error>,
  unit: Unit,
) -> Int {
  require 0 <= rising <= rises.last_blocks.size, rises.last_blocks.size == falls.last_blocks.size

  error_after(rises.last_blocks, rising, unit)
    + error_after(falls.last_blocks, falls.last_blocks.size - rising, unit)
}

spec fn is_first_best<Error: Cost>(
  best: Int,
  least: Int,
  most: Int,
  rises: Climb<Error>,
  falls: Climb<Error>,
  unit: Unit,
) -> Bool {
  0 <= least <= best <= most <= rises.last_blocks.size
    and rises.last_blocks.size == falls.last_blocks.size
    and every other in least..=most {
      lead = error_at(other, rises, falls, unit) - error_at(best, rises, falls, unit)
      if other < best { lead > 0 } else { lead >= 0 }
    }
}
