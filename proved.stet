// This file is only here for its proofs, and the package's users can't import it.
//
// A generic function is only proved for the rules that it's given. So this gives it one that looks
// its answers up in tables, and the proof has to hold for all tables. They needn't make sense: they
// can rank a summary below itself, or have no answer.

import ./isotonic { Direction, Fit, Rule }
import ./peaks { Peak, PeakRule }

pub data TableRule {
  summaries: Map<Item, Int>,
  combinations: Map<(Int, Int), Int>,
  below: Set<(Int, Int)>,
  errors: Map<Int, Int>,
}

pub data Item { position: Int, id: Int }
pub data Missing {}

TableRule is Rule, PeakRule {
  fn position(self, item: Item) -> Int { item.position }
  fn summarize(self, item: Item) -> Int fails Missing { @summaries.get(item) else fail Missing {} }

  fn combine(self, take earlier: Int, take later: Int) -> Int fails Missing {
    @combinations.get((earlier, later)) else fail Missing {}
  }

  fn is_below(self, a: Int, b: Int) -> Bool { @below.has((a, b)) }
  fn error(self, summary: Int) -> Int { @errors.get(summary) else 0 }
}

pub fn pool_by_tables(items: [Item], direction: Direction, rule: TableRule) -> Fit<Int> {
  claim if succeeds {
    isotonic.covers(result.blocks, 0, items.size)
      and isotonic.follows(result.blocks, direction, rule)
      and isotonic.keeps_positions_whole(items, result.blocks, rule)
  }

  isotonic.pool(items, direction, rule)
}

pub fn peak_by_tables(items: [Item], rule: TableRule) -> Peak<Int> {
  claim if succeeds {
    isotonic.covers(result.fit.blocks, 0, items.size)
      and isotonic.keeps_positions_whole(items, result.fit.blocks, rule)
  }

  claim if succeeds and peaks.is_strict(result.fit.blocks, rule) {
    peaks.has_one_peak(result, rule)
  }

  peaks.pool(items, rule)
}
