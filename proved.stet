// This file is only here for its proofs, and the package's users can't import it.
//
// A generic function is only proved for the rules that it's given. So this gives it one that looks
// its answers up in tables, and the proof has to hold for all tables. They needn't make sense: they
// can rank a summary below itself, or have no answer.

import ./isotonic { Direction, Fit, Rule }

pub data TableRule {
  summaries: Map<Item, Int>,
  combinations: Map<(Int, Int), Int>,
  below: Set<(Int, Int)>,
}

pub data Item { position: Int, id: Int }
pub data Missing {}

TableRule is Rule {
  fn position(self, item: Item) -> Int { item.position }
  fn summarize(self, item: Item) -> Int fails Missing { @summaries.get(item) else fail Missing {} }

  fn combine(self, take earlier: Int, take later: Int) -> Int fails Missing {
    @combinations.get((earlier, later)) else fail Missing {}
  }

  fn is_below(self, a: Int, b: Int) -> Bool { @below.has((a, b)) }
}

pub fn pool_by_tables(items: [Item], direction: Direction, rule: TableRule) -> Fit<Int> {
  claim if succeeds {
    isotonic.covers(result.blocks, 0, items.size)
      and isotonic.follows(result.blocks, direction, rule)
      and isotonic.keeps_positions_whole(items, result.blocks, rule)
  }

  isotonic.pool(items, direction, rule)
}
