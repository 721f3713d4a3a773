// Divides a trunk into the logs that bring the most after hauling.
import ./logs { Log, is_graded_by_narrow_end, is_priced_by_volume, is_sound, log_between }
import ./market { Market, longest_log }
import ./trunk { Height, Trunk }

// The logs from the ground up, and what they bring in all after hauling.
pub data Cutting { logs: List<Log> = [], net: Int = 0 }

pub fn cut(trunk: Trunk, market: Market) -> Cutting {
  claim never panics
  claim terminates
  claim is_best_below(trunk.height, result, trunk, market)
  claim is_sawn_fairly(result.logs, trunk, market)

  // The family never pays to be rid of a log.
  claim every log in result.logs { log.price > log.hauling }

  var best: List<Cutting> = [Cutting {}]
  for top in 1..trunk.height + 1 {
    // Each height has the best cutting of the wood below it, with no log that loses money.
    invariant every height in 0..top { is_best_below(height, best[height], trunk, market) }
    invariant every height in 0..top { pays_within_reason(best[height], height) }

    best.push(best_below(top, best, trunk, market))
  }

  best[trunk.height]
}

// The best cutting below `top` either has a log that ends there, or is the best of those that end
// lower. `best` has the answer for each lower height.
fn best_below(top: Height, best: [Cutting], trunk: Trunk, market: Market) -> Cutting {
  proved require best.size == top > 0
  proved require every height in 0..top { is_best_below(height, best[height], trunk, market) }
  proved require every height in 0..top { pays_within_reason(best[height], height) }
  claim is_best_below(top, result, trunk, market) and pays_within_reason(result, top)

  var found = best[top - 1]
  for from in max(top - longest_log - market.spare, 0)..top {
    invariant can_be_sawn_below(top, found.logs, trunk, market) and found.net == net_of(found.logs)
    invariant found.net >= best[top - 1].net and pays_within_reason(found, top)
    invariant every tried in 0..from {
      if log_between(trunk, market, tried, top) is some(log) {
        best[tried].net + log.price - log.hauling <= found.net
      }
    }

    log = log_between(trunk, market, from, top) else continue
    net = best[from].net + log.net()
    if net > found.net { found = Cutting { logs: best[from].logs + [log], net } }
  }

  // If another cutting ends at `top`, its last log was tried, and the rest bring no more than the
  // best below that log.
  prove every other: List<Log> {
    if can_be_sawn_below(top, other, trunk, market) { net_of(other) <= found.net }
  } by {
    if other.last() is some(last) and last.to == top {
      prove can_be_sawn_below(last.from, other[..other.size - 1], trunk, market)
      prove net_of(other[..other.size - 1]) <= best[last.from].net
    }
  }

  found
}

// Each log is sound, rightly graded and rightly priced, and no piece of wood is sold twice.
pub spec fn is_sawn_fairly(logs: [Log], trunk: Trunk, market: Market) -> Bool {
  (every log in logs {
    2 <= log.from < log.to <= trunk.height
      and is_sound(trunk, market, log.from, log.to)
      and is_graded_by_narrow_end(log, trunk, market)
      and is_priced_by_volume(log, trunk, market)
  })
    and every upper in 0..logs.size {
      every lower in 0..upper { logs[lower].to <= logs[upper].from }
    }
}

// The cutting can be sawn from the wood below `top`, and no other that can brings more.
pub spec fn is_best_below(top: Int, cutting: Cutting, trunk: Trunk, market: Market) -> Bool {
  can_be_sawn_below(top, cutting.logs, trunk, market)
    and cutting.net == net_of(cutting.logs)
    and every other: List<Log> {
      if can_be_sawn_below(top, other, trunk, market) { net_of(other) <= cutting.net }
    }
}

// Each log is one that a buyer would take from this trunk, and starts above the one before it.
spec fn can_be_sawn_below(top: Int, logs: [Log], trunk: Trunk, market: Market) -> Bool {
  (every log in logs {
    log.from < log.to <= top and log_between(trunk, market, log.from, log.to) == log
  })
    and every upper in 0..logs.size {
      every lower in 0..upper { logs[lower].to <= logs[upper].from }
    }
}

spec fn net_of(logs: [Log]) -> Int { logs.sum(log => log.price - log.hauling) }

// Each log pays for its hauling, and none so much that adding them up could overflow. Nor are there
// too many to list.
spec fn pays_within_reason(cutting: Cutting, top: Int) -> Bool {
  0 <= cutting.net <= top * 1_000_000_000_000
    and cutting.logs.size <= top
    and every log in cutting.logs { log.price > log.hauling }
}
