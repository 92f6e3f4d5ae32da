// Describes how the trials' misses are spread. Each function takes them with the fewest first.
import ./survey { Trial }

const max_bins = 10

// The trials that had from `low` to `high` misses, including both.
pub data Bin { low: Int, high: Int, count: Int }

// Returns the first trial that's no better than at least `percent` percent of them.
pub fn percentile(trials: [Trial], percent: Int) -> Trial {
  require trials.size > 0, 1 <= percent <= 100

  trials[(trials.size * percent).ceil_div(100) - 1]
}

pub fn histogram(trials: [Trial]) -> List<Bin> {
  require trials.size > 0

  fewest = trials[0].misses
  most = trials[trials.size - 1].misses
  width = (most - fewest + 1).ceil_div(max_bins)
  var bins = List<Bin>()
  for low in fewest..=most by width {
    bins.push(Bin { low, high: min(low + width - 1, most), count: 0 })
  }

  for trial in trials { bins[(trial.misses - fewest) / width].count += 1 }
  bins
}
