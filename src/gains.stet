// Adds up the bytes that the fields inside a text or a file have gained.
import ./layout { Run }
import ./heights
import ./lining { Lining }
import ./span { Span }

// A field that lies in `bytes`, or lines up with them, has gained `count` bytes.
data Gain { bytes: Span, count: Int }

// Each area's gains are in the order of their ends.
pub type Gains { by_area: Map<Size, List<Gain>> }
  claim every _, gains in @by_area { is_in_order(gains) }

// `grown` has the bytes of each field that grew, and how many more it takes now.
pub fn Gains.new(lining: Lining, grown: [(Run, Int)]) -> Gains {
  claim every each in grown { each.1 <= 0 or result.has_gain(each.0, each.1) }

  var by_area = Map<Size, List<Gain>>()
  for run, count in heights.spread(grown, _ => 0, run => lining.either_way(run)) {
    by_area.get_or_insert(run.area, []).push(Gain { bytes: run.bytes, count })
  }

  for _, edit gains in by_area { gains.sort_by_int(gain => gain.bytes.end) }
  Gains { by_area }
}

fn count_ending_by(gains: [Gain], end: Int) -> Size {
  gains.partition_point(gain => gain.bytes.end <= end)
}

// The most that any of these gains add up to without overlapping.
fn best_total(gains: [Gain]) -> Int {
  claim result >= 0 and every gain in gains { result >= gain.count }

  // `best[count]` is the answer for the first `count` gains.
  var best: List<Int> = [0]
  for at, gain in gains {
    invariant best.size == at + 1 and every total in best { total >= 0 }

    best.push(max(best[at], best[count_ending_by(gains[..at], gain.bytes.start)] + gain.count))
  }

  best[gains.size]
}

// How many more bytes the run needs for the fields that lie or line up wholly within it.
pub fn Gains.within(self, run: Run) -> Int {
  claim result >= 0
  claim every count: Int {
    if @has_gain(run, count) and not run.bytes.is_empty() { result >= count }
  }

  gains = @by_area.get(run.area) else return 0
  near = gains[count_ending_by(gains, run.bytes.start)..count_ending_by(gains, run.bytes.end)]
  best_total(near.filter(gain => run.bytes.has_all(gain.bytes)))
}

// Whether a field with just the run's bytes is known to have gained at least this many.
pub spec fn Gains.has_gain(self, run: Run, count: Int) -> Bool {
  @by_area.get(run.area) is some(gains)
    and any gain in gains { gain.bytes == run.bytes and gain.count >= count }
}

spec fn is_in_order(gains: [Gain]) -> Bool {
  every first in 0..gains.size {
    every second in first..gains.size { gains[first].bytes.end <= gains[second].bytes.end }
  }
}
