// Counts how often each length of time occurred, so that a long run needn't keep every one.

pub type Histogram { counts: Map<Int, Int> = Map() }

pub data Summary { count: Int, median: Int, p99: Int, longest: Int, total: Int }

pub fn Histogram.new() -> Histogram { Histogram {} }

pub fn Histogram.add(edit self, ticks: Int) { @counts.increment(ticks) }

// Returns none if nothing was added.
pub fn Histogram.summary(self) -> Summary? {
  Summary {
    count: @counts.values().sum(),
    median: try @percentile(50),
    p99: try @percentile(99),
    longest: try @percentile(100),
    total: @counts.map((ticks, count) => ticks * count).sum(),
  }
}

// Returns the shortest time that at least `percent` of the times don't exceed.
fn Histogram.percentile(self, percent: Int) -> Int? {
  var rank = (@counts.values().sum() * percent).ceil_div(100)
  for ticks in @counts.keys().sorted() {
    rank -= @counts[ticks]
    if rank <= 0 { return ticks }
  }

  none
}

test "it agrees with a sorted list" (times: List<u8>) {
  var histogram = Histogram()
  for ticks in times { histogram.add(ticks) }

  sorted = times.map(ticks => Int(ticks)).sorted()
  expected = sorted.last().map(longest => Summary {
    count: sorted.size,
    median: sorted[(sorted.size - 1) / 2],
    p99: sorted[sorted.size - 1 - sorted.size / 100],
    longest,
    total: sorted.sum(),
  })

  expect histogram.summary() == expected
}
