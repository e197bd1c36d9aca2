// Measures how much of a run was watched. A sweep is one look at every process, and a moment is
// covered if a sweep ended within `max_gap` after it.

pub type Coverage {
  pub readonly max_gap: Duration,
  pub readonly length: Duration = 0s,  // From the launch to the end of the latest sweep.
  pub readonly covered: Duration = 0s,
  pub readonly longest_gap: Duration = 0s,
  pub readonly sweeps: Int = 0,
}
  claim @max_gap >= 0s and 0s <= @covered <= @length
  claim @covered.micros() <= @sweeps * @max_gap.micros()

pub fn Coverage.new(max_gap: Duration) -> Coverage {
  require max_gap >= 0s

  Coverage { max_gap }
}

// `ended` counts from the launch.
pub fn Coverage.add_sweep(edit self, ended: Duration) {
  require ended >= @length

  gap = ended - @length
  @length = ended
  @covered += min(gap, @max_gap)
  @longest_gap = max(@longest_gap, gap)
  @sweeps += 1
}

// Rounds down, so that a run with any gap never shows as fully covered.
pub fn Coverage.per_mille(self) -> Int {
  claim 0 <= result <= 1000 and result * @length.micros() <= 1000 * @covered.micros()

  if @length == 0s { return 0 }
  Int(i128(@covered.micros()) * 1000 / i128(@length.micros()))
}

test "a stall counts only as far as the longest gap that's allowed" {
  var coverage = Coverage.new(100ms)
  expect coverage.per_mille() == 0
  for ended in [0s, 20ms, 20ms, 120ms] { coverage.add_sweep(ended) }
  expect coverage.per_mille() == 1000
  coverage.add_sweep(220_001us)
  expect coverage.per_mille() == 999
  coverage.add_sweep(1s)
  expect (coverage.per_mille(), coverage.longest_gap, coverage.sweeps) == (320, 779_999us, 6)
}
