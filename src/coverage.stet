// Measures how much of a run was watched. A sweep is one look at every process, and a moment is
// covered if a sweep ended within `max_gap` after it.

pub type Coverage {
  pub readonly max_gap: Duration,
  pub readonly length: Duration = 0s,  // From the launch to the end of the latest sweep.
  pub readonly covered: Duration = 0s,
  pub readonly longest_gap: Duration = 0s,
  pub readonly sweeps: Int = 0,
  pub readonly ends: ProofOnly<List<Duration>> = proof_only([]),  // When each sweep ended.
}
  claim @max_gap >= 0s and 0s <= @covered <= @length
  claim @covered.micros() <= @sweeps * @max_gap.micros()
  claim @sweeps == @ends.size and @length == (@ends.last() else 0s)
  claim every end in @ends { end <= @length }
  claim @covered.micros() == covered_micros(@ends, @max_gap, @length.micros())

  // No number of quick sweeps hides a stall, or pays for it.
  claim every at, end in @ends { end - (@ends.get(at - 1) else 0s) <= @longest_gap }
  claim @length - @covered >= @longest_gap - @max_gap

spec fn is_covered(ends: [Duration], max_gap: Duration, moment: Int) -> Bool {
  any end in ends { moment < end.micros() <= moment + max_gap.micros() }
}

// Counts the covered microseconds from the launch to `until`, one at a time.
pub spec fn covered_micros(ends: [Duration], max_gap: Duration, until: Int) -> Int {
  if until <= 0 { return 0 }
  covered_micros(ends, max_gap, until - 1)
    + if is_covered(ends, max_gap, until - 1) { 1 } else { 0 }
}

// A new sweep covers nothing more of the time up to the one before it.
proof fn later_sweep(ends: [Duration], max_gap: Duration, ended: Duration, until: Int) {
  spec previous = ends.last() else 0s

  require max_gap >= 0s, 0s <= previous <= ended, 0 <= until <= ended.micros()
  require every end in ends { end <= previous }

  claim covered_micros(ends + [ended], max_gap, until)
    == covered_micros(ends, max_gap, min(until, previous.micros()))
      + max(until - max(previous.micros(), ended.micros() - max_gap.micros()), 0)

  if until > 0 { later_sweep(ends, max_gap, ended, until - 1) }
}

pub fn Coverage.new(max_gap: Duration) -> Coverage {
  require max_gap >= 0s

  Coverage { max_gap }
}

// `ended` counts from the launch.
pub fn Coverage.add_sweep(edit self, ended: Duration) {
  require ended >= @length

  claim @ends == old @ends + [ended] and @max_gap == old @max_gap

  proof later_sweep(@ends, @max_gap, ended, ended.micros())
  @ends = proof_only(@ends + [ended])
  gap = ended - @length
  @length = ended
  @covered += min(gap, @max_gap)
  @longest_gap = max(@longest_gap, gap)
  @sweeps += 1
}

// Rounds down, so that a run with any gap never shows as fully covered.
pub fn Coverage.per_mille(self) -> Int {
  claim 0 <= result <= 1000 and result * @length.micros() <= 1000 * @covered.micros()
  claim if @length == 0s {
    result == 0
  } else {
    (result + 1) * @length.micros() > 1000 * @covered.micros()
  }

  if @length == 0s { return 0 }
  Int(i128(@covered.micros()) * 1000 / i128(@length.micros()))
}

test "a stall counts only as far as the longest gap that's allowed" {
  var coverage = Coverage.new(100ms)
  expect coverage.per_mille() == 0
  for ended in [0s, 20ms, 20ms, 120ms] { coverage.add_sweep(ended) }
  expect coverage.per_mille() == 1000
  coverage.add_sweep(220_001us)
  expect coverage.per_mille() == 999
  coverage.add_sweep(1s)
  expect (coverage.per_mille(), coverage.longest_gap, coverage.sweeps) == (320, 779_999us, 6)
}

test "many quick sweeps don't pay for one long stall, before or after it" {
  var coverage = Coverage.new(100ms)
  for ms in 1..=500 { coverage.add_sweep(ms * 1ms) }
  for ms in 1500..=2000 { coverage.add_sweep(ms * 1ms) }
  expect (coverage.per_mille(), coverage.longest_gap) == (550, 1s)
}
