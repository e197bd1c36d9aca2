import ./examples { confined, loose, sample_of, thread_with }
import ./policy { Policy, Role }
import ./timelines { Stint, decoder, findings, policy_of, process, report_on, supervisor, verdicts }

fn with_minimums() -> Policy {
  policy_of(Role { ..supervisor, min_seen: 1 }, Role { ..decoder, min_seen: 2 })
}

test "a minimum is met over the whole audit, by processes in either stage" {
  first = [process(10, "sup"), process(11, "dec", to: 300ms)]
  second = process(each(11, 12), "dec", each(400ms, 800ms))
  expect report_on(with_minimums(), first + [second]).verdict == :passed

  short = report_on(with_minimums(), first)
  expect short.verdict == :inconclusive and verdicts(short) == [:passed, :passed]
  expect short.doubts == ["role decoder: 1 seen, 2 needed"]
}

test "a process counts toward the roles that it's held to at its last sample, unless it's unknown" {
  (name, to, next_name, doubts) = each(
    ("sup", 180ms, "dec", "role supervisor: 0 seen, 1 needed"),
    ("odd", 180ms, "dec", "role supervisor: 0 seen, 1 needed"),
    ("dec", 180ms, "sup", "role decoder: 1 seen, 2 needed"),
    ("sup", 200ms, "dec", ""),
    ("odd", 200ms, "dec", "role supervisor: 0 seen, 1 needed; role decoder: 1 seen, 2 needed"),
    ("dec", 200ms, "odd", "role supervisor: 0 seen, 1 needed; role decoder: 1 seen, 2 needed"),
  )
  early = process(10, name, to: to)
  written = report_on(with_minimums(), [early, early.renamed(next_name), process(11, "dec")])
  expect written.doubts.join("; ") == doubts
  expect (written.verdict == :passed) == doubts.is_empty()
}

test "shortfalls follow the other doubts, in the policy's order" {
  expect report_on(Policy { ..with_minimums(), max_gap: 1ms }, []).doubts == [
    "no process was sampled",
    "coverage is below the policy's 90%",
    "role supervisor: 0 seen, 1 needed",
    "role decoder: 0 seen, 2 needed",
  ]
}

test "a violation outranks a shortfall, and a process that fails still counts" {
  written =
    report_on(with_minimums(), [process(10, "sup"), Stint { ..process(11, "dec"), status: loose }])
  expect written.verdict == :failed and written.doubts == ["role decoder: 1 seen, 2 needed"]
}

fn with_limits(supervisors: Count?, decoders: Count? = none) -> Policy {
  policy_of(
    Role { ..supervisor, max_running: supervisors },
    Role { ..decoder, max_running: decoders },
  )
}

test "a process is over a limit from the end of its grace period, until an older one exits" {
  stints = [
    process(10, "sup", to: 600ms),
    process(9, each("sup", "odd"), 100ms),
    process(11, "dec"),
  ]
  written = report_on(with_limits(1), each(stints.reversed(), copy stints[..]))
  expect findings(written)
    == ["9 violation running 300-600: is over the limit of 1 for role supervisor"]
  expect written.verdict == :failed and verdicts(written) == [:passed, :passed, :failed]
  expect written.as_text().contains("for role supervisor\n    seen from 300 to 600 ms\n")
  expect report_on(with_limits(each(some(2), none)), stints).verdict == :passed
}

test "a process may take over from one that exits during its grace period" {
  stints = [process(10, "sup", to: 280ms), process(11, "sup", 100ms)]
  expect report_on(with_limits(1), stints).verdict == :passed
}

test "of two that were born together, the lower process ID is within the limit" {
  stints = [process(12, "dec"), process(13, "dec"), process(11, "dec")]
  expect verdicts(report_on(with_limits(0, 2), stints)) == [:passed, :failed, :passed]
}

test "an unknown process can be over every limit" {
  expect findings(report_on(with_limits(0, 0), [process(10, "odd")])) == [
    "10 violation running 200-800: is over the limit of 0 for role supervisor",
    "10 violation running 200-800: is over the limit of 0 for role decoder",
  ]
}

test "a new name after the grace period doesn't free a place" {
  first = process(10, "sup", to: 200ms)
  written = report_on(with_limits(1), [first, first.renamed("dec"), process(11, "sup", 400ms)])
  expect verdicts(written) == [:passed, :failed]
}

// Each has a process ID, a birth, the time of its sample, and when it was last known to be running.
fn over_in_one_sweep(limit: Count, looks: [(Pid, Duration, Duration, Duration)]) -> List<Pid> {
  var audit =
    Audit.new(policy_of(supervisor, Role { ..decoder, grace: 0s, max_running: limit }), 0s)
  samples = looks.map(((pid, born, taken, known_until)) => Sample {
    ..sample_of([thread_with(confined)], name: "dec"),
    id: ProcessId { pid, born },
    taken,
    known_until,
  })

  audit.add_sweep(Sweep { samples, ended: 1s })
  audit.excesses.keys().map(id => id.pid)
}

test "one that exits during a sweep counts with those that surely existed at its sample" {
  expect over_in_one_sweep(0, [(12, 90ms, 102ms, 102ms)]) == [12]
  expect over_in_one_sweep(1, [(12, 90ms, 102ms, 102ms), (11, 0s, 105ms, 108ms)]) == [12]
}

test "one that replaces another within a tick isn't counted with it, even if process IDs wrap" {
  (earlier, later) = each((11, 12), (12, 11))
  expect over_in_one_sweep(1, [(earlier, 100ms, 102ms, 102ms), (later, 100ms, 105ms, 108ms)]) == []
}
