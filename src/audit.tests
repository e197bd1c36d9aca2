import ./examples { confined, loose, sample_of, thread_with, two_roles }

fn verdict_on(sweep: Sweep) -> Verdict {
  var audit = Audit.new(two_roles(), 2s)
  audit.add_sweep(sweep)
  audit.verdict()
}

fn good() -> Sample { sample_of([thread_with(confined)]) }

test "one bad child fails the service, however little of the run was covered" {
  child = Sample { ..sample_of([thread_with(loose)]), id: ProcessId { pid: 11, born: 1s } }
  expect verdict_on(Sweep { samples: [good(), child], ended: each(2010ms, 1h) }) == :failed
}

test "a violation outranks a hidden process" {
  sweep = Sweep { samples: [sample_of([thread_with(loose)])], hidden: [11], ended: 2010ms }
  expect verdict_on(sweep) == :failed
}

test "a pass needs a process, enough coverage and nothing hidden" {
  expect verdict_on(Sweep { samples: [good()], ended: 2111ms }) == :passed
  expect verdict_on(Sweep { samples: [good()], ended: 2112ms }) == :inconclusive
  expect verdict_on(Sweep { samples: [], ended: 2010ms }) == :inconclusive
  expect verdict_on(Sweep { samples: [good()], hidden: [11], ended: 2010ms }) == :inconclusive
}

test "a reused process ID is a new process, with its own grace period" {
  var audit = Audit.new(two_roles(), 2s)
  reborn = Sample {
    ..sample_of([thread_with(loose)], 1020ms),
    id: ProcessId { pid: 10, born: 2010ms },
  }

  audit.add_sweep(Sweep { samples: [good()], ended: 2s })
  audit.add_sweep(Sweep { samples: [reborn], ended: 2020ms })
  expect audit.processes.map((_, history) => history.stage) == [:running, :startup]
}

test "a process isn't judged by another's samples" {
  var audit = Audit.new(two_roles(), 2s)
  child = Sample { ..sample_of([thread_with(loose)]), id: ProcessId { pid: 11, born: 1s } }
  audit.add_sweep(Sweep { samples: [good(), child], ended: 2010ms })
  audit.add_sweep(Sweep { samples: [child], ended: 2020ms })
  audit.add_sweep(Sweep { samples: [child, good()], ended: 2030ms })
  expect audit.processes.map((id, history) => (id.pid, history.samples, history.verdict()))
    == [(10, 2, :passed), (11, 3, :failed)]
}
