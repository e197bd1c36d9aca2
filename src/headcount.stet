// Counts the processes in each role, against the policy's `min_seen` and `max_running`.
part of audit

pub data Shortfall { title: Text, seen: Int, needed: Int }

// The findings of each process that has been over a limit.
type Excesses = Map<ProcessId, Map<Finding, Evidence>>

// A stretch of one sweep when a process is known to have existed.
data Presence { id: ProcessId, from: Duration, until: Duration } where from <= until

// `ids` has each process that was sampled, once.
spec fn number_seen(policy: Policy, samples: [Sample], ids: [ProcessId], title: Text) -> Int {
  ids.count(id => counts_toward(policy, samples_of(id, samples), title))
}

spec fn counts_toward(policy: Policy, samples: [Sample], title: Text) -> Bool {
  is_held_to(policy, samples, title) and not counts_as_unknown(policy, samples)
}

spec fn Audit.met_minimums(self) -> Bool {
  every title, role in @policy.roles {
    number_seen(@policy, @samples(), @processes.keys(), title) >= role.min_seen
  }
}

// These are in the policy's order.
pub fn Audit.shortfalls(self) -> List<Shortfall> {
  claim result.is_empty() == @met_minimums()

  var found = List<Shortfall>()
  for title, role in @policy.roles {
    if role.min_seen == 0 { continue }
    seen = @count_seen(title)
    if seen < role.min_seen { found.push(Shortfall { title, seen, needed: role.min_seen }) }
  }

  found
}

fn Audit.count_seen(self, title: Text) -> Int {
  claim result == number_seen(@policy, @samples(), @processes.keys(), title)

  prove every id, history in @processes {
    history.is_known_as(title) == counts_toward(@policy, samples_of(id, @samples()), title)
  }

  @processes.count((_, history) => history.is_known_as(title))
}

// In these, `samples` is all the samples up to the end of `sweep`.
spec fn running_in(policy: Policy, samples: [Sample], sweep: Sweep, title: Text) -> [Presence] {
  sweep.samples
    .map(sample => presence_of(sample))
    .filter(seen => runs_as(policy, samples_of(seen.id, samples), title))
}

spec fn runs_as(policy: Policy, samples: [Sample], title: Text) -> Bool {
  is_past_grace(policy, samples)
    and not ends_as_new_child(samples)
    and is_held_to(policy, samples, title)
}

spec fn is_over_a_limit(policy: Policy, samples: [Sample], sweep: Sweep, id: ProcessId) -> Bool {
  any title, role in policy.roles {
    role.max_running is some(limit)
      and is_beyond(limit, running_in(policy, samples, sweep, title), id)
  }
}

// At the last moment that it's known to have existed, so did too many that are no younger.
spec fn is_beyond(limit: Int, running: [Presence], id: ProcessId) -> Bool {
  opaque
  any own in running {
    own.id == id and running.count(other => stands_before(other, own)) > limit
  }
}

spec fn stands_before(other: Presence, own: Presence) -> Bool {
  is_no_younger(other.id, own.id) and other.from <= own.until <= other.until
}

spec fn is_no_younger(first: ProcessId, second: ProcessId) -> Bool {
  first.born < second.born or (first.born == second.born and first.pid <= second.pid)
}

spec fn was_ever_over(policy: Policy, sweeps: [Sweep], id: ProcessId) -> Bool {
  claim if result {
    any _, role in policy.roles { role.max_running is not none }
  }

  latest = sweeps.last() else return false
  was_ever_over(policy, sweeps[..sweeps.size - 1], id)
    or is_over_a_limit(policy, samples_in(sweeps), latest, id)
}

// Goes by the numbers alone, whoever is to blame.
spec fn kept_limits(policy: Policy, sweeps: [Sweep]) -> Bool {
  latest = sweeps.last() else return true
  kept_limits(policy, sweeps[..sweeps.size - 1])
    and is_within_limits(policy, samples_in(sweeps), latest)
}

spec fn is_within_limits(policy: Policy, samples: [Sample], sweep: Sweep) -> Bool {
  every title, role in policy.roles {
    if role.max_running is some(limit) {
      never_crowds(limit, running_in(policy, samples, sweep, title))
    }
  }
}

// Those that lasted to the end of a sweep are all known until the same moment.
spec fn never_crowds(limit: Int, running: [Presence]) -> Bool {
  opaque
  every moment: Duration { running.count(seen => seen.until == moment) <= limit }
}

spec fn are_reportable(excesses: Excesses, processes: Map<ProcessId, History>) -> Bool {
  every id, findings in excesses { processes.has(id) and not findings.is_empty() }
}

fn add_excesses(
  edit excesses: Excesses,
  processes: Map<ProcessId, History>,
  policy: Policy,
  sweep: Sweep,
  samples: ProofOnly<List<Sample>>,
) {
  proved require are_filed(processes, policy, samples), are_reportable(excesses, processes)
  proved require every sample in sweep.samples { processes.has(sample.id) }

  claim are_reportable(excesses, processes)
  claim every id: ProcessId {
    excesses.has(id) == ((old excesses).has(id) or is_over_a_limit(policy, samples, sweep, id))
  }

  claim if excesses.is_empty() {
    (old excesses).is_empty() and is_within_limits(policy, samples, sweep)
  }

  for title, role in policy.roles {
    invariant are_reportable(excesses, processes)
    invariant every id: ProcessId {
      if excesses.has(id) {
        (old excesses).has(id) or is_over_a_limit(policy, samples, sweep, id)
      }
    }

    invariant every id: ProcessId {
      if (old excesses).has(id) { excesses.has(id) }
    }

    invariant every done, done_role in policy.roles {
      if not _rest.has(done) and done_role.max_running is some(most) {
        has_all_beyond(excesses, most, running_in(policy, samples, sweep, done))
      }
    }

    limit = role.max_running else continue
    running = sweep.samples
      .map(sample => presence_of(sample))
      .filter(seen => processes[seen.id].is_running_as(title))
    prove every sample in sweep.samples {
      processes[sample.id].is_running_as(title)
        == runs_as(policy, samples_of(sample.id, samples), title)
    }

    prove running == running_in(policy, samples, sweep, title)
    blame(edit excesses, processes, those_beyond(limit, running), :over_limit(title, limit))
  }
}

spec fn has_all_beyond(excesses: Excesses, limit: Int, running: [Presence]) -> Bool {
  (never_crowds(limit, running) or not excesses.is_empty()) and every id: ProcessId {
    if is_beyond(limit, running, id) { excesses.has(id) }
  }
}

fn blame(
  edit excesses: Excesses,
  processes: Map<ProcessId, History>,
  ids: [ProcessId],
  problem: Problem,
) {
  proved require are_reportable(excesses, processes), every id in ids { processes.has(id) }

  claim are_reportable(excesses, processes)
  claim every id: ProcessId { excesses.has(id) == ((old excesses).has(id) or ids.has(id)) }
  claim if excesses.is_empty() { (old excesses).is_empty() and ids.is_empty() }

  finding = Finding { stage: :running, problem }
  for id in ids {
    at = processes[id].last_seen
    excesses.get_or_insert(id, Map()).get_or_insert(finding, Evidence.new(at)).last_seen = at
  }
}

// A birth is rounded down, so the process may not have existed until a tick later.
fn presence_of(sample: Sample) -> Presence {
  claim result.id == sample.id and result.until == sample.known_until
  claim result.from == sample.taken or result.from == sample.id.born + 10ms

  Presence {
    id: sample.id,
    from: min(sample.id.born + tick, sample.taken),
    until: sample.known_until,
  }
}

fn those_beyond(limit: Count, running: [Presence]) -> List<ProcessId> {
  claim every id: ProcessId { result.has(id) == is_beyond(limit, running, id) }
  claim every id in result {
    any seen in running { seen.id == id }
  }

  claim if result.is_empty() { never_crowds(limit, running) }

  // Nobody is blamed unless more than the limit all existed at one moment.
  claim if not result.is_empty() {
    any own in running {
      running.count(other => other.from <= own.until <= other.until) > limit
    }
  }

  prove every moment: Duration {
    running.count(seen => seen.until == moment) <= limit
      or any own in running { running.count(other => stands_before(other, own)) > limit }
  } by {
    youngest_is_beyond(limit, running, moment)
  }

  if running.size <= limit { return [] }
  running
    .filter(own => running.count(other => other.counts_against(own)) > limit)
    .map(own => own.id)
}

fn Presence.counts_against(self, own: Presence) -> Bool {
  (@id.born, @id.pid) <= (own.id.born, own.id.pid) and @from <= own.until <= @until
}

// Of too many that are known until one moment, the youngest has all the others before it.
proof fn youngest_is_beyond(limit: Count, running: [Presence], moment: Duration) {
  claim running.count(seen => seen.until == moment) <= limit
    or any own in running { running.count(other => stands_before(other, own)) > limit }

  group = running.filter(seen => seen.until == moment)
  youngest = group.max_by(seen => (seen.id.born, seen.id.pid)) else return
  prove every seen in running {
    if seen.until == moment { stands_before(seen, youngest) }
  }
}
