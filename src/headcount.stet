// Counts the processes in each role, against the policy's `min_seen` and `max_running`.
part of audit

pub data Shortfall { title: Text, seen: Int, needed: Int }

// The findings of each process that has been over a limit.
type Excesses = Map<ProcessId, Map<Finding, Evidence>>

// `ids` has each process that was sampled, once.
spec fn number_seen(policy: Policy, samples: [Sample], ids: [ProcessId], title: Text) -> Int {
  ids.count(id => counts_toward(policy, samples_of(id, samples), title))
}

spec fn counts_toward(policy: Policy, samples: [Sample], title: Text) -> Bool {
  is_held_to(policy, samples, title) and not counts_as_unknown(policy, samples)
}

spec fn Audit.met_minimums(self) -> Bool {
  every title, role in @policy.roles {
    number_seen(@policy, @samples(), @processes.keys(), title) >= role.min_seen
  }
}

// These are in the policy's order.
pub fn Audit.shortfalls(self) -> List<Shortfall> {
  claim result.is_empty() == @met_minimums()

  var found = List<Shortfall>()
  for title, role in @policy.roles {
    if role.min_seen == 0 { continue }
    seen = @count_seen(title)
    if seen < role.min_seen { found.push(Shortfall { title, seen, needed: role.min_seen }) }
  }

  found
}

fn Audit.count_seen(self, title: Text) -> Int {
  claim result == number_seen(@policy, @samples(), @processes.keys(), title)

  prove every id, history in @processes {
    history.is_known_as(title) == counts_toward(@policy, samples_of(id, @samples()), title)
  }

  @processes.count((_, history) => history.is_known_as(title))
}

// In these, `samples` is all the samples up to the end of `sweep`.
spec fn running_in(policy: Policy, samples: [Sample], sweep: Sweep, title: Text) -> [ProcessId] {
  sweep.samples
    .map(sample => sample.id)
    .filter(id => runs_as(policy, samples_of(id, samples), title))
}

spec fn runs_as(policy: Policy, samples: [Sample], title: Text) -> Bool {
  is_past_grace(policy, samples)
    and not ends_as_new_child(samples)
    and is_held_to(policy, samples, title)
}

spec fn is_over_a_limit(policy: Policy, samples: [Sample], sweep: Sweep, id: ProcessId) -> Bool {
  any title, role in policy.roles {
    role.max_running is some(limit)
      and is_beyond(limit, running_in(policy, samples, sweep, title), id)
  }
}

spec fn is_beyond(limit: Int, ids: [ProcessId], id: ProcessId) -> Bool {
  opaque
  ids.has(id) and ids.count(other => is_no_younger(other, id)) > limit
}

spec fn is_no_younger(first: ProcessId, second: ProcessId) -> Bool {
  first.born < second.born or (first.born == second.born and first.pid <= second.pid)
}

spec fn was_ever_over(policy: Policy, sweeps: [Sweep], id: ProcessId) -> Bool {
  claim if result {
    any _, role in policy.roles { role.max_running is not none }
  }

  latest = sweeps.last() else return false
  was_ever_over(policy, sweeps[..sweeps.size - 1], id)
    or is_over_a_limit(policy, samples_in(sweeps), latest, id)
}

// Goes by the numbers alone, whoever is to blame.
spec fn kept_limits(policy: Policy, sweeps: [Sweep]) -> Bool {
  latest = sweeps.last() else return true
  kept_limits(policy, sweeps[..sweeps.size - 1])
    and is_within_limits(policy, samples_in(sweeps), latest)
}

spec fn is_within_limits(policy: Policy, samples: [Sample], sweep: Sweep) -> Bool {
  every title, role in policy.roles {
    if role.max_running is some(limit) { running_in(policy, samples, sweep, title).size <= limit }
  }
}

spec fn are_reportable(excesses: Excesses, processes: Map<ProcessId, History>) -> Bool {
  every id, findings in excesses { processes.has(id) and not findings.is_empty() }
}

fn add_excesses(
  edit excesses: Excesses,
  processes: Map<ProcessId, History>,
  policy: Policy,
  sweep: Sweep,
  samples: ProofOnly<List<Sample>>,
) {
  proved require are_filed(processes, policy, samples), are_reportable(excesses, processes)
  proved require every sample in sweep.samples { processes.has(sample.id) }

  claim are_reportable(excesses, processes)
  claim every id: ProcessId {
    excesses.has(id) == ((old excesses).has(id) or is_over_a_limit(policy, samples, sweep, id))
  }

  claim if excesses.is_empty() {
    (old excesses).is_empty() and is_within_limits(policy, samples, sweep)
  }

  for title, role in policy.roles {
    invariant are_reportable(excesses, processes)
    invariant every id: ProcessId {
      if excesses.has(id) {
        (old excesses).has(id) or is_over_a_limit(policy, samples, sweep, id)
      }
    }

    invariant every id: ProcessId {
      if (old excesses).has(id) { excesses.has(id) }
    }

    invariant every done, done_role in policy.roles {
      if not _rest.has(done) and done_role.max_running is some(most) {
        has_all_beyond(excesses, most, running_in(policy, samples, sweep, done))
      }
    }

    limit = role.max_running else continue
    running =
      sweep.samples.map(sample => sample.id).filter(id => processes[id].is_running_as(title))
    prove every sample in sweep.samples {
      processes[sample.id].is_running_as(title)
        == runs_as(policy, samples_of(sample.id, samples), title)
    }

    prove running == running_in(policy, samples, sweep, title)
    blame(edit excesses, processes, all_but_oldest(running, limit), :over_limit(title, limit))
  }
}

spec fn has_all_beyond(excesses: Excesses, limit: Int, ids: [ProcessId]) -> Bool {
  (ids.size <= limit or not excesses.is_empty()) and every id: ProcessId {
    if is_beyond(limit, ids, id) { excesses.has(id) }
  }
}

fn blame(
  edit excesses: Excesses,
  processes: Map<ProcessId, History>,
  ids: [ProcessId],
  problem: Problem,
) {
  proved require are_reportable(excesses, processes), every id in ids { processes.has(id) }

  claim are_reportable(excesses, processes)
  claim every id: ProcessId { excesses.has(id) == ((old excesses).has(id) or ids.has(id)) }
  claim if excesses.is_empty() { (old excesses).is_empty() and ids.is_empty() }

  finding = Finding { stage: :running, problem }
  for id in ids {
    at = processes[id].last_seen
    excesses.get_or_insert(id, Map()).get_or_insert(finding, Evidence.new(at)).last_seen = at
  }
}

fn all_but_oldest(ids: [ProcessId], limit: Count) -> List<ProcessId> {
  claim result.size == max(ids.size - limit, 0)
  claim every id in result { ids.has(id) }
  claim every id: ProcessId { result.has(id) == is_beyond(limit, ids, id) }

  if ids.size <= limit { return [] }
  by_age = ids.sorted_by(id => (id.born, id.pid))
  prove every id: ProcessId { by_age[limit..].has(id) == is_beyond(limit, ids, id) } by {
    place_by_age(by_age, limit, id)
  }

  by_age[limit..]
}

// In order of age, those that are beyond a limit come last.
proof fn place_by_age(ids: [ProcessId], limit: Int, id: ProcessId) {
  require 0 <= limit < ids.size
  require every i in 0..ids.size {
    every j in i..ids.size { is_no_younger(ids[i], ids[j]) }
  }

  claim ids[limit..].has(id) == is_beyond(limit, ids, id)

  if is_no_younger(ids[limit], id) {
    prove ids[..limit + 1].count(other => is_no_younger(other, id)) == limit + 1
  }
}
