// All that has been seen of a service, and the verdict on it.
import ./checks { Problem }
import ./coverage { Coverage, covered_micros }
import ./history {
  Evidence, Finding, History, Verdict, counts_as_unknown, earns_pass, ends_as_new_child, is_held_to,
  is_past_grace, obeys, origin_of, still_follows,
}
import ./policy { Count, Policy, Role }
import ./proc_text { tick }
import ./sample { Pid, ProcessId, Sample, Sweep }

part headcount, lineage

pub type Audit {
  pub readonly policy: Policy,
  pub readonly launched: Duration,
  pub readonly coverage: Coverage,
  pub readonly processes: Map<ProcessId, History> = Map(),
  excesses: Excesses = Map(),
  pub readonly hidden: Set<Pid> = Set(),
  pub readonly sweeps: ProofOnly<List<Sweep>> = proof_only([]),  // All that it has been given.
}
  claim are_filed(@processes, @policy, @samples())
  claim if have_no_findings(@processes) {
    every sample in @samples() { obeys(@policy, sample) }
  }
  claim are_reportable(@excesses, @processes)
  claim every id: ProcessId { @excesses.has(id) == was_ever_over(@policy, @sweeps, id) }
  claim if @excesses.is_empty() { kept_limits(@policy, @sweeps) }
  claim @hidden.is_empty() == every sweep in @sweeps { sweep.hidden.is_empty() }
  claim @coverage.max_gap == @policy.max_gap
  claim @coverage.ends == @sweep_ends()

pub spec fn Audit.sweep_ends(self) -> [Duration] { @sweeps.map(sweep => sweep.ended - @launched) }
spec fn Audit.samples(self) -> [Sample] { samples_in(@sweeps) }
spec fn samples_in(sweeps: [Sweep]) -> [Sample] { sweeps.flat_map(sweep => sweep.samples) }

spec fn samples_of(id: ProcessId, samples: [Sample]) -> [Sample] {
  samples.filter(sample => sample.id == id)
}

// Each sample is in the history of its own process, and in no other.
spec fn are_filed(processes: Map<ProcessId, History>, policy: Policy, samples: [Sample]) -> Bool {
  opaque
  every id: ProcessId {
    match processes.get(id) {
      some(history) =>
        not samples_of(id, samples).is_empty() and history.follows(policy, samples_of(id, samples))
      none => samples_of(id, samples).is_empty()
    }
  }
}

pub fn Audit.new(take policy: Policy, launched: Duration) -> Audit {
  claim identical(result.policy, old policy) and result.launched == launched
  claim result.sweeps.is_empty()

  Audit { coverage: Coverage.new(policy.max_gap), policy, launched }
}

spec fn have_no_findings(processes: Map<ProcessId, History>) -> Bool {
  every _, history in processes { history.findings.is_empty() }
}

pub fn Audit.add_sweep(edit self, sweep: Sweep) {
  claim if have_no_findings(@processes) {
    have_no_findings(old @processes) and every sample in sweep.samples { obeys(@policy, sample) }
  }

  claim @hidden.has_all(old @hidden) and every pid in sweep.hidden { @hidden.has(pid) }
  claim identical(@policy, old @policy) and @launched == old @launched
  claim identical(@sweeps, old @sweeps + [sweep])

  spec earlier = @samples()
  for at, sample in sweep.samples {
    invariant are_filed(@processes, @policy, earlier + sweep.samples[..at])

    add_sample(edit @processes, @policy, sample, proof_only(earlier + sweep.samples[..at]))
  }

  add_excesses(edit @excesses, @processes, @policy, sweep, proof_only(earlier + sweep.samples))
  @hidden.extend(sweep.hidden)
  @coverage.add_sweep(sweep.ended - @launched)
  @sweeps = proof_only(@sweeps + [sweep])
}

fn add_sample(
  edit processes: Map<ProcessId, History>,
  policy: Policy,
  sample: Sample,
  earlier: ProofOnly<List<Sample>>,
) {
  proved require are_filed(processes, policy, earlier)

  claim are_filed(processes, policy, earlier + [sample])
  claim if have_no_findings(processes) { have_no_findings(old processes) and obeys(policy, sample) }

  edit history = processes.get_or_insert(sample.id, History.new(sample.taken))
  spec previous = history
  history.record(policy, sample)
  proof still_follows(previous, history, policy, samples_of(sample.id, earlier), sample)
}

pub fn Audit.is_damning(self, sample: Sample, may_have_execed: Bool) -> Bool {
  if @processes.get(sample.id) is some(history) {
    return history.is_damned_by(@policy, sample, may_have_execed)
  }

  History.new(sample.taken).is_damned_by(@policy, sample, may_have_execed)
}

// What's wrong with a process's place among the others. Its history judges it by itself.
pub fn Audit.role_findings(self, id: ProcessId) -> Map<Finding, Evidence> {
  require @processes.has(id)

  claim result.is_empty()
    == (not @excesses.has(id) and was_properly_started(@policy, @samples(), id))

  var findings = @excesses.get(id) else Map()
  history = @processes[id]
  if @parent_problem(id) is some(problem) {
    findings[Finding { stage: history.stage, problem }] = Evidence {
      ..Evidence.new(history.first_seen),
      last_seen: history.last_seen,
    }
  }

  findings
}

spec fn Audit.process_deserves_pass(self, id: ProcessId) -> Bool {
  opaque
  earns_pass(@policy, samples_of(id, @samples()))
    and not was_ever_over(@policy, @sweeps, id)
    and was_properly_started(@policy, @samples(), id)
}

pub fn Audit.process_verdict(self, id: ProcessId) -> Verdict {
  require @processes.has(id)

  claim (result == :passed) == @process_deserves_pass(id)

  // Limits and parents excuse nothing, and only matter if the policy mentions them.
  claim if result == :passed { @processes[id].verdict() == :passed }
  claim if @processes[id].verdict() == :failed { result == :failed }
  claim if (every _, role in @policy.roles {
    role.max_running is none and role.may_start is none
  }) {
    result == @processes[id].verdict()
  }

  by_itself = @processes[id].verdict()
  findings = @role_findings(id)
  if findings.is_empty() or by_itself == :failed { return by_itself }
  if findings.any((finding, _) => finding.problem.is_violation()) { :failed } else { :inconclusive }
}

pub fn Audit.has_enough_coverage(self) -> Bool {
  claim result == was_watched(@policy, @sweep_ends())

  @coverage.per_mille() >= @policy.min_coverage_percent * 10
}

spec fn was_watched(policy: Policy, ends: [Duration]) -> Bool {
  length = (ends.last() else 0s).micros()
  policy.min_coverage_percent == 0
    or (length > 0
      and covered_micros(ends, policy.max_gap, length) * 100
        >= length * policy.min_coverage_percent)
}

// What a pass means, in terms of just the policy and the sweeps.
pub spec fn Audit.deserves_pass(self) -> Bool {
  not @samples().is_empty()
    and (every sample in @samples() { @process_deserves_pass(sample.id) })
    and @met_minimums()
    and (every sweep in @sweeps { sweep.hidden.is_empty() })
    and was_watched(@policy, @sweep_ends())
}

pub fn Audit.verdict(self) -> Verdict {
  claim (result == :passed) == @deserves_pass()
  claim if @processes.any((_, history) => history.verdict() == :failed) { result == :failed }

  // `deserves_pass` goes by who is blamed for a limit, and by what earlier samples did to a
  // process's roles and period. These two use neither, so they'd catch a slip in those rules.
  claim if result == :passed { kept_limits(@policy, @sweeps) }
  claim if result == :passed {
    every sample in @samples() { obeys(@policy, sample) }
  }

  proof has_each_sampled(@processes, @policy, @samples())
  if @processes.any((id, _) => @process_verdict(id) == :failed) { return :failed }
  all_passed =
    not @processes.is_empty() and @processes.all((id, _) => @process_verdict(id) == :passed)
  prove if all_passed {
    every id, _ in @processes { not @excesses.has(id) }
  }

  // Any excess would belong to one of those processes. The prover needs to be shown an example.
  prove if not @excesses.is_empty() { @processes.has(@excesses.key_at(0)) }
  prove if all_passed { @excesses.is_empty() }
  saw_enough = @hidden.is_empty() and @has_enough_coverage() and @shortfalls().is_empty()
  if all_passed and saw_enough { :passed } else { :inconclusive }
}

// The processes that have histories are just those that were sampled.
proof fn has_each_sampled(processes: Map<ProcessId, History>, policy: Policy, samples: [Sample]) {
  require are_filed(processes, policy, samples)

  claim processes.is_empty() == samples.is_empty()
  claim every sample in samples { processes.has(sample.id) }
  claim every id, _ in processes {
    any sample in samples { sample.id == id }
  }

  prove every sample in samples {
    not samples_of(sample.id, samples).is_empty() and processes.has(sample.id)
  }
}

proof fn history_matches_samples(
  processes: Map<ProcessId, History>,
  policy: Policy,
  samples: [Sample],
  id: ProcessId,
) {
  require are_filed(processes, policy, samples), processes.has(id)

  claim processes[id].origin == origin_of(samples_of(id, samples))
  claim every title: Text {
    processes[id].roles.has(title) == is_held_to(policy, samples_of(id, samples), title)
  }
}
