// All that has been seen of a service, and the verdict on it.
import ./checks { Problem }
import ./coverage { Coverage, covered_micros }
import ./history { Evidence, Finding, History, Verdict, earns_pass, obeys, still_follows }
import ./policy { Count, Policy }
import ./sample { Pid, ProcessId, Sample, Sweep }

part headcount, lineage

pub type Audit {
  pub readonly policy: Policy,
  pub readonly launched: Duration,
  pub readonly coverage: Coverage,
  pub readonly processes: Map<ProcessId, History> = Map(),
  excesses: Map<ProcessId, Map<Finding, Evidence>> = Map(),  // Those that were over a limit.
  pub readonly hidden: Set<Pid> = Set(),
  pub readonly sweeps: ProofOnly<List<Sweep>> = proof_only([]),  // All that it has been given.
}
  claim are_filed(@processes, @policy, @samples())
  claim if have_no_findings(@processes) {
    every sample in @samples() { obeys(@policy, sample) }
  }
  claim @hidden.is_empty() == every sweep in @sweeps { sweep.hidden.is_empty() }
  claim @coverage.max_gap == @policy.max_gap
  claim @coverage.ends == @sweep_ends()

pub spec fn Audit.sweep_ends(self) -> [Duration] { @sweeps.map(sweep => sweep.ended - @launched) }
spec fn Audit.samples(self) -> [Sample] { @sweeps.flat_map(sweep => sweep.samples) }

spec fn samples_of(id: ProcessId, samples: [Sample]) -> [Sample] {
  samples.filter(sample => sample.id == id)
}

// Each sample is in the history of its own process, and in no other.
spec fn are_filed(processes: Map<ProcessId, History>, policy: Policy, samples: [Sample]) -> Bool {
  opaque
  every id: ProcessId {
    match processes.get(id) {
      some(history) =>
        not samples_of(id, samples).is_empty() and history.follows(policy, samples_of(id, samples))
      none => samples_of(id, samples).is_empty()
    }
  }
}

pub fn Audit.new(take policy: Policy, launched: Duration) -> Audit {
  claim identical(result.policy, old policy) and result.launched == launched
  claim result.sweeps.is_empty()

  Audit { coverage: Coverage.new(policy.max_gap), policy, launched }
}

spec fn have_no_findings(processes: Map<ProcessId, History>) -> Bool {
  every _, history in processes { history.findings.is_empty() }
}

pub fn Audit.add_sweep(edit self, sweep: Sweep) {
  claim if have_no_findings(@processes) {
    have_no_findings(old @processes) and every sample in sweep.samples { obeys(@policy, sample) }
  }

  claim @hidden.has_all(old @hidden) and every pid in sweep.hidden { @hidden.has(pid) }
  claim identical(@policy, old @policy) and @launched == old @launched
  claim identical(@sweeps, old @sweeps + [sweep])

  spec earlier = @samples()
  for at, sample in sweep.samples {
    invariant are_filed(@processes, @policy, earlier + sweep.samples[..at])

    add_sample(edit @processes, @policy, sample, proof_only(earlier + sweep.samples[..at]))
  }

  add_excesses(edit @excesses, @processes, @policy, sweep)
  @hidden.extend(sweep.hidden)
  @coverage.add_sweep(sweep.ended - @launched)
  @sweeps = proof_only(@sweeps + [sweep])
}

fn add_sample(
  edit processes: Map<ProcessId, History>,
  policy: Policy,
  sample: Sample,
  earlier: ProofOnly<List<Sample>>,
) {
  proved require are_filed(processes, policy, earlier)

  claim are_filed(processes, policy, earlier + [sample])
  claim if have_no_findings(processes) { have_no_findings(old processes) and obeys(policy, sample) }

  edit history = processes.get_or_insert(sample.id, History.new(sample.taken))
  spec previous = history
  history.record(policy, sample)
  proof still_follows(previous, history, policy, samples_of(sample.id, earlier), sample)
}

pub fn Audit.is_damning(self, sample: Sample) -> Bool {
  if @processes.get(sample.id) is some(history) { return history.is_damned_by(@policy, sample) }
  History.new(sample.taken).is_damned_by(@policy, sample)
}

// What's wrong with a process's place among the others. Its history judges it by itself.
pub fn Audit.role_findings(self, id: ProcessId) -> Map<Finding, Evidence> {
  require @processes.has(id)

  var findings = @excesses.get(id) else Map()
  history = @processes[id]
  if @parent_problem(history) is some(problem) {
    findings[Finding { stage: history.stage, problem }] = Evidence {
      ..Evidence.new(history.first_seen),
      last_seen: history.last_seen,
    }
  }

  findings
}

pub fn Audit.process_verdict(self, id: ProcessId) -> Verdict {
  require @processes.has(id)

  by_itself = @processes[id].verdict()
  findings = @role_findings(id)
  if findings.is_empty() or by_itself == :failed { return by_itself }
  if findings.any((finding, _) => finding.problem.is_violation()) { :failed } else { :inconclusive }
}

pub fn Audit.has_enough_coverage(self) -> Bool {
  claim result == was_watched(@policy, @sweep_ends())

  @coverage.per_mille() >= @policy.min_coverage_percent * 10
}

spec fn was_watched(policy: Policy, ends: [Duration]) -> Bool {
  length = (ends.last() else 0s).micros()
  policy.min_coverage_percent == 0
    or (length > 0
      and covered_micros(ends, policy.max_gap, length) * 100
        >= length * policy.min_coverage_percent)
}

// What a pass means, in terms of just the policy and the sweeps.
pub spec fn Audit.deserves_pass(self) -> Bool {
  not @samples().is_empty()
    and (every sample in @samples() { earns_pass(@policy, samples_of(sample.id, @samples())) })
    and (every sweep in @sweeps { sweep.hidden.is_empty() })
    and was_watched(@policy, @sweep_ends())
}

pub fn Audit.verdict(self) -> Verdict {
  claim (result == :passed) == @deserves_pass()
  claim if result == :passed {
    every sample in @samples() { obeys(@policy, sample) }
  }

  claim if result == :passed {
    have_no_findings(@processes)
      and not @processes.is_empty()
      and @hidden.is_empty()
      and every _, history in @processes { history.meets_running_rules }
  }

  claim if result == :passed {
    @coverage.covered.micros() * 100 >= @coverage.length.micros() * @policy.min_coverage_percent
  }

  proof histories_decide(@processes, @policy, @samples())
  if @processes.any((id, _) => @process_verdict(id) == :failed) { return :failed }
  all_passed =
    not @processes.is_empty() and @processes.all((id, _) => @process_verdict(id) == :passed)
  saw_enough = @hidden.is_empty() and @has_enough_coverage() and @shortfalls().is_empty()
  if all_passed and saw_enough { :passed } else { :inconclusive }
}

// Judging the histories is the same as judging the samples that went into them.
proof fn histories_decide(processes: Map<ProcessId, History>, policy: Policy, samples: [Sample]) {
  require are_filed(processes, policy, samples)

  claim processes.is_empty() == samples.is_empty()
  claim (every _, history in processes {
    history.findings.is_empty() and history.meets_running_rules
  }) == every sample in samples { earns_pass(policy, samples_of(sample.id, samples)) }

  prove every sample in samples {
    not samples_of(sample.id, samples).is_empty() and processes.has(sample.id)
  }
}
