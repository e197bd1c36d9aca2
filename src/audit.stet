// All that has been seen of a service, and the verdict on it.
import ./coverage { Coverage }
import ./history { History, Verdict, obeys }
import ./policy { Policy }
import ./sample { Pid, ProcessId, Sample, Sweep }

pub type Audit {
  pub readonly policy: Policy,
  pub readonly launched: Duration,
  pub readonly coverage: Coverage,
  pub readonly processes: Map<ProcessId, History> = Map(),
  pub readonly hidden: Set<Pid> = Set(),
}

pub fn Audit.new(take policy: Policy, launched: Duration) -> Audit {
  Audit { coverage: Coverage.new(policy.max_gap), policy, launched }
}

spec fn Audit.has_no_findings(self) -> Bool {
  every _, history in @processes { history.findings.is_empty() }
}

pub fn Audit.add_sweep(edit self, sweep: Sweep) {
  claim if @has_no_findings() {
    (old self).has_no_findings() and every sample in sweep.samples { obeys(@policy, sample) }
  }

  claim @hidden.has_all(old @hidden) and every pid in sweep.hidden { @hidden.has(pid) }
  claim identical(@policy, old @policy)

  for sample in sweep.samples { @add_sample(sample) }
  @hidden.extend(sweep.hidden)
  @coverage.add_sweep(sweep.ended - @launched)
}

fn Audit.add_sample(edit self, sample: Sample) {
  claim if @has_no_findings() { (old self).has_no_findings() and obeys(@policy, sample) }

  edit history = @processes.get_or_insert(sample.id, History.new(sample.taken))
  history.record(@policy, sample)
}

pub fn Audit.has_enough_coverage(self) -> Bool {
  @coverage.per_mille() >= @policy.min_coverage_percent * 10
}

pub fn Audit.verdict(self) -> Verdict {
  claim if result == :passed {
    @has_no_findings()
      and not @processes.is_empty()
      and @hidden.is_empty()
      and every _, history in @processes { history.meets_running_rules }
  }

  claim if result == :passed {
    @coverage.covered.micros() * 100 >= @coverage.length.micros() * @policy.min_coverage_percent
  }

  if @processes.any((_, history) => history.verdict() == :failed) { return :failed }
  all_passed =
    not @processes.is_empty() and @processes.all((_, history) => history.verdict() == :passed)
  if all_passed and @hidden.is_empty() and @has_enough_coverage() { :passed } else { :inconclusive }
}
