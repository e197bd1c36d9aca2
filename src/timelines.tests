// Audits made-up services, given when each of their processes ran.
import ./audit { Audit }
import ./examples { confined, sample_of, thread_with }
import ./history { Verdict }
import ./policy { Policy, Role, Rules, unrestricted }
import ./report { Report }
import ./sample { Origin, Pid, ProcessId, Sample, Sweep, Thread }
import ./status { Status }

// A process has this name in the sweeps from `from` to `to`.
pub data Stint {
  id: ProcessId,
  origin: Origin,
  name: Text,
  from: Duration,
  to: Duration,
  program: Text = "/bin/service",
  has_yet_to_exec: Bool = false,
  status: Status = confined,
  other_threads: List<Thread> = [],
}

pub const supervisor = Role { name: "sup", running: unrestricted }
pub const decoder = Role { name: "dec", running: Rules {} }

pub fn policy_of(first: Role, second: Role) -> Policy {
  Policy { grace: 200ms, roles: Map.of_pairs([("supervisor", first), ("decoder", second)]) }
}

// Process 10 is the first, and the others are its children.
pub fn process(pid: Pid, name: Str, born: Duration = 0s, to: Duration = 800ms) -> Stint {
  origin: Origin = if pid == 10 { :launched } else { child_of(10) }
  Stint { id: ProcessId { pid, born }, origin, name, from: born, to }
}

pub fn child_of(pid: Pid, born: Duration = 0s) -> Origin { :child_of(ProcessId { pid, born }) }

// The same process, from the next sweep to the end of the audit.
pub fn Stint.renamed(self, name: Str) -> Stint {
  Stint { ..self, name, from: @to + 20ms, to: 800ms }
}

// Sweeps every 20 ms.
pub fn report_on(policy: Policy, stints: [Stint], length: Duration = 800ms) -> Report {
  var audit = Audit.new(policy, 0s)
  for step in 0..=length.ms() / 20 {
    now = step * 20ms
    samples =
      stints.filter(stint => stint.from <= now <= stint.to).map(stint => stint.sample_at(now))
    audit.add_sweep(Sweep { samples, ended: now })
  }

  report.of(audit, Status {}, Moment.epoch(), "It ended.")
}

fn Stint.sample_at(self, taken: Duration) -> Sample {
  Sample {
    ..sample_of([thread_with(@status, @id.pid)] + @other_threads, name: @name),
    id: @id,
    origin: @origin,
    program: @program,
    has_yet_to_exec: @has_yet_to_exec,
    taken,
    known_until: taken,
  }
}

pub fn verdicts(written: Report) -> List<Verdict> { written.processes.map(seen => seen.verdict) }

// Gives a line for each finding of each process.
pub fn findings(written: Report) -> List<Text> {
  written.processes.flat_map(seen => seen.findings.map(finding => {
    kind = if finding.is_violation { "violation" } else { "doubt" }
    times = "{finding.first_seen_ms}-{finding.last_seen_ms}"
    "{seen.pid} {kind} {finding.stage.name} {times}: {finding.problem}"
  }))
}
