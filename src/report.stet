// Puts an audit into words. Times count from the launch.
import json { Json }
import printf
import ./audit { Audit }
import ./capabilities
import ./checks { Problem, Restriction }
import ./history { Evidence, Finding, History, Verdict }
import ./inherited { is_inherited }
import ./policy { Stage }
import ./sample { ProcessId }
import ./status { Status }

pub data Report {
  verdict: Verdict,
  launched: Moment,
  ending: Text,
  coverage: CoverageReport,
  doubts: List<Text>,  // What keeps the service from passing, apart from its processes' verdicts.
  inherited: List<Restriction>,
  processes: List<ProcessReport>,
}

pub data CoverageReport { percent: F64, run_ms: Int, sweeps: Int, longest_gap_ms: Int }

pub data ProcessReport {
  verdict: Verdict,
  pid: Int,
  parent: Int??,  // JSON has null for some(none), and would leave out a plain none.
  name: Text,
  program: Text?,
  roles: List<Text>,
  is_unknown_role: Bool,
  grace_ms: Int,
  stage: Stage,
  meets_running_rules: Bool,
  threads: Int,
  samples: Int,
  first_seen_ms: Int,
  last_seen_ms: Int,
  findings: List<FindingReport>,
}

pub data FindingReport {
  is_violation: Bool,
  stage: Stage,
  problem: Text,
  first_seen_ms: Int,
  last_seen_ms: Int,
  threads: List<ThreadReport>,
}

pub data ThreadReport { id: Int, name: Text? }

pub Report is Json

const inherited_note = "the service inherited these, so the audit can't show that it sets them"

// `own` is the auditor's status at the launch. It has no say in the verdict.
pub fn of(audit: Audit, own: Status, launched: Moment, ending: Str) -> Report {
  claim (result.verdict == :passed) == audit.deserves_pass()
  claim result.verdict == audit.verdict()
  claim every restriction: Restriction {
    result.inherited.has(restriction) == is_inherited(restriction, audit.policy, own)
  }

  Report {
    verdict: audit.verdict(),
    launched,
    ending,
    coverage: CoverageReport {
      percent: F64(audit.coverage.per_mille()) / 10.0,
      run_ms: audit.coverage.length.ms(),
      sweeps: audit.coverage.sweeps,
      longest_gap_ms: audit.coverage.longest_gap.ms(),
    },
    doubts: doubts(audit),
    inherited: inherited.restrictions(audit.policy, own),
    processes: audit.processes.map((id, history) => process_report(audit, id, history)),
  }
}

fn doubts(audit: Audit) -> List<Text> {
  var found = audit.hidden.map(pid => "process {pid} couldn't be inspected")
  if audit.processes.is_empty() { found.push("no process was sampled") }
  if not audit.has_enough_coverage() {
    found.push("coverage is below the policy's {audit.policy.min_coverage_percent}%")
  }

  found + audit.shortfalls()
    .map(short => "role {short.title}: {short.seen} seen, {short.needed} needed")
}

fn process_report(audit: Audit, id: ProcessId, history: History) -> ProcessReport {
  launched = audit.launched
  findings = history.findings.entry_list() + audit.role_findings(id).entry_list()
  ProcessReport {
    verdict: audit.process_verdict(id),
    pid: id.pid,
    parent: some(audit.parent_of(history)?.pid),
    name: history.name,
    program: history.program,
    roles: history.roles.keys(),
    is_unknown_role: history.is_unknown,
    grace_ms: history.grace.ms(),
    stage: history.stage,
    meets_running_rules: history.meets_running_rules,
    threads: history.threads.size,
    samples: history.samples,
    first_seen_ms: (history.first_seen - launched).ms(),
    last_seen_ms: (history.last_seen - launched).ms(),
    findings: findings.map(entry => finding_report(entry.key, entry.value, launched)),
  }
}

fn finding_report(finding: Finding, evidence: Evidence, launched: Duration) -> FindingReport {
  FindingReport {
    is_violation: finding.problem.is_violation(),
    stage: finding.stage,
    problem: describe(finding.problem),
    first_seen_ms: (evidence.first_seen - launched).ms(),
    last_seen_ms: (evidence.last_seen - launched).ms(),
    threads: evidence.threads.map((id, name) => ThreadReport { id, name }),
  }
}

fn describe(problem: Problem) -> Text {
  match problem {
    :new_privs => "no_new_privs isn't set"
    :too_few_filters => "has too few seccomp filters"
    :root_user => "has user ID 0"
    :root_group => "is in group 0"
    :extra_capabilities(set, mask) =>
      "has {set.name} capabilities {capabilities.names_of(mask).join(", ")}"
    :writable_code(name) => "has a writable and executable mapping of {json.quote(name)}"
    :open_file(name) => "has {json.quote(name)} open"
    :missing_field(field) => "the status field {field} is missing or malformed"
    :unreadable(source) => "its {source.name.replace("_", " ")} couldn't be read"
    :over_limit(title, limit) => "is over the limit of {limit} for role {title}"
    :forbidden_start(parent, _) => "was started by process {parent}, which may not start it"
    :unseen_parent => "its parent wasn't seen"
  }
}

pub fn Report.as_json(self) -> Text { json.pretty(json.encode(self)) + "\n" }

pub fn Report.as_text(self) -> Text {
  var lines: List<Text> = ["Launched at {@launched}. {@ending}", ""]
  for process in @processes { lines += process.lines() + [""] }
  lines.push(@coverage.line())
  lines += @doubts.map(doubt => "Doubt: {doubt}")
  if not @inherited.is_empty() {
    names = @inherited.map(restriction => restriction.name).join(", ")
    lines.push("Note: {inherited_note}: {names}")
  }

  counts = Verdict.all.map(
    verdict => "{@processes.count(process => process.verdict == verdict)} {verdict.name}"
  )
  lines.push("Processes: {counts.join(", ")}")
  lines.push("Verdict: {@verdict.name}")

  // The service chooses its names and files, and mustn't control the reader's terminal by them.
  lines.map(line => printf.replace_control_chars(line) + "\n").join("")
}

fn CoverageReport.line(self) -> Text {
  sweeps = @sweeps.with_noun("sweep", "sweeps")
  "Coverage: {@percent.to_fixed(1)}% of {@run_ms} ms, in {sweeps}, longest gap {@longest_gap_ms} ms"
}

fn ProcessReport.lines(self) -> List<Text> {
  role = if @is_unknown_role { "unknown, so held to every role" } else { @roles.join(" and ") }
  program = @program.map(path => json.quote(path)) else "unknown"
  threads = @threads.with_noun("thread", "threads")
  samples = @samples.with_noun("sample", "samples")
  var lines: List<Text> = [
    "Process {@pid} {json.quote(@name)}: {@verdict.name}",
    "  program {program}, role {role}",
    "  {threads} in {samples}, from {@first_seen_ms} to {@last_seen_ms} ms",
  ]
  if @stage is :startup and not @meets_running_rules {
    lines.push("  doubt: last seen in its grace period, and not yet meeting its running rules")
  }

  lines + @findings.flat_map(finding => finding.lines())
}

fn FindingReport.lines(self) -> List<Text> {
  kind = if @is_violation { "violation" } else { "doubt" }
  threads = @threads.map(thread => thread.label()).join(", ")
  place = if @threads.is_empty() { "" } else { " in thread {threads}" }
  [
    "  {kind} ({@stage.name}): {@problem}",
    "    seen from {@first_seen_ms} to {@last_seen_ms} ms{place}",
  ]
}

fn ThreadReport.label(self) -> Text {
  if @name is some(name) { "{@id} {json.quote(name)}" } else { "{@id}" }
}
