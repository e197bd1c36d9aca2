import system { FakeDisk }
import unix { FakeProcess }
import ./audit { Audit }
import ./examples { confined_lines }
import ./history { Verdict }
import ./policy { Policy, Role, Rules, unrestricted }
import ./report

// Each thread has one descriptor, which leads to /file-THREAD.
data FakeLinks { failure: LinkError? = none }

FakeLinks is Links {
  fn program(self, _pid: Int, _thread: Int) -> List<u8> fails LinkError {
    copy "/bin/service".bytes
  }

  fn descriptor(self, _pid: Int, thread: Int, _number: Int) -> List<u8> fails LinkError {
    if @failure is some(failure) { fail failure }
    "/file-{thread}".into_bytes()
  }
}

with Links = FakeLinks {},
  Process = FakeProcess.new(),
  Fs, Disk, FileInfo, FileControl = FakeDisk.new()

fn add_thread(pid: Pid, id: Pid, children: Str = "", is_zombie: Bool = false) {
  flags = if is_zombie { 4 } else { 0 }
  folder: Path = "/proc/{pid}/task/{id}"
  io.make_folders("{folder}/fd")
  io.save("{folder}/fd/3", "")
  io.save(
    "{folder}/stat",
    "{id} (helper) S 1 7 7 0 -1 {flags} 0 0 0 0 0 0 0 0 20 0 1 0 0 0 0 0 1 1\n",
  )
  io.save("{folder}/status", confined_lines.join("\n"))
  io.save("{folder}/maps", if is_zombie { "" } else { "1000-2000 rwxp 0 0:0 0 [heap]\n" })
  io.save("{folder}/children", children)
}

fn sweep_from(roots: [Pid]) -> Sweep { sweep(roots, Inherited { filters: 0, files: [] }) }
fn threads_of(pid: Pid) -> List<Thread> { sweep_from([pid]).samples[0].threads }

// The least that a thread from `add_thread` needs.
const tight = Rules { allow_writable_code: true, open_files: ["/file-*"] }

// Follows one sweep of process 10 as far as the report's verdict and problems.
fn outcome_under(rules: Rules) -> (Verdict, List<Text>) {
  roles: Map<Text, Role> = Map.of_pairs([("helper", Role { name: "helper", running: rules })])
  var audit = Audit.new(Policy { grace: 0s, roles }, now() - 10ms)
  audit.add_sweep(sweep_from([10]))
  written = report.of(audit, Moment.epoch(), "")
  findings = written.processes.flat_map(process => process.findings)
  (written.verdict, findings.map(finding => finding.problem))
}

test "finds the children of every thread, and samples each process once" {
  add_thread(10, 10)
  add_thread(10, 11, "20 ")
  add_thread(20, 20, "30 99 ")
  add_thread(30, 30)
  found = sweep_from([30, 10])
  expect found.samples.map(sample => sample.id.pid).sorted() == [10, 20, 30]
  expect found.hidden == []
}

test "finds the children of a thread that's exiting, whether or not its process lives on" {
  add_thread(10, 10, "20 ", is_zombie: true)
  add_thread(20, 20)
  expect sweep_from([10]).samples.map(sample => sample.id.pid) == [20]
  add_thread(10, 11)
  expect sweep_from([10]).samples.map(sample => sample.id.pid) == [10, 20]
}

test "reads each thread's own files, apart from those that the auditor supplied" {
  add_thread(10, 10)
  add_thread(10, 11)
  found = sweep([10], Inherited { filters: 0, files: [copy "/file-10".bytes] })
  expect found.samples[0].threads.filter_map(thread => thread.open_files) == [[], ["/file-11"]]
}

test "a process lasts as long as any of its threads" {
  add_thread(10, 10, is_zombie: true)
  expect sweep_from([10]).samples == []
  add_thread(10, 11)
  expect threads_of(10).map(thread => thread.id) == [11]
  expect sweep_from([10]).samples[0].writable_code == ["[heap]"]
}

test "a live thread that can't be read stays in the sample" {
  add_thread(10, 10)
  add_thread(10, 11)
  Fs.denied = ["stat", "status", "fd", "children"].map(name => "/proc/10/task/11/{name}")
  expect threads_of(10)[1] == Thread { id: 11, status: Status {}, open_files: none, children: none }
}

test "a descriptor that was closed is left out, but one that's unreadable spoils the list" {
  add_thread(10, 10)
  Links.failure = :missing
  expect threads_of(10)[0].open_files == []
  Links.failure = :unreadable
  expect threads_of(10)[0].open_files is none
}

test "a live process that /proc won't show is hidden" {
  for _ in 0..attempts { Process.is_alive.answer_next(true) }
  expect sweep_from([10]).hidden == [10]
}

test "a sample that overlaps an exec is taken again" {
  add_thread(10, 10)
  for program in ["/bin/old", "/bin/halfway"] { Links.program.answer_next(copy program.bytes) }
  expect sweep_from([10]).samples[0].program == "/bin/service"
}

test "one thread's status line that's missing, cut off or repeated turns a pass into a doubt" {
  rules = each(tight, unrestricted)
  add_thread(10, 10)
  add_thread(10, 11)
  expect outcome_under(rules) == (:passed, [])

  line = each(confined_lines)
  field = line.cut(':').0
  others = confined_lines.filter(other => other != line).join("\n")
  io.save(
    "/proc/10/task/{each(10, 11)}/status",
    others + each("", "\n{field}:", "\n{line}\n{line}"),
  )
  expect outcome_under(rules)
    == (:inconclusive, ["the status field {field} is missing or malformed"])
}

test "each other thing that can't be read turns a pass into a doubt" {
  (name, problem) = each(
    ("maps", "its mappings couldn't be read"),
    ("fd", "its open files couldn't be read"),
    ("children", "its children couldn't be read"),
  )
  add_thread(10, 10)
  Fs.denied = ["/proc/10/task/10/{name}"]
  expect outcome_under(unrestricted) == (:inconclusive, [problem])
}

test "a child that can't be inspected keeps its parent's service from passing" {
  add_thread(10, 10, "20 ")
  add_thread(20, 20)
  Process.live_pids = [10, 20]
  expect outcome_under(tight) == (:passed, [])
  Fs.denied = [each("/proc/20/task", "/proc/20/task/20/stat")]
  expect outcome_under(tight) == (:inconclusive, [])
}
