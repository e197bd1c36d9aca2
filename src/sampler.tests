import io
import system { FakeDisk }
import unix { FakeProcess, Process }
import ./audit { Audit }
import ./examples { confined_lines }
import ./fake_proc { Change, FakeLinks, FakeThread, Trigger, auditor_pid, exiting_flag, path_of }
import ./history { Verdict }
import ./links { Links }
import ./policy { Policy, Role, Rules, unrestricted }
import ./report
import ./sample { Origin, ProcessId, Thread }
import ./status { Status }
import ./timelines { child_of }

with Process = FakeProcess.new(),
  Fs, Disk, FileInfo, FileControl = FakeDisk.new(),
  Links = FakeLinks {}

// It has writable code, and a file of its own as descriptor 3.
fn add_thread(pid: Pid, id: Pid, children: [Pid] = [], is_zombie: Bool = false) {
  FakeThread {
    pid,
    id,
    flags: if is_zombie { exiting_flag } else { 0 },
    maps: if is_zombie { "" } else { "1000-2000 rwxp 0 0:0 0 [heap]\n" },
    open_files: ["/file-{id}"],
    children,
  }.show()
}

const auditor: (Pid, Pid) = (auditor_pid, auditor_pid)

fn add_auditor(children: [Pid] = []) { add_thread(auditor_pid, auditor_pid, children) }

// One of the descriptors of process 10's main thread.
fn descriptor(number: Int) -> Text { path_of(10, 10, "fd/{number}") }

// The thread exits as its descriptors are being read, and they can no longer be.
fn exit_partway(pid: Pid, id: Pid) {
  link = path_of(pid, id, "fd/3")
  Links.disturbances = [(:reading(link), :exit((pid, id), none)), (:reading(link), :deny(link))]
}

const launch = Launch("/bin/helper", [])

fn sweep_from(roots: [Pid], first: Pid? = 10, inherited_filters: u32 = 0) -> Sweep {
  var fresh = Sampler(launch, inherited_filters)
  fresh.sweep(Roots { pids: roots, first, bystanders: [] }, audit_under(unrestricted))
}

fn threads_of(pid: Pid) -> List<Thread> { sweep_from([pid]).samples[0].threads }

fn sweep_into(edit audit: Audit) {
  var fresh = Sampler(launch, 0)
  audit.add_sweep(fresh.sweep(Roots { pids: [10], first: 10, bystanders: [] }, audit))
}

fn audit_under(rules: Rules) -> Audit {
  roles: Map<Text, Role> = Map.of_pairs([("helper", Role { name: "helper", running: rules })])
  Audit.new(Policy { grace: 0s, roles }, proc.now() - 10ms)
}

// The least that a thread from `add_thread` needs.
const tight = Rules { allow_writable_code: true, open_files: ["/file-*"] }

// Follows one sweep of process 10 as far as the report's verdict and problems.
fn outcome_under(rules: Rules) -> (Verdict, List<Text>) {
  var audit = audit_under(rules)
  sweep_into(edit audit)
  written = report.of(audit, Status {}, Moment.epoch(), "")
  findings = written.processes.flat_map(process => process.findings)
  (written.verdict, findings.map(finding => finding.problem))
}

test "finds the children of every thread, and samples each process once" {
  add_thread(10, 10)
  add_thread(10, 11, [20])
  add_thread(20, 20, [30, 99])
  add_thread(30, 30)
  found = sweep_from([30, 10])
  expect found.samples.map(sample => sample.id.pid).sorted() == [10, 20, 30]
  expect found.hidden == []
}

test "finds the children of a thread that's exiting, whether or not its process lives on" {
  add_thread(10, 10, [20], is_zombie: true)
  add_thread(20, 20)
  expect sweep_from([10]).samples.map(sample => sample.id.pid) == [20]
  add_thread(10, 11)
  expect sweep_from([10]).samples.map(sample => sample.id.pid) == [10, 20]
}

test "finds a child that the auditor adopts during the sweep" {
  add_auditor([10])
  add_thread(10, 10, [20])
  add_thread(20, 20)
  Links.disturbances = [(:after_reads(0), :exit((10, 10), auditor))]
  expect sweep_from([10]).samples.map(sample => sample.id.pid) == [20]
}

test "a process that lives through a sweep is sampled, whenever it moves and whoever gets it" {
  add_auditor([10])
  add_thread(10, 10, [20])
  add_thread(20, 20)
  add_thread(20, 21, [30])
  add_thread(20, 22)
  add_thread(30, 30, [40])
  add_thread(40, 40, [50])
  add_thread(50, 50)
  heir = each(auditor, (10, 10), (20, 20), (20, 22))
  Links.disturbances = [(:after_reads(each(0..25)), :exit(each((20, 21), (30, 30)), heir))]
  found = sweep_from([10]).samples.map(sample => sample.id.pid)
  expect found.filter(pid => pid != 30).sorted() == [10, 20, 40, 50]
}

test "reads each thread's own files, apart from those that the auditor supplied" {
  add_thread(10, 10)
  add_thread(10, 11)
  Links.standard_error = "/file-10"
  expect threads_of(10).map(thread => thread.open_files) == [[], ["/file-11"]]
}

test "a process lasts as long as any of its threads" {
  add_thread(10, 10, is_zombie: true)
  expect sweep_from([10]).samples == []
  add_thread(10, 11)
  expect threads_of(10).map(thread => thread.id) == [11]
  expect sweep_from([10]).samples[0].writable_code == ["[heap]"]
}

test "a live thread that can't be read stays in the sample" {
  add_thread(10, 10)
  add_thread(10, 11)
  Fs.denied = ["stat", "status", "fd", "children"].map(name => "/proc/10/task/11/{name}")
  expect threads_of(10)[1]
    == Thread { id: 11, status: Status {}, open_files: [], has_unread_files: true, children: none }
}

test "a descriptor that was closed is left out, but one that's unreadable raises a doubt" {
  add_thread(10, 10)
  Fs.write_file(descriptor(3), "")
  expect threads_of(10)[0].open_files == [] and not threads_of(10)[0].has_unread_files
  Fs.denied = [descriptor(3)]
  expect threads_of(10)[0].has_unread_files
}

test "a live process that /proc won't show is hidden" {
  Process.live_pids = [10]
  expect sweep_from([10]).hidden == [10]
}

test "a sample that overlaps an exec is taken again" {
  add_thread(10, 10)
  for program in ["/bin/old", "/bin/halfway"] { Links.program.answer_next(copy program.bytes) }
  expect sweep_from([10]).samples[0].program == "/bin/service"
}

test "one thread's status line that's missing, cut off or repeated turns a pass into a doubt" {
  rules = each(tight, unrestricted)
  add_thread(10, 10)
  add_thread(10, 11)
  expect outcome_under(rules) == (:passed, [])

  line = each(confined_lines)
  field = line.cut(':').0
  others = confined_lines.filter(other => other != line).join("\n")
  io.save(
    "/proc/10/task/{each(10, 11)}/status",
    others + each("", "\n{field}:", "\n{line}\n{line}"),
  )
  expect outcome_under(rules)
    == (:inconclusive, ["the status field {field} is missing or malformed"])
}

test "each other thing that can't be read turns a pass into a doubt" {
  (name, problem) = each(
    ("maps", "its mappings couldn't be read"),
    ("fd", "its open files couldn't be read"),
    ("children", "its children couldn't be read"),
  )
  add_thread(10, 10)
  Fs.denied = ["/proc/10/task/10/{name}"]
  expect outcome_under(unrestricted) == (:inconclusive, [problem])
}

test "nothing that's missing hides a violation that something else shows" {
  add_thread(10, 10)
  folder = "/proc/10/task/10"
  Fs.write_file(descriptor(4), "/secret")
  Fs.write_file(descriptor(5), "/file-10")
  (bad_line, problem) = each(
    ("NoNewPrivs:\t0", "no_new_privs isn't set"),
    ("Seccomp:\t0", "has too few seccomp filters"),
    ("Uid:\t0\t9\t9\t9", "has user ID 0"),
    ("Gid:\t0\t9\t9\t9", "is in group 0"),
    ("Groups:\t0", "is in group 0"),
    ("CapEff:\t0000000000000001", "has effective capabilities chown"),
  )
  var others = confined_lines.filter(line => line.cut(':').0 != bad_line.cut(':').0)
  match each("line", "descriptor", "children") {
    "line" => _ = others.remove(each(0..others.size))
    "descriptor" => Fs.denied = [descriptor(each(3, 5))]
    else => Fs.denied = ["{folder}/children"]
  }

  Fs.write_file("{folder}/status", others.join("\n") + "\n{bad_line}")
  (verdict, problems) = outcome_under(Rules { ..tight, allow_writable_code: false })
  expect verdict == :failed and problems.has(problem) and problems.has(`has "/secret" open`)
  expect problems.has(`has a writable and executable mapping of "[heap]"`)
}

test "a program that can't be read is a doubt, even for a role that goes by name" {
  add_thread(10, 10)
  Fs.denied = [path_of(10, 10, "exe")]
  expect outcome_under(unrestricted) == (:inconclusive, ["its program couldn't be read"])
}

test "a thread isn't taken to have exited when there's no telling" {
  add_thread(10, 10)
  add_thread(10, 11)
  Fs.denied = ["", "/stat", "/status"].map(name => "/proc/10/task/11{name}")
  expect outcome_under(unrestricted).0 == :inconclusive
}

test "a child that can't be inspected keeps its parent's service from passing" {
  add_thread(10, 10, [20])
  add_thread(20, 20)
  Process.live_pids = [10, 20]
  expect outcome_under(tight) == (:passed, [])
  Fs.denied = [each("/proc/20/task", "/proc/20/task/20/stat")]
  expect outcome_under(tight) == (:inconclusive, [])
}

test "a process that renames itself during every look is still sampled, and so is its child" {
  add_thread(10, 10, [20])
  add_thread(20, 20)
  Links.disturbances = [
    (:reading("10/exe"), :rename(10, "helper")),
    (:reading("20/exe"), :rename(20, "helper")),
  ]
  expect sweep_from([10]).samples.map(sample => sample.id.pid) == [10, 20]
}

test "a sample that overlaps a rename is taken again" {
  add_thread(10, 10)
  Links.disturbances = [(:reading("exe"), :rename(10, "helper"))]
  name = sweep_from([10]).samples[0].name

  // A look reads five links, so this is the name from the last read of the look before.
  expect name == "helper-{Links.reads - 6}" and Links.reads > 5
}

test "a process whose threads are replaced faster than they're read is a doubt, and not gone" {
  add_thread(10, 10)
  Links.disturbances = [(:reading("exe"), :replace_thread)]
  expect outcome_under(unrestricted)
    == (:inconclusive, ["its mappings couldn't be read", "its program couldn't be read"])
}

test "a sample's time is when it began, and a sweep's is when it ended" {
  add_thread(10, 10)
  Links.disturbances = [(:reading("exe"), :stall)]
  found = sweep_from([10])
  expect proc.now() - 1s < found.ended <= proc.now()
  expect found.samples[0].taken <= found.ended - 1s
}

test "only /dev/null and the auditor's own standard error are left out of the open files" {
  add_auditor()
  add_thread(10, 10)
  (standard_error, similar, name) = each(
    ("pipe:[7]", "pipe:[70]", "pipe"),
    ("socket:[7]", "socket:[8]", "socket"),
    ("/dev/pts/1", "/dev/pts/10", "/dev/pts/10"),
  )
  Links.standard_error = standard_error
  for number, target in [
    "/dev/null",
    standard_error,
    standard_error,
    similar,
    "/dev/nullb0",
    "anon_inode:[io_uring]",
    "/key (deleted)",
  ] {
    Fs.write_file(descriptor(number), target)
  }

  inherited = proc.read_own_status().filters else panic("the auditor's status was written above")
  sample = sweep_from([10], inherited_filters: inherited).samples[0]
  expect sample.threads[0].open_files
    == [name, "/dev/nullb0", "anon_inode:[io_uring]", "/key (deleted)"]
  expect sample.inherited_filters == 1
}

test "the auditor doesn't guess how many filters it runs under" {
  add_auditor()
  Fs.write_file(path_of(auditor_pid, auditor_pid, "status"), "Seccomp:\t2\n")
  expect proc.read_own_status().filters is none
}

test "a descriptor that was closed doesn't hide those after it" {
  add_thread(10, 10)
  Fs.write_file(descriptor(3), "")
  Fs.write_file(descriptor(4), "/file-10")
  expect threads_of(10)[0].open_files == ["/file-10"]
}

test "a thread that exits partway through a look is still judged by its status" {
  add_thread(10, 10)
  add_thread(10, 11)
  io.save("/proc/10/task/11/status", confined_lines.join("\n").replace("Privs:\t1", "Privs:\t0"))
  exit_partway(10, 11)
  expect outcome_under(tight) == (:failed, ["no_new_privs isn't set"])
}

test "standard error is left out whenever it's renamed, and nothing else is" {
  add_thread(10, 10)
  Fs.write_file(descriptor(2), "")
  Links.disturbances = [
    (:after_reads(each(0..18)), :rotate_log),
    (:after_reads(each(0..18)), :rotate_log),
  ]
  for _ in 0..3 {
    thread = threads_of(10)[0]
    expect thread.open_files == ["/file-10"] and not thread.has_unread_files
  }
}

test "a violation counts even if its process exits before the look is over" {
  add_thread(10, 10, [20])
  add_thread(20, 20)
  io.save("/proc/20/task/20/status", confined_lines.join("\n").replace("Privs:\t1", "Privs:\t0"))
  exit_partway(20, 20)
  (verdict, problems) = outcome_under(tight)
  expect verdict == :failed and problems.has("no_new_privs isn't set")
}

test "a mapping counts even if its process exits before the look is over" {
  add_thread(10, 10)
  exit_partway(10, 10)
  expect outcome_under(Rules { ..tight, allow_writable_code: false })
    == (:failed, [`has a writable and executable mapping of "[heap]"`])
}

test "a process fails exactly if its forbidden file was read, whatever cuts across the look" {
  add_auditor([10])
  add_thread(10, 10)
  roles: Map<Text, Role> = Map.of_pairs([
    ("helper", Role { name: "helper", running: tight }),
    ("trusted", Role { name: "trusted*", running: unrestricted }),
  ])
  var audit = Audit.new(Policy { grace: 0s, roles }, proc.now() - 10ms)
  sweep_into(edit audit)

  Fs.write_file(descriptor(4), "/secret")
  start = Links.reads
  change = each(
    Change.exit((10, 10), auditor),
    :reap(10),
    :rename(10, "trusted"),
    :exec(10, "/bin/other"),
    :deny(descriptor(3)),
  )
  Links.disturbances = [
    (:after_reads(start + each(0..7)), change),
    (:after_reads(start + each(0..9)), :close(descriptor(4))),
  ]
  sweep_into(edit audit)
  expect (audit.verdict() == :failed) == Links.shown.has("/secret")
}

type TableNumber = Int where 1 <= it <= 3

test "each thread has its own table's files, and a run of threads that share one reads it once" (
  first: TableNumber,
  others: List<TableNumber>,
) {
  tables = [first] + others
  for at, number in tables {
    FakeThread { pid: 100_000, id: 100_000 + at, open_files: ["/file-{number}"] }.show()
    Links.tables[100_000 + at] = number
  }

  expect threads_of(100_000).map(thread => thread.open_files.join(" "))
    == tables.map(number => "/file-{number}")
  var runs = copy tables
  runs.dedup()
  expect Links.descriptor.calls.count(call => call.args.number == 3) <= runs.size
}

test "a thread that exits partway doesn't hide the files of one that shares its table" {
  add_thread(10, 10)
  FakeThread { pid: 10, id: 11, open_files: ["/file-10"] }.show()
  Links.tables[11] = 10
  exit_partway(10, 10)
  expect threads_of(10)[1].open_files == ["/file-10"]
}

test "a violation is blamed on the program that had it, even if it execs before the look is over" {
  add_auditor([10])
  add_thread(10, 10)
  roles: Map<Text, Role> = Map.of_pairs([
    ("service", Role { program: "/bin/service", running: tight }),
    ("other", Role { program: "/bin/other", running: each(tight, unrestricted) }),
  ])
  var audit = Audit.new(Policy { grace: 0s, roles }, proc.now() - 10ms)
  sweep_into(edit audit)

  // A look reads the program, standard error, the two descriptors, standard error and the program.
  Fs.write_file(descriptor(4), "/secret")
  after_secret = Trigger.after_reads(Links.reads + each(4, 5))
  Links.disturbances = [
    (after_secret, :exec(10, "/bin/other")),
    (after_secret, :close(descriptor(4))),
  ]
  exits_too = each(false, true)
  if exits_too {
    Links.disturbances.push((after_secret, :exit((10, 10), auditor)))
  }

  sweep_into(edit audit)
  expect Links.shown.has("/secret") and Links.shown.has("/bin/other")

  written = report.of(audit, Status {}, Moment.epoch(), "")
  process = written.processes[0]
  expect written.verdict == :failed
  expect process.findings.map(finding => finding.problem) == [`has "/secret" open`]
  expect process.program == "/bin/service" and process.roles == ["service"]
}

fn origins(found: Sweep) -> List<(Pid, Origin)> {
  found.samples.map(sample => (sample.id.pid, sample.origin)).sorted_by(((pid, _)) => pid)
}

test "a child's parent is the process whose thread has it, and only one process was launched" {
  add_thread(10, 10)
  FakeThread { pid: 10, id: 10, born: 30ms }.show_stat()
  add_thread(10, 11, [20], is_zombie: each(false, true))
  add_thread(20, 20, [30])
  add_thread(30, 30)
  add_thread(40, 40)
  add_auditor([10, 40])
  (first, origin) = each<(Pid?, Origin)>((10, :launched), (none, :orphaned))
  expect origins(sweep_from([each(10, 40)], first))
    == [(10, origin), (20, child_of(10, 30ms)), (30, child_of(20)), (40, :orphaned)]
}

test "a child that moves before it's listed is put down to whoever adopted it" {
  add_auditor([10])
  add_thread(10, 10, [20])
  add_thread(20, 20, [30])
  add_thread(30, 30)
  (heir, origin) = each((auditor_pid, Origin.orphaned), (10, child_of(10)))
  Links.disturbances = [(:after_reads(1), :exit((20, 20), (heir, heir)))]
  expect origins(sweep_from([10])) == [(10, :launched), (30, origin)]
}

test "the first process has its launch name, unless its command line shows an exec" {
  add_thread(20, 20)
  (line, expected) = each<(Text, Text?)>(("/bin/helper\0", "helper"), ("./other\0", none))
  FakeThread {
    pid: 10,
    id: 10,
    command_line: line,
    open_files: ["/file-10"],
    children: [20],
  }.show()

  expect sweep_from([10]).samples.map(sample => sample.launch_name) == [expected, none]
  Fs.denied = ["/proc/10/task/10/cmdline"]
  expect sweep_from([10]).samples[0].launch_name == "helper"
}

test "a process outlasts a sweep if any of its threads does, even partway through an exec" {
  add_thread(10, 10, is_zombie: true)
  process = ProcessId { pid: 10, born: 0s }
  expect not proc.is_still_running(process)
  add_thread(10, 11)
  expect proc.is_still_running(process)
    and not proc.is_still_running(ProcessId { pid: 10, born: 10ms })

  FakeThread { pid: 20, id: 20, code: (0, 0), environment_end: 0 }.show_stat()
  expect proc.has_left(20, 20) and proc.is_still_running(ProcessId { pid: 20, born: 0s })
  expect not proc.is_still_running(ProcessId { pid: 30, born: 0s })
}
