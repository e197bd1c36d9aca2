// Audits drawn services through /proc, on a made-up kernel that forks, execs and moves files.
import system { FakeDisk }
import tasks
import unix { FakeProcess, Process }
import ./audit { Audit }
import ./execs { Launch }
import ./fake_proc { FakeLinks, FakeThread, auditor_pid, forked_flag, show_children, show_exit }
import ./links { Links }
import ./policy { Policy, Role, unrestricted }
import ./proc
import ./sample { Pid, Sweep }
import ./sampler { Sampler }
import ./tree { Roots }

const first_pid = 10

data Task {
  parent: Pid,
  born: Duration,
  name: Text = "",
  file: Int = 0,
  exec_path: Text = "",
  exec_number: Int = 0,
  has_yet_to_exec: Bool = false,
}

data Kernel {
  files: List<Text> = ["/srv/a", "/srv/b"],  // The path that /proc shows for each.
  tasks: Map<Pid, Task> = Map(),
  next_pid: Pid = first_pid,
  execs: Int = 0,
}

with Process = FakeProcess.new(),
  Fs, Disk, FileInfo, FileControl = FakeDisk.new(),
  Links = FakeLinks {}

fn Kernel.children_of(self, parent: Pid) -> List<Pid> {
  @tasks.keys().filter(pid => @tasks[pid].parent == parent)
}

fn Kernel.show_children(self, pid: Pid) { show_children(pid, pid, @children_of(pid)) }

fn Kernel.show(self, pid: Pid) {
  task = @tasks[pid]
  FakeThread {
    pid,
    id: pid,
    name: task.name,
    parent: task.parent,
    flags: if task.has_yet_to_exec { forked_flag } else { 0 },
    born: task.born,
    stack_start: 16 * task.exec_number,
    command_line: "{task.exec_path}\0",
    program: @files[task.file],
    inode: task.file,
    open_files: ["/dev/null"],
    children: @children_of(pid),
  }.show()

  @show_children(task.parent)
}

fn Kernel.fork(edit self, parent: Pid) -> Pid {
  pid = @next_pid
  @next_pid += 1
  born = proc.now()
  model = copy (@tasks.get(parent) else Task { parent, born })
  @tasks[pid] = Task { ..model, parent, born, has_yet_to_exec: true }
  @show(pid)
  pid
}

// `path` is the file's own, or a link's.
fn Kernel.exec(edit self, pid: Pid, file: Int, path: Str) {
  @execs += 1
  @tasks[pid] = Task {
    ..@tasks[pid],
    name: path.cut_last('/').1 else path,
    file,
    exec_path: path,
    exec_number: @execs,
    has_yet_to_exec: false,
  }

  @show(pid)
}

fn Kernel.exit(edit self, pid: Pid) {
  task = @tasks.swap_remove(pid) else panic("it's alive")
  show_exit(pid, pid)
  for child in @children_of(pid) {
    @tasks[child].parent = auditor_pid
    @show(child)
  }

  @show_children(pid)
  @show_children(task.parent)
}

fn Kernel.move_file(edit self, file: Int, path: Str) {
  @files[file] = path
  for pid, _ in @tasks { @show(pid) }
}

// The first process runs file 0.
fn launch(path: Str) -> Kernel {
  var kernel = Kernel {}
  kernel.exec(kernel.fork(auditor_pid), 0, path)
  kernel
}

data Auditor { sampler: Sampler, audit: Audit }

fn Auditor.new(kernel: Kernel, roles: [(Text, Role)]) -> Auditor {
  Auditor {
    sampler: Sampler(Launch(kernel.tasks[first_pid].exec_path, []), 0),
    audit: Audit.new(Policy { grace: 200ms, roles: Map.of_pairs(roles) }, proc.now()),
  }
}

fn Auditor.sweep(edit self) -> Sweep {
  pids = proc.read_own_children() else panic("the kernel shows them")
  found = @sampler.sweep(Roots { pids, first: first_pid, bystanders: [] }, @audit)
  @audit.add_sweep(found)
  found
}

type Pick = Int where 0 <= it <= 3  // One of the processes that are alive.
type Slot = Int where 0 <= it <= 1  // One of the two files that are installed.

type Event = fork(Pick) | exit(Pick) | exec(Pick, Slot) | replace(Slot) | move(Slot) | sweep

test "a process has the path that it or its forebear exec'd, whatever has become of the file" (
  events: [Event; 12],
) {
  var kernel = launch("/srv/a"), installed = [0, 1]
  var auditor = Auditor(kernel, [("any", Role { name: "*", running: unrestricted })])
  for at, event in [Event.sweep] + events[..] + [Event.sweep] {
    pids = kernel.tasks.keys()
    match event {
      :fork(pick) => _ = kernel.fork(pids[pick % pids.size])
      :exit(pick) => if pids.size > 1 { kernel.exit(pids[pick % pids.size]) }
      :exec(pick, slot) =>
        kernel.exec(pids[pick % pids.size], installed[slot], kernel.files[installed[slot]])
      :replace(slot) => {
        path = copy kernel.files[installed[slot]]
        kernel.move_file(installed[slot], "{path} (deleted)")
        installed[slot] = kernel.files.size
        kernel.files.push(path)
      }
      :move(slot) => kernel.move_file(installed[slot], "/old/{at}")
      :sweep => {}
    }

    // A path has to be seen to be kept.
    if event is not :sweep | :exec(_, _) { continue }
    samples = auditor.sweep().samples
    expect samples.size == kernel.tasks.size
    for sample in samples {
      expect sample.program == kernel.tasks[sample.id.pid].exec_path
    }
  }
}

type Name = quick | slow | odd
type Step = Int where 0 <= it <= 3

// The first process is launched by this name, and runs /srv/slow. It takes each of `names` in turn,
// and is sampled under each.
fn periods(
  roles: [(Text, Role)],
  launched: Name,
  execs_at_once: Bool,
  names: [Name],
) -> List<Duration> {
  var kernel = launch("./{launched.name}"), auditor = Auditor(kernel, roles)
  kernel.move_file(0, "/srv/slow")
  if execs_at_once { kernel.exec(first_pid, 0, "/srv/slow") }
  names.map(name => {
    kernel.tasks[first_pid].name = name.name
    kernel.show(first_pid)
    id = auditor.sweep().samples[0].id
    auditor.audit.processes[id].grace
  })
}

test "until it execs, the first process never gets longer than if it had kept its name" (
  own: [Step; 2],
  is_by_program: Bool,
  launched: Name,
  names: [Name; 3],
) {
  slow = Role { name: "slow", grace: own[0] * 1s, running: unrestricted }
  roles: List<(Text, Role)> = [
    ("slow", if is_by_program { Role { ..slow, name: none, program: "/srv/slow" } } else { slow }),
    ("quick", Role { name: "quick", grace: own[1] * 1s, running: unrestricted }),
  ]
  honest = periods(roles, launched, false, [launched])[0]
  as_its_file = periods(roles, :slow, false, names)
  expect periods(roles, launched, false, names) == as_its_file.map(period => min(period, honest))
  expect periods(roles, launched, true, names) == as_its_file
}

// After a pause, a worker starts, or the oldest exits, or the oldest exits and then another starts.
type Turn = start | stop | relieve
data Shift { pause_ms: u8, turn: Turn }

// The workers that existed from this time until the next change.
data Crew { since: Duration, pids: List<Pid> }

fn work(shifts: [Shift]) -> List<Crew> {
  var kernel = launch("/srv/a"), pids = List<Pid>(), crews = List<Crew>()
  for Shift { pause_ms, turn } in shifts {
    _ = tasks.sleep(pause_ms * 1ms)
    if turn is not :start and not pids.is_empty() { kernel.exit(pids.remove(0)) }
    if turn is not :stop {
      pid = kernel.fork(first_pid)
      kernel.exec(pid, 1, "/srv/b")
      pids.push(pid)
    }

    crews.push(Crew { since: proc.now(), pids })
  }

  crews
}

// Also returns when each sweep began and ended.
fn watch_workers(limit: Step) -> (Audit, List<(Duration, Duration)>) {
  var auditor = Auditor(launch("/srv/a"), [
    ("supervisor", Role { program: "/srv/a", running: unrestricted }),
    ("worker", Role { program: "/srv/b", grace: 0s, max_running: limit, running: unrestricted }),
  ])
  var sweeps = List<(Duration, Duration)>()
  for _ in 0..8 {
    began = proc.now()
    sweeps.push((began, auditor.sweep().ended))
  }

  (auditor.audit, sweeps)
}

test "a limit is broken only by workers that existed together, and always through a whole sweep" (
  shifts: [Shift; 10],
) {
  limit = each(1, 2)
  (crews, (audit, sweeps)) = tasks.all(() => work(shifts), () => watch_workers(limit))
  for id, _ in audit.processes {
    if audit.process_verdict(id) is :failed {
      expect crews.any(crew => crew.pids.find(id.pid) is some(elders) and elders >= limit)
    }
  }

  for (began, ended) in sweeps {
    before = crews.last_where(crew => crew.since < began) else continue
    after = crews.last_where(crew => crew.since <= ended) else continue
    if before.pids.count(pid => after.pids.has(pid)) > limit { expect audit.verdict() == :failed }
  }
}
