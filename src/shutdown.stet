// Stops the service. Each round lists its processes afresh, and treats each by when it was born:
// - One from before the shutdown is asked to exit, and is killed if it outlasts `time_to_exit`.
// - One that's born during it may be saving its parent's state, so it's only asked once it's
//   orphaned. It's killed when the time of all the others is up.
part of service

// How long processes get between SIGTERM and SIGKILL.
const time_to_exit = 2s

// How much longer the auditor waits before it gives up. That's for SIGKILL to take effect, and for
// a process that couldn't be asked at first to have its own `time_to_exit`.
const time_to_spare = 5s

// A shutdown counts rounds and not time, so that a stall can't make it give up.
const stopping_pause = 10ms
const stopping_rounds = (time_to_exit + time_to_spare) / stopping_pause

// A process to stop. `born` is none if /proc won't show it.
data Target { pid: Pid, born: Duration?, is_own_child: Bool }

data Shutdown {
  began: Duration,
  deadlines: Map<Pid, Duration> = Map(),  // For each process that has been asked to exit.
  last_deadline: Duration,                // The latest, of those that ran before it began.
}

pub fn Service.stop(take self) {
  @stop_each() catch cause {
    Log.line("hardened: some of the service may still be running: {cause}")
    if @exit is none {
      // Dropping the first process kills its whole group.
      _ = Exec.signal(@child, :term, group: true)
      _ = tasks.sleep(time_to_exit)
    }
  }
}

// A process that's missed as it moves to a new parent is found in a later round.
fn Service.stop_each(edit self) {
  // Births are rounded down to a tick, so it takes a new tick to tell who came later.
  began = proc.now().round_down(tick) + tick
  _ = tasks.sleep(max(began - proc.now(), 0s))

  var shutdown = Shutdown { began, last_deadline: began + time_to_exit }
  for _ in 0..stopping_rounds {
    roots = @roots() else return

    // The newest comes first, and before its children are listed, as it may be about to hand over
    // to one of them. An older one's are listed first, since they move when it exits.
    for pid in roots.reversed() {
      root = Target { pid, born: read_birth(pid), is_own_child: true }
      if shutdown.was_born_during(root) {
        shutdown.ask_or_kill(root)
        for target in root.descendants() { shutdown.ask_or_kill(target) }
      } else {
        for target in [root] + root.descendants() { shutdown.ask_or_kill(target) }
      }
    }

    _ = tasks.sleep(stopping_pause)
  }

  fail error.other("it outlived SIGKILL")
}

fn Shutdown.ask_or_kill(edit self, target: Target) {
  if not @deadlines.has(target.pid) and not @is_left_alone(target) { @ask_to_exit(target) }
  if @deadline_of(target) is some(deadline) and proc.now() >= deadline { _ = target.signal(:kill) }
}

fn Shutdown.was_born_during(self, target: Target) -> Bool {
  target.born is some(born) and born >= @began
}

// An orphan becomes the auditor's own child.
fn Shutdown.is_left_alone(self, target: Target) -> Bool {
  @was_born_during(target) and not target.is_own_child
}

fn Shutdown.ask_to_exit(edit self, target: Target) {
  // If it can't be reached yet, it's tried again, at the latest as the auditor's own child.
  if not target.signal(:term) and not target.is_own_child { return }
  _ = target.signal(:cont)  // A stopped process can't act on it.
  deadline = proc.now() + time_to_exit
  @deadlines[target.pid] = deadline
  if not @was_born_during(target) { @last_deadline = deadline }
}

// One from before the shutdown has none until it has been asked, so it's never killed unwarned.
fn Shutdown.deadline_of(self, target: Target) -> Duration? {
  if @was_born_during(target) { @last_deadline } else { @deadlines.get(target.pid) }
}

fn Target.descendants(self) -> List<Target> {
  born = @born else return []
  descendants_of(ProcessId { pid: @pid, born })
    .map(id => Target { pid: id.pid, born: id.born, is_own_child: false })
}

// Returns whether it was sent. The ID of the auditor's own child can't be reused until the auditor
// reaps it, but any other's can.
fn Target.signal(self, kind: SignalKind) -> Bool {
  if @pid == 1 { fail error.other("/proc lists init as part of the service") }
  if @is_own_child { return ProcessControl.signal(@pid, kind) is :done }
  @born is some(born) and ProcessControl.signal_exact(@pid, born / tick, kind) is :done
}

// Lists parents before their children. These get signals, so it leaves out any that it can't tell
// from a stranger with a reused ID.
fn descendants_of(ancestor: ProcessId) -> List<ProcessId> {
  var waiting: List<ProcessId> = [ancestor], found = List<ProcessId>()
  while waiting.pop() is some(parent) {
    children = proc.find_children(parent.pid).filter_map(pid => {
      stat = try proc.read_stat(pid, pid)
      if stat.parent == parent.pid { ProcessId { pid, born: stat.born } } else { none }
    })

    if children.is_empty() or read_birth(parent.pid) != parent.born { continue }
    waiting.extend(children)
    found.extend(children)
  }

  found
}

// Returns none if /proc won't show the process.
fn read_birth(pid: Pid) -> Duration? { proc.read_stat(pid, pid)?.born }
