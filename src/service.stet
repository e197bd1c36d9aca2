// Launches the service, keeps hold of the processes that it orphans, and stops them all at the end.
import error
import exec
import tasks
import unix { ProcessControl, SignalKind }
import ./proc_text { tick }
import ./sample { Pid, ProcessId }
import ./proc

// How long processes get between SIGTERM and SIGKILL.
const time_to_exit = 2s

// A shutdown counts rounds and not time, so that a stall can't make it give up.
const stopping_rounds = 700
const stopping_pause = 10ms

const listing_attempts = 3

pub type Service {
  child: exec.Child,
  first_pid: Pid,
  pub readonly bystanders: List<Pid>,          // The auditor's children from before the launch.
  pub readonly exit: exec.StopResult? = none,  // How the first process ended, once it has.
}

// A process to stop. `born` is none if /proc won't show it.
data Target { pid: Pid, born: Duration?, is_own_child: Bool }

data Shutdown {
  began: Duration,
  deadlines: Map<Pid, Duration> = Map(),  // For each process that has had its SIGTERM.
  last_deadline: Duration,                // The latest, of those that ran before it began.
}

// The service prints to standard error, so that nothing it says can pass for the report. In a
// session of its own, it doesn't get the terminal's Ctrl-C before the audit has ended.
pub fn launch(program: Setting, arguments: [Text]) -> Service {
  if Exec.adopt_orphans() is :failed(cause) { fail error.other("can't adopt orphans: {cause}") }
  bystanders = list_children()
  :ok(standard_error) =
    Exec.standard_stream(:error) else fail error.other("can't share standard error")
  options = exec.Start { output: :conn(standard_error), error: :inherit, group: :new_session }
  match exec.start(exec.any_program(program, arguments), options) {
    :started(child) => {
      first_pid = Pid.of(Exec.pid(child)) else panic("it has yet to be reaped")
      Service { child, first_pid, bystanders }
    }
    :not_runnable => fail error.other("{program} isn't a program")
    :failed(cause) => fail error.other("can't start {program}: {cause}")
  }
}

// Returns the processes that all the others descend from, or none if the whole service has exited.
pub fn Service.roots(edit self) -> List<Pid>? {
  if @exit is none and Exec.has_ended(@child) { @exit = exec.wait_for_end(@child) }
  roots = list_roots(edit @bystanders)
  if @exit is not none and roots.is_empty() { none } else { roots }
}

// Returns none once the first process has been reaped, since its ID may then be reused.
pub fn Service.first(self) -> Pid? {
  if @exit is none and Exec.pid(@child) == @first_pid { @first_pid } else { none }
}

// Nothing is reaped during the listing, so if it's empty, there are no descendants left.
fn list_roots(edit bystanders: List<Pid>) -> List<Pid> {
  while Exec.reap() is :exited(reaped, _) | :killed(reaped, _) {
    bystanders.retain(pid => pid != reaped)  // Its ID may be reused.
  }

  list_children().filter(pid => not bystanders.has(pid))
}

// A stall, or one of the auditor's threads exiting, can fail a read. That mustn't cost the report.
fn list_children() -> List<Pid> {
  for _ in 0..listing_attempts {
    if proc.read_own_children() is some(children) { return children }
  }

  fail error.other("can't list its own children in /proc")
}

pub fn Service.stop(take self) {
  @stop_each() catch cause {
    Log.line("hardened: some of the service may still be running: {cause}")
    if @exit is none {
      // Dropping the first process kills its whole group.
      _ = Exec.signal(@child, :term, group: true)
      _ = tasks.sleep(time_to_exit)
    }
  }
}

// A process that's missed as it moves to a new parent is found in a later round.
fn Service.stop_each(edit self) {
  // Births are rounded down to a tick, so it takes a new tick to tell who came later.
  began = proc.now().round_down(tick) + tick
  _ = tasks.sleep(max(began - proc.now(), 0s))

  var shutdown = Shutdown { began, last_deadline: began + time_to_exit }
  for _ in 0..stopping_rounds {
    roots = @roots() else return

    // The newest comes first, and before its children are listed, as it may be about to hand over
    // to one of them. An older one's are listed first, since they move when it exits.
    for pid in roots.reversed() {
      root = Target { pid, born: read_birth(pid), is_own_child: true }
      if shutdown.is_late(root) {
        shutdown.press(root)
        for target in root.descendants() { shutdown.press(target) }
      } else {
        for target in [root] + root.descendants() { shutdown.press(target) }
      }
    }

    _ = tasks.sleep(stopping_pause)
  }

  fail error.other("it outlived SIGKILL")
}

fn Shutdown.is_late(self, target: Target) -> Bool { target.born is some(born) and born >= @began }

// A process that's started during the shutdown may be saving its parent's state. So it's only asked
// to exit once it's orphaned, and it's killed when the time of all the others is up.
fn Shutdown.press(edit self, target: Target) {
  is_late = @is_late(target)
  if not @deadlines.has(target.pid) and (target.is_own_child or not is_late) {
    // If it can't be reached yet, it's tried again, at the latest as the auditor's own child.
    if not target.signal(:term) and not target.is_own_child { return }
    _ = target.signal(:cont)  // A stopped process can't act on it.
    @deadlines[target.pid] = proc.now() + time_to_exit
    if not is_late { @last_deadline = @deadlines[target.pid] }
  }

  deadline = if is_late { @last_deadline } else { @deadlines[target.pid] }
  if proc.now() >= deadline { _ = target.signal(:kill) }
}

fn Target.descendants(self) -> List<Target> {
  born = @born else return []
  descendants_of(ProcessId { pid: @pid, born })
    .map(id => Target { pid: id.pid, born: id.born, is_own_child: false })
}

// Returns whether it was sent. The ID of the auditor's own child can't be reused until the auditor
// reaps it, but any other's can.
fn Target.signal(self, kind: SignalKind) -> Bool {
  if @pid == 1 { fail error.other("/proc lists init as part of the service") }
  if @is_own_child { return ProcessControl.signal(@pid, kind) is :done }
  @born is some(born) and ProcessControl.signal_exact(@pid, born / tick, kind) is :done
}

// Lists parents before their children. These get signals, so it leaves out any that it can't tell
// from a stranger with a reused ID.
fn descendants_of(ancestor: ProcessId) -> List<ProcessId> {
  var waiting: List<ProcessId> = [ancestor], found = List<ProcessId>()
  while waiting.pop() is some(parent) {
    children = proc.find_children(parent.pid).filter_map(pid => {
      stat = try proc.read_stat(pid, pid)
      if stat.parent == parent.pid { ProcessId { pid, born: stat.born } } else { none }
    })

    if children.is_empty() or read_birth(parent.pid) != parent.born { continue }
    waiting.extend(children)
    found.extend(children)
  }

  found
}

// Returns none if /proc won't show the process.
fn read_birth(pid: Pid) -> Duration? { proc.read_stat(pid, pid)?.born }
