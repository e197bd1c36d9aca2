// Launches the service, keeps hold of the processes that it orphans, and stops them all at the end.
import error
import exec
import tasks
import unix { ProcessControl, SignalKind }
import ./proc
import ./proc_text { tick }
import ./sample { Pid, ProcessId }

part shutdown

const listing_attempts = 3

pub type Service {
  child: exec.Child,
  first_pid: Pid,
  pub readonly bystanders: List<Pid>,          // The auditor's children from before the launch.
  pub readonly exit: exec.StopResult? = none,  // How the first process ended, once it has.
}

// The service prints to standard error, so that nothing it says can pass for the report. In a
// session of its own, it doesn't get the terminal's Ctrl-C before the audit has ended.
pub fn launch(program: Setting, arguments: [Text]) -> Service {
  if Exec.adopt_orphans() is :failed(cause) { fail error.other("can't adopt orphans: {cause}") }
  bystanders = list_children()
  :ok(standard_error) =
    Exec.standard_stream(:error) else fail error.other("can't share standard error")
  options = exec.Start { output: :conn(standard_error), error: :inherit, group: :new_session }
  match exec.start(exec.any_program(program, arguments), options) {
    :started(child) => {
      first_pid = Pid.of(Exec.pid(child)) else panic("it has yet to be reaped")
      Service { child, first_pid, bystanders }
    }
    :not_runnable => fail error.other("{program} isn't a program")
    :failed(cause) => fail error.other("can't start {program}: {cause}")
  }
}

// Returns the processes that all the others descend from, or none if the whole service has exited.
pub fn Service.roots(edit self) -> List<Pid>? {
  if @exit is none and Exec.has_ended(@child) { @exit = exec.wait_for_end(@child) }
  roots = list_roots(edit @bystanders)
  if @exit is not none and roots.is_empty() { none } else { roots }
}

// Returns none once the first process has been reaped, since its ID may then be reused.
pub fn Service.first(self) -> Pid? {
  if @exit is none and Exec.pid(@child) == @first_pid { @first_pid } else { none }
}

// Nothing is reaped during the listing, so if it's empty, there are no descendants left.
fn list_roots(edit bystanders: List<Pid>) -> List<Pid> {
  while Exec.reap() is :exited(reaped, _) | :killed(reaped, _) {
    bystanders.retain(pid => pid != reaped)  // Its ID may be reused.
  }

  list_children().filter(pid => not bystanders.has(pid))
}

// A stall, or one of the auditor's threads exiting, can fail a read. That mustn't cost the report.
fn list_children() -> List<Pid> {
  for _ in 0..listing_attempts {
    if proc.read_own_children() is some(children) { return children }
  }

  fail error.other("can't list its own children in /proc")
}
