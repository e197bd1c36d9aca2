// Launches the service, keeps hold of the processes that it orphans, and stops them all at the end.
import error
import exec
import system { FsError }
import ./sample { Pid }

// How long processes get between SIGTERM and SIGKILL.
const time_to_exit = 2s

const listing_attempts = 3

pub type Service {
  child: exec.Child,
  pub readonly exit: exec.StopResult? = none,  // How the first process ended, once it has.
}

// The service prints to standard error, so that nothing it says can pass for the report. In a
// session of its own, it doesn't get the terminal's Ctrl-C before the audit has ended.
pub fn launch(program: Setting, arguments: [Text]) -> Service {
  if Exec.adopt_orphans() is :failed(cause) { fail error.other("can't adopt orphans: {cause}") }
  :ok(standard_error) =
    Exec.standard_stream(:error) else fail error.other("can't share standard error")
  options = exec.Start { output: :conn(standard_error), error: :inherit, group: :new_session }
  match exec.start(exec.any_program(program, arguments), options) {
    :started(child) => Service { child }
    :not_runnable => fail error.other("{program} isn't a program")
    :failed(cause) => fail error.other("can't start {program}: {cause}")
  }
}

// Returns the processes that all the others descend from, or none if the whole service has exited.
pub fn Service.roots(edit self) -> List<Pid>? {
  if @exit is none and Exec.has_ended(@child) { @exit = exec.wait_for_end(@child) }

  // An orphan that has exited may have left others since the listing, so that's not yet the end.
  orphans = list_orphans() catch cause {
    fail error.other("can't list the service's orphans: {cause}")
  }

  reaped = reap_orphans()
  if @exit is not none and orphans.is_empty() and reaped == 0 { return none }

  // The first process's ID is 0 once it's gone.
  ([Exec.pid(@child)] + orphans).filter_map(pid => Pid.of(pid))
}

// A listing fails as :busy if it takes over a second, even if that's only because the auditor was
// suspended meanwhile. A stall should cost coverage, and not the whole report.
fn list_orphans() -> List<Int> fails FsError {
  for _ in 0..listing_attempts {
    match Exec.adopted() {
      :ok(orphans) => return orphans
      :failed(:busy) => {}
      :failed(cause) => fail cause
    }
  }

  fail FsError.busy
}

fn reap_orphans() -> Int {
  var count = 0
  while Exec.reap() is :exited(_, _) | :killed(_, _) { count += 1 }
  count
}

pub fn Service.stop(take self) {
  if @exit is none { _ = exec.stop(@child, :term, time_to_exit) }
  stop_orphans() catch cause {
    Log.line("hardened: some of the service may still be running: {cause}")
  }

  _ = reap_orphans()
}

// A stall can cut this short, as in `list_orphans`. There's just one more try, since :busy can also
// mean that a process outlived SIGKILL, which takes seconds to find out.
fn stop_orphans() fails FsError {
  exec.stop_adopted(:term, time_to_exit) catch cause {
    if cause != :busy { fail cause }
    exec.stop_adopted(:term, time_to_exit)
  }
}
