import exec { FakeExec, Orphan, Script, Scripts }
import system { FakeLog }

with Exec, Scripts = FakeExec.new(), Log = FakeLog.new()

// The first process has exited, and left process 77 behind.
fn launch_daemon() -> Service {
  Exec.register("daemon", Script {})
  Exec.orphans.push(Orphan { pid: 77, is_running: true })
  expect Exec.adopt_orphans() is :done
  command = exec.any_program("daemon", [])
  :started(child) = exec.start(command, exec.Start {}) else fail error.other("it didn't start")
  Service { child }
}

test "a stall while the orphans are being listed doesn't end the audit" {
  var running = launch_daemon()
  for _ in 0..each(1, 2) { Exec.adopted.answer_next(:failed(:busy)) }
  expect running.roots() == [77]
}

test "orphans that can't be listed are an error, and never the end of the service" {
  var running = launch_daemon()
  (cause, times) = each((FsError.busy, 3), (:too_many, 1))
  for _ in 0..times { Exec.adopted.answer_next(:failed(cause)) }
  expect running.roots() fails e and "{e}" == "can't list the service's orphans: {cause}"
}

test "a stall during the shutdown leaves no orphan running" {
  running = launch_daemon()
  Exec.adopted.answer_next(:failed(:busy))
  running.stop()
  expect not Exec.orphans.any(orphan => orphan.is_running)
  expect Log.lines == []
}

test "warns once if the orphans can't be stopped" {
  running = launch_daemon()
  (cause, times) = each((FsError.busy, 2), (:too_many, 1))
  for _ in 0..times { Exec.adopted.answer_next(:failed(cause)) }
  running.stop()
  expect Log.lines == ["hardened: some of the service may still be running: {cause}"]
}
