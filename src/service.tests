import exec { FakeExec, Orphan, Script, Scripts }
import system { FakeDisk, FakeLog }
import unix { FakeProcess, Process, SignalKind }

with Exec, Scripts = FakeExec.new(),
  Log = FakeLog.new(),
  Process, ProcessControl = FakeProcess.new(),
  Fs, Disk, FileInfo, FileControl = FakeDisk.new()

const own_threads = "/proc/4242/task"

fn set_children(pids: Str) { Fs.write_file("{own_threads}/4242/children", pids) }

// The first process has exited, and left process 77 behind. The auditor already had process 5.
fn launch_daemon() -> Service {
  Exec.register("daemon", Script {})
  set_children("5 77 ")
  Process.live_pids = [5, 77, 78]
  command = exec.any_program("daemon", [])
  :started(child) = exec.start(command, exec.Start {}) else fail error.other("it didn't start")
  Service { child, bystanders: [5] }
}

fn signals_sent() -> List<(Int, SignalKind)> {
  Process.sent_signals.map(sent => (sent.pid, sent.what))
}

test "the service has ended once only bystanders are left" {
  var running = launch_daemon()
  expect running.roots() == [77]
  set_children("5 ")
  expect running.roots() is none
}

test "a process that reuses the first one's ID isn't taken for it" {
  var running = launch_daemon()
  expect running.first_pid() == Exec.pid(running.child)
  _ = running.roots()
  expect running.exit is not none and running.first_pid() is none
}

test "a process that reuses a bystander's ID is audited" {
  var running = launch_daemon()
  Exec.orphans.push(Orphan { pid: 5 })
  expect running.roots() == [5, 77]
}

test "a stall while the orphans are being listed doesn't end the audit" {
  var running = launch_daemon()
  for _ in 0..each(1, 2) { Fs.list.answer_next(:timed_out) }
  expect running.roots() == [77]
}

test "orphans that can't be listed are an error, and never the end of the service" {
  var running = launch_daemon()
  Fs.denied = [own_threads + each("", "/4242/children")]
  expect running.roots() fails e and "{e}" == "can't list its own children in /proc"
}

test "each orphan is asked once, and so is one that it leaves" {
  _ = launch_daemon()
  var bystanders: List<Pid> = [5]
  _ = tasks.all(
    () => stop_orphans(edit bystanders),
    () => {
      for children in ["5 78 ", "5 "] {
        _ = tasks.sleep(900ms)
        set_children(children)
      }
    },
  )
  expect signals_sent() == [(77, :term), (78, :term)]
}

test "a stall during the shutdown leaves no orphan running" {
  _ = launch_daemon()
  var bystanders: List<Pid> = [5]
  Fs.list.answer_next(:timed_out)
  _ = tasks.all(
    () => stop_orphans(edit bystanders),
    () => {
      _ = tasks.sleep(15ms)
      Process.time_asleep += 1h
      _ = tasks.sleep(10ms)
      set_children("5 ")
    },
  )
  expect signals_sent() == [(77, :term), (77, :kill)]
}

test "warns once if the orphans can't be stopped" {
  running = launch_daemon()
  (denied, cause) =
    each(("/none", "it outlived SIGKILL"), (own_threads, "can't list its own children in /proc"))
  Fs.denied = [denied]
  running.stop()
  expect Log.lines == ["hardened: some of the service may still be running: {cause}"]
}

test "init is never signaled" {
  running = launch_daemon()
  set_children("1 ")
  running.stop()
  expect signals_sent() == [] and Log.lines.size == 1
}
