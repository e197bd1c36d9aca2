import exec { FakeExec, Orphan, Script, Scripts }
import sim
import system { FakeDisk, FakeLog }
import unix { FakeProcess, Process, SignalKind, first_child_pid }
import ./fake_proc { FakeThread, auditor_pid, show_children }

with Exec, Scripts = FakeExec.new(),
  Log = FakeLog.new(),
  Process, ProcessControl = FakeProcess.new(),
  Fs, Disk, FileInfo, FileControl = FakeDisk.new()

const own_threads: Text = "/proc/{auditor_pid}/task"

fn set_children(pids: [Pid]) { show_children(auditor_pid, auditor_pid, pids) }

// The first process has exited, and left process 77 behind. The auditor already had process 5.
fn launch_daemon() -> Service {
  Exec.register("daemon", Script {})
  set_children([5, 77])
  Process.live_pids = [5, 77, 78]
  command = exec.any_program("daemon", [])
  :started(child) = exec.start(command, exec.Start {}) else fail error.other("it didn't start")
  Service { first_pid: first_child_pid, child, bystanders: [5] }
}

fn signals_sent() -> List<(Int, SignalKind)> {
  Process.sent_signals.map(sent => (sent.pid, sent.what))
}

test "the service has ended once only bystanders are left" {
  var running = launch_daemon()
  expect running.roots() == [77]
  set_children([5])
  expect running.roots() is none
}

test "a process that reuses the first one's ID isn't taken for it" {
  var running = launch_daemon()
  expect running.first() == Exec.pid(running.child)
  _ = running.roots()
  expect running.exit is not none and running.first() is none
}

test "a process that reuses a bystander's ID is audited" {
  var running = launch_daemon()
  Exec.orphans.push(Orphan { pid: 5 })
  expect running.roots() == [5, 77]
}

test "a stall while the orphans are being listed doesn't end the audit" {
  var running = launch_daemon()
  for _ in 0..each(1, 2) { Fs.list.answer_next(:timed_out) }
  expect running.roots() == [77]
}

test "orphans that can't be listed are an error, and never the end of the service" {
  var running = launch_daemon()
  Fs.denied = [own_threads + each("", "/{auditor_pid}/children")]
  expect running.roots() fails e and "{e}" == "can't list its own children in /proc"
}

test "each orphan is asked once, and so is one that it leaves" {
  var running = launch_daemon()
  _ = tasks.all(
    () => running.stop_each(),
    () => {
      _ = tasks.sleep(900ms)
      set_children([5, 78])
      _ = tasks.sleep(900ms)
      set_children([5])
    },
  )
  expect signals_sent() == [(77, :term), (77, :cont), (78, :term), (78, :cont)]
}

test "a stall during the shutdown leaves no orphan running" {
  var running = launch_daemon()
  Fs.list.answer_next(:timed_out)
  _ = tasks.all(
    () => running.stop_each(),
    () => {
      _ = tasks.sleep(50ms)
      Process.time_asleep += 1h
      _ = tasks.sleep(20ms)
      set_children([5])
    },
  )
  expect signals_sent() == [(77, :term), (77, :cont), (77, :kill)]
}

test "warns once if the orphans can't be stopped" {
  running = launch_daemon()
  (denied, cause) =
    each(("/none", "it outlived SIGKILL"), (own_threads, "can't list its own children in /proc"))
  Fs.denied = [denied]
  running.stop()
  expect Log.lines == ["hardened: some of the service may still be running: {cause}"]
}

test "the first process's group is asked, and has its time, even if /proc can't be listed" {
  Exec.register("server", Script { steps: [:sleep(1h)], ignores_signals: true })
  :started(child) = exec.start(exec.any_program("server", []), exec.Start { group: :new_session })
    else panic("it's registered")
  began = proc.now()
  Service { first_pid: first_child_pid, child, bystanders: [] }.stop()
  expect Exec.signals.first() == :term and proc.now() >= began + 2s and Log.lines.size == 1
}

test "a process that reuses the ID of a listed child or its parent isn't signaled" {
  running = launch_daemon()
  show_members([
    Member { pid: 77, parent: auditor_pid, reaction: :ignores },
    Member { pid: 78, parent: 77, reaction: :ignores },
  ])
  if each(true, false) {
    FakeThread { pid: 78, id: 78, parent: 5 }.show_stat()
  } else {
    expect descendants_of(ProcessId { pid: 77, born: 10ms }) == []
    Process.start_times[78] = 1
  }

  running.stop()
  expect signals_sent().map(((pid, _)) => pid).all(pid => pid == 77)
}

test "a process that its SIGTERM didn't reach isn't killed" {
  running = launch_daemon()
  show_members([
    Member { pid: 77, parent: auditor_pid, reaction: :ignores },
    Member { pid: 78, parent: 77, reaction: :ignores },
  ])
  ProcessControl.signal_exact.answer_next(:failed(:other))
  running.stop()
  expect signals_sent().first_where(((pid, _)) => pid == 78) == (78, :term)
}

test "init is never signaled" {
  running = launch_daemon()
  set_children([1])
  running.stop()
  expect signals_sent() == [] and Log.lines.size == 1
}

// What a process does at SIGTERM. One that saves takes 1.9 s, and may start a helper to do it.
type Reaction = exits | saves | saves_by_helper | ignores

// Its parent is that many places before it, or else is the auditor.
data Plan { parent: Int where 1 <= it <= 3, reaction: Reaction }

data Member {
  pid: Pid,
  parent: Pid,
  reaction: Reaction,
  born: Duration = 0s,
  asked: Duration? = none,
  exited: Duration? = none,
}

fn show_members(members: [Member]) {
  alive = members.filter(member => member.exited is none)
  Process.live_pids = [5] + alive.map(member => Int(member.pid))
  set_children([5] + children_among(alive, auditor_pid))
  for Member { pid, parent, born, .. } in alive {
    FakeThread { pid, id: pid, parent, born, children: children_among(alive, pid) }.show()
  }
}

fn children_among(members: [Member], parent: Pid) -> List<Pid> {
  members.filter(member => member.parent == parent).map(member => member.pid)
}

// Plays the kernel and the processes, and returns when the last one exited. Fails if one is asked
// late or twice, is killed early, or loses its helper.
fn play(at_end: [Member], ended: Duration) -> Duration {
  var members = copy at_end, delivered = 0
  while members.any(member => member.exited is none) {
    _ = tasks.sleep(5ms)
    now = proc.now()
    expect now < ended + 2100ms
    before = copy members
    for (pid, signal) in signals_sent()[delivered..] {
      delivered += 1
      at = members.find_where(member => member.pid == pid) else panic("it isn't in the service")
      target = copy members[at]
      if signal is :term {
        expect target.asked is none and target.born <= ended and now < ended + 50ms
        members[at].asked = now
        if target.reaction is :saves_by_helper {
          members.push(Member { pid: pid + 100, parent: pid, reaction: :exits, born: now })
        }
      } else if signal is :kill {
        expect target.asked is some(asked) and now - asked >= 2s
        members[at].exited = now
      }
    }

    for member in copy members {
      asked = member.asked else continue
      if member.reaction is :exits or (member.reaction is not :ignores and now >= asked + 1900ms) {
        for edit leaving in members {
          if leaving.pid % 100 == member.pid { leaving.exited = leaving.exited else now }
        }
      }
    }

    gone = members.filter(member => member.exited is not none).map(member => member.pid)
    for edit member in members {
      if gone.has(member.parent) { member.parent = auditor_pid }
    }

    if members != before { show_members(members) }
  }

  proc.now()
}

test "each process of any tree is asked at once, and has two seconds, and none is left" (
  plans: [Plan; 5],
) {
  set_time_limit(120s)
  sim.set_max_delay(0ms)
  var running = some(launch_daemon())
  var members = List<Member>()
  for at, Plan { parent, reaction } in plans {
    members.push(Member {
      pid: 70 + at,
      parent: if parent > at { auditor_pid } else { 70 + at - parent },
      reaction,
    })
  }

  show_members(members)
  _ = tasks.sleep(each(1s, 1001ms))
  ended = proc.now()
  (returned, last_exit) = tasks.all(
    () => {
      (running.take() else panic("it's stopped once")).stop()
      proc.now()
    },
    () => play(members, ended),
  )
  expect last_exit <= returned <= last_exit + 20ms and Log.lines.is_empty()
}
