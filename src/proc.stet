// Reads one thing at a time from /proc. A thread is named by its process's ID and then its own.
// Processes keep running meanwhile, so any read may fail just because a thread has left its
// program, by an exit or an exec. `has_left` tells that from a live thread that can't be read.
import io
import unix { Process }
import ./links { Links }
import ./proc_text { Stat }
import ./sample { CommandLine, Image, Pid, ProcessId }
import ./status { Status }

// How often to ask whether a thread exists, before there's no telling.
const lookup_attempts = 3

// Uses the clock that the kernel gives a process's time of birth by.
pub fn now() -> Duration { Process.read_clock(:since_boot) / 1000 * 1us }

// Shows the filters and other restrictions that the service gets from the auditor.
pub fn read_own_status() -> Status {
  pid = Process.pid()
  read_status(pid, pid)
}

// Includes those that have exited, until they're reaped.
pub fn read_own_children() -> List<Pid>? {
  pid = Process.pid()
  ids = list_threads(pid) catch _ { return none }
  var children = List<Pid>()
  for id in ids { children.append(try read_children(pid, id)) }
  children
}

// It's true if there's no telling, unless the process is gone.
pub fn is_still_running(process: ProcessId) -> Bool {
  pid = process.pid
  if read_stat(pid, pid) is some(stat) {
    if stat.born != process.born { return false }
    if not stat.is_exiting { return true }
  }

  ids = list_threads(pid) catch _ { return Process.is_alive(pid) }
  ids.any(id => not has_left(pid, id))
}

// Leaves out what can't be read, which the process's sample has already raised as a doubt.
pub fn find_children(pid: Pid) -> List<Pid> {
  ids = list_threads(pid) catch _ { return [] }
  ids.flat_map(id => read_children(pid, id) else [])
}

// It's false if there's no telling.
pub fn has_left(pid: Pid, id: Pid) -> Bool {
  if read_stat(pid, id) is some(stat) { return stat.has_left }

  // A lookup that overlaps the reaping fails with ESRCH, and the next one finds the thread missing.
  for _ in 0..lookup_attempts {
    exists = io.exists("/proc/{pid}/task/{id}") catch _ { continue }
    return not exists
  }

  false
}

pub fn list_threads(pid: Pid) -> List<Pid> {
  io.list_names("/proc/{pid}/task").filter_map(name => proc_text.parse_pid(name))
}

fn read_file(pid: Pid, id: Pid, name: Str) -> List<u8>? {
  io.read("/proc/{pid}/task/{id}/{name}") catch _ { return none }
}

pub fn read_status(pid: Pid, id: Pid) -> Status {
  read_file(pid, id, "status").map(text => status.parse(text)) else Status {}
}

pub fn read_stat(pid: Pid, id: Pid) -> Stat? {
  proc_text.parse_stat(try read_file(pid, id, "stat"))
}

pub fn read_children(pid: Pid, id: Pid) -> List<Pid>? {
  proc_text.parse_pids(try read_file(pid, id, "children"))
}

pub fn read_writable_code(pid: Pid, id: Pid) -> List<Text>? {
  proc_text.parse_writable_code(try read_file(pid, id, "maps"))
}

pub fn read_command_line(pid: Pid, stat: Stat) -> CommandLine? {
  CommandLine { text: try read_file(pid, pid, "cmdline"), size_at_exec: stat.command_line_size }
}

pub fn read_program(pid: Pid, id: Pid) -> Text? {
  Links.program(pid, id).utf8_lossy() catch _ { return none }
}

pub fn read_image(pid: Pid, id: Pid, stat: Stat) -> Image? {
  layout = try stat.layout
  file = some(Links.program_file(pid, id)) catch _ { none }
  Image { layout, file }
}

// Leaves out /dev/null and the auditor's standard error, which the service is launched with.
// Also says whether there may be others, which couldn't be read.
pub fn read_open_files(pid: Pid, id: Pid) -> (List<Text>, Bool) {
  standard_error = read_standard_error() else return ([], true)
  names = io.list_names("/proc/{pid}/task/{id}/fd") catch _ { return ([], true) }
  numbers = names.filter_map(name => name.to_int())
  var files = Set<Text>(), has_unread = numbers.size < names.size
  for number in numbers {
    target = Links.descriptor(pid, id, number) catch e {
      match e {
        :missing => {}  // It has been closed since the listing.
        :unreadable => has_unread = true
      }

      continue
    }

    if target != "/dev/null".bytes and target != standard_error {
      files.add(proc_text.open_file_name(target))
    }
  }

  if read_standard_error() == standard_error { (files.keys(), has_unread) } else { ([], true) }
}

// Its name changes when a log is rotated, or a terminal hangs up.
fn read_standard_error() -> List<u8>? {
  pid = Process.pid()
  Links.descriptor(pid, pid, 2) catch _ { return none }
}
