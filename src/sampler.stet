// Samples processes through /proc. They keep running meanwhile, so any read may fail just because
// a thread has exited. That has to be told apart from a live thread that can't be read.
import io
import unix { Process }
import ./links { LinkError, Links }
import ./proc_text { Stat }
import ./sample { Pid, ProcessId, Sample, Sweep, Thread }
import ./status { Status }

// What the service gets from the auditor, and so earns neither credit nor blame for.
pub data Inherited { filters: u32, files: List<List<u8>> }

// What all the threads of a process share.
data Memory { program: Text?, writable_code: List<Text>? }

type Outcome = sampled(Sample) | hidden | exited

// How often to list a process's threads, if they all keep exiting before they can be read.
const thread_listings = 3

// Uses the clock that the kernel gives a process's time of birth by.
pub fn now() -> Duration { Process.read_clock(:since_boot) / 1000 * 1us }

// The service is launched with /dev/null and the auditor's standard error.
pub fn read_inherited() -> Inherited? {
  pid = Process.pid()
  filters = try status.parse(try read_file(pid, pid, "status")).filters
  standard_error = Links.descriptor(pid, pid, 2) catch _ { return none }
  Inherited { filters, files: [copy "/dev/null".bytes, standard_error] }
}

// Samples these processes and all their descendants.
pub fn sweep(roots: [Pid], inherited: Inherited) -> Sweep {
  var samples = List<Sample>(), hidden = List<Pid>()
  var waiting = copy roots, visited = Set<Pid>()
  while waiting.pop() is some(pid) {
    if visited.has(pid) { continue }
    visited.add(pid)
    match sample_steadily(pid, inherited) {
      :sampled(sample) => {
        for thread in sample.threads {
          if thread.children is some(children) { waiting.extend(children) }
        }

        samples.push(sample)
      }
      :hidden => hidden.push(pid)
      :exited => {}
    }
  }

  Sweep { samples, hidden, ended: now() }
}

// A sample that overlaps an exec can mix two programs, or find neither, so it's taken again. The
// second one stands, or a process could avoid the audit by renaming itself all the time.
fn sample_steadily(pid: Pid, inherited: Inherited) -> Outcome {
  program_before = read_program(pid, pid)
  first = sample_process(pid, inherited)
  is_steady = match first {
    :sampled(sample) => sample.program == program_before
      and read_stat(pid, pid)?.name == sample.name
      and sample.writable_code is not none
    :hidden => false
    :exited => true
  }

  if is_steady { first } else { sample_process(pid, inherited) }
}

fn sample_process(pid: Pid, inherited: Inherited) -> Outcome {
  // The time comes first, so that what was read during startup is never judged as if it were later.
  taken = now()
  stat = read_stat(pid, pid) else return hidden_or_exited(pid)
  (threads, found) = read_threads(pid, inherited) catch _ { return hidden_or_exited(pid) }
  memory = found else return :exited
  :sampled(Sample {
    id: ProcessId { pid, born: stat.born },
    taken,
    name: stat.name,
    program: memory.program,
    writable_code: memory.writable_code,
    threads,
    inherited_filters: inherited.filters,
  })
}

// With hidepid, /proc says that a process is missing, when it only won't show it.
fn hidden_or_exited(pid: Pid) -> Outcome {
  if Process.is_alive(pid) { :hidden } else { :exited }
}

// The memory is none if the whole process has exited. It's read through a thread that's still alive
// afterward, since the main thread may exit before the others, and then shows none.
fn read_threads(pid: Pid, inherited: Inherited) -> (List<Thread>, Memory?) {
  var threads = List<Thread>(), listed = Set<Pid>()
  for _ in 0..thread_listings {
    ids = io.list_names("/proc/{pid}/task")
      .filter_map(name => proc_text.parse_pid(name))
      .filter(id => not listed.has(id))
    if ids.is_empty() { return (threads, none) }
    listed.extend(ids)
    threads += ids.filter_map(id => read_thread(pid, id, inherited))
    for id in ids {
      memory = Memory { program: read_program(pid, id), writable_code: read_writable_code(pid, id) }
      if not has_exited(pid, id) { return (threads, memory) }
    }
  }

  (threads, Memory { program: none, writable_code: none })
}

// Returns none if the thread had already exited. If it exits partway, what was read still counts.
fn read_thread(pid: Pid, id: Pid, inherited: Inherited) -> Thread? {
  if has_exited(pid, id) { return none }
  status_text = read_file(pid, id, "status")
  open_files = read_open_files(pid, id, inherited)
  children = read_children(pid, id)
  is_whole = status_text is not none and open_files is not none and children is not none
  if not is_whole and has_exited(pid, id) {
    return Thread {
      id,
      status: status.parse(try status_text),
      open_files: open_files else [],
      children: children else [],
    }
  }

  Thread {
    id,
    status: status_text.map(text => status.parse(text)) else Status {},
    open_files,
    children,
  }
}

// It's false if there's no telling.
fn has_exited(pid: Pid, id: Pid) -> Bool {
  if read_stat(pid, id) is some(stat) { return stat.is_exiting }
  not (io.exists("/proc/{pid}/task/{id}") catch _ { true })
}

fn read_file(pid: Pid, id: Pid, name: Str) -> List<u8>? {
  io.read("/proc/{pid}/task/{id}/{name}") catch _ { return none }
}

fn read_stat(pid: Pid, id: Pid) -> Stat? { proc_text.parse_stat(try read_file(pid, id, "stat")) }

fn read_children(pid: Pid, id: Pid) -> List<Pid>? {
  proc_text.parse_pids(try read_file(pid, id, "children"))
}

fn read_writable_code(pid: Pid, id: Pid) -> List<Text>? {
  proc_text.parse_writable_code(try read_file(pid, id, "maps"))
}

fn read_program(pid: Pid, id: Pid) -> Text? {
  Links.program(pid, id).utf8_lossy() catch _ { return none }
}

fn read_open_files(pid: Pid, id: Pid, inherited: Inherited) -> List<Text>? {
  names = io.list_names("/proc/{pid}/task/{id}/fd") catch _ { return none }
  var files = List<Text>()
  for name in names {
    target = Links.descriptor(pid, id, try name.to_int()) catch e {
      match e {
        :missing => continue  // It has been closed since the listing.
        :unreadable => return none
      }
    }

    if not inherited.files.has(target) { files.push(proc_text.open_file_name(target)) }
  }

  files
}
