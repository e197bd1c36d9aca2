// Samples processes through /proc. They keep running meanwhile, so any read may fail just because
// a thread has left its program, by an exit or an exec. That has to be told apart from a live
// thread that can't be read.
import io
import unix { Process }
import ./audit { Audit }
import ./first_process { Launch }
import ./links { LinkError, Links }
import ./proc_text { Stat }
import ./programs { Programs }
import ./sample { Image, Origin, Pid, ProcessId, Sample, Sweep, Thread }
import ./status { Status }
import ./proc
import ./tree { Child, Roots, children_of, list_children }

// How a process was when a look at it began.
data Opening {
  id: ProcessId,
  taken: Duration,
  stat: Stat,
  image: Image?,
  program: Text?,
  launch_name: Text?,
}

// What all the threads of a process share.
data Memory { program: Text?, writable_code: List<Text>? }

// A table of descriptors that was read in full, through this thread.
data Table { thread: Pid, files: List<Text> }

// A look is cut short if the process leaves its program after some of its threads were read.
type Look = taken(Sample) | cut_short(Sample) | hidden | gone

type Outcome = sampled(Sample) | hidden | left

// How often to try reading a process that keeps changing, before it counts as unreadable.
const attempts = 3

pub type Sampler { inherited_filters: u32, programs: Programs = Programs() }

// `inherited_filters` is how many seccomp filters the service gets from the auditor.
pub fn Sampler.new(inherited_filters: u32) -> Sampler { Sampler { inherited_filters } }

// Samples the roots and their descendants. `audit` says whether a disturbed look has to be kept.
pub fn Sampler.sweep(edit self, roots: Roots, audit: Audit) -> Sweep {
  var samples = List<Sample>(), hidden = List<Pid>()
  tree.walk(roots, listed => {
    var children = List<Child>()
    match sample_steadily(listed, @inherited_filters, audit, edit children) {
      :sampled(sample) => samples.push(@programs.follow(sample))
      :hidden => hidden.push(listed.pid)
      :left => {}
    }

    children
  })

  if audit.policy.roles.any((_, role) => role.max_running is not none) { call_roll(edit samples) }
  Sweep { samples, hidden, ended: proc.now() }
}

// A sweep takes time, so it can sample both a process and the one that replaces it. But all that
// are still running now were running together when this began.
fn call_roll(edit samples: List<Sample>) {
  began = proc.now()
  for edit sample in samples {
    if proc.is_still_running(sample.id) { sample.known_until = began }
  }
}

// A look that overlaps an exec can mix two programs, or find neither, so it's taken again. The last
// one stands, or a process could avoid the audit by renaming itself all the time.
// Whatever the outcome, this adds the children that it finds to `children`.
fn sample_steadily(
  listed: Child,
  inherited_filters: u32,
  audit: Audit,
  edit children: List<Child>,
) -> Outcome {
  var latest = Outcome.hidden
  for _ in 0..attempts {
    opening = open_look(listed) else {
      // With hidepid, /proc says that a process is missing, when it only won't show it.
      if not Process.is_alive(listed.pid) { return :left }
      latest = :hidden
      continue
    }

    match take_look(opening, listed.origin, inherited_filters, edit children) {
      :taken(sample) => {
        if is_steady(sample, opening) { return :sampled(sample) }
        if is_damning(sample, audit) { return :sampled(as_it_began(sample, opening)) }
        latest = :sampled(sample)
      }
      :cut_short(sample) if is_damning(sample, audit) =>
        return :sampled(as_it_began(sample, opening))
      :cut_short(_) | :gone => return :left
      :hidden => latest = :hidden
    }
  }

  latest
}

fn is_steady(sample: Sample, opening: Opening) -> Bool {
  pid = sample.id.pid
  is_whole(sample)
    and sample.program == opening.program
    and proc.read_stat(pid, pid) is some(stat)
    and stat.name == sample.name
    and stat.has_yet_to_exec == sample.has_yet_to_exec
    and (stat.layout is none or stat.layout == opening.stat.layout)
}

fn is_damning(sample: Sample, audit: Audit) -> Bool {
  pid = sample.id.pid
  audit.is_damning(sample, may_have_execed: proc.read_stat(pid, pid)?.has_yet_to_exec != true)
}

// The name is from the start of the look, so it goes with the program from then.
fn as_it_began(sample: Sample, opening: Opening) -> Sample {
  Sample { ..sample, program: opening.program else sample.program }
}

fn open_look(listed: Child) -> Opening? {
  pid = listed.pid

  // The time comes first, so that what was read during startup is never judged as if it were later.
  taken = proc.now()
  stat = try proc.read_stat(pid, pid)
  (image, program) = find_program(pid, stat)
  launch_name = find_launch_name(listed, stat)
  Opening { id: ProcessId { pid, born: stat.born }, taken, stat, image, program, launch_name }
}

fn find_launch_name(listed: Child, stat: Stat) -> Text? {
  launch = try listed.launch
  command_line = proc.read_file(listed.pid, listed.pid, "cmdline") else return launch.name
  if launch.has_execed(command_line, stat.command_line_size) { none } else { launch.name }
}

// The image is read before the path, so that an exec can't leave a new image with the old path.
fn find_program(pid: Pid, stat: Stat) -> (Image?, Text?) {
  image = proc.read_image(pid, pid, stat)
  if proc.read_program(pid, pid) is some(program) { return (image, program) }

  // The main thread shows no program once it has exited, though the others may run on.
  ids = proc.list_threads(pid) catch _ { return (none, none) }
  id = ids.first_where(other => other != pid) else return (none, none)
  other_stat = proc.read_stat(pid, id) else return (none, none)
  (proc.read_image(pid, id, other_stat), proc.read_program(pid, id))
}

fn is_whole(sample: Sample) -> Bool {
  sample.writable_code is not none
    and not sample.threads.is_empty()
    and sample.threads.all(thread => was_read(thread))
}

fn take_look(
  opening: Opening,
  origin: Origin,
  inherited_filters: u32,
  edit children: List<Child>,
) -> Look {
  (threads, memory, is_alive) = read_threads(opening.id, edit children) catch _ { return :hidden }

  sample = Sample {
    id: opening.id,
    origin,
    taken: opening.taken,
    known_until: opening.taken,
    name: opening.stat.name,
    launch_name: opening.launch_name,
    program: memory.program,
    image: opening.image,
    has_yet_to_exec: opening.stat.has_yet_to_exec,
    writable_code: memory.writable_code,
    threads,
    inherited_filters,
  }

  if is_alive {
    :taken(sample)
  } else if sample.threads.is_empty() {
    :gone
  } else {
    :cut_short(sample)
  }
}

// Also says whether any thread has yet to leave. The memory is read through one that's still alive
// afterward, since the main thread may exit before the others, and then shows none.
fn read_threads(process: ProcessId, edit children: List<Child>) -> (List<Thread>, Memory, Bool) {
  pid = process.pid
  var threads = List<Thread>(), listed = Set<Pid>()
  var latest_table: Table? = none, glimpsed: List<Text>? = none
  for _ in 0..attempts {
    current = proc.list_threads(pid) catch e {
      if Process.is_alive(pid) { fail e }
      List<Pid>()
    }

    ids = current.filter(id => not listed.has(id))
    if ids.is_empty() {
      return (threads, Memory { program: none, writable_code: glimpsed }, false)
    }

    listed.extend(ids)
    found = ids.filter_map(id => read_thread(pid, id, edit latest_table))
    children += children_of(process, found.flat_map(thread => thread.children else []))

    // A thread that has left may still have its children, or have passed them to another.
    if found.size < ids.size { children += list_children(process) }
    threads.append(found)

    for id in ids {
      memory = Memory {
        program: proc.read_program(pid, id),
        writable_code: proc.read_writable_code(pid, id),
      }

      if not proc.has_left(pid, id) { return (threads, memory, true) }
      glimpsed = memory.writable_code else glimpsed
    }
  }

  (threads, Memory { program: none, writable_code: none }, true)
}

// Returns none if the thread had already left. If it leaves partway, what was read still counts.
fn read_thread(pid: Pid, id: Pid, edit latest_table: Table?) -> Thread? {
  // These come first, since a thread hands them on as it exits.
  children = proc.read_children(pid, id)
  if proc.has_left(pid, id) { return none }
  (open_files, has_unread_files) = find_open_files(pid, id, edit latest_table)
  thread = Thread { id, status: proc.read_status(pid, id), open_files, has_unread_files, children }

  if was_read(thread) or not proc.has_left(pid, id) { return thread }
  if thread.status == Status {} { return none }
  Thread { ..thread, has_unread_files: false, children: thread.children else [] }
}

fn was_read(thread: Thread) -> Bool {
  thread.status != Status {} and not thread.has_unread_files and thread.children is not none
}

// Threads nearly always share one table, which is too slow to read again for each of them.
fn find_open_files(pid: Pid, id: Pid, edit latest: Table?) -> (List<Text>, Bool) {
  if latest is some(known) and Links.share_descriptors(known.thread, id) {
    return (known.files, false)
  }

  (files, has_unread) = proc.read_open_files(pid, id)
  if not has_unread { latest = Table { thread: id, files } }
  (files, has_unread)
}
