// Makes up /proc on the fake disk, for the tests of everything that reads it.
import system { FakeDisk }
import unix { FakeProcess, Process }
import ./examples { confined_lines }
import ./links { FileId, LinkError, Links }
import ./sample { Pid }

with Process = FakeProcess.new(), Fs, Disk, FileInfo, FileControl = FakeDisk.new()

pub const auditor_pid = 4242  // This is FakeProcess's own.

pub const exiting_flag = 0x4
pub const forked_flag = 0x40

// All that /proc shows of one thread. It's confined, apart from any writable code and open files.
pub data FakeThread {
  pid: Pid,
  id: Pid,
  name: Text = "helper",
  parent: Int = 1,
  flags: Int = 0,
  born: Duration = 0s,
  code: (u64, u64) = (4096, 8192),
  stack_start: Int = 0,
  environment_end: u64 = 9,
  command_line: Text = "",
  program: Text = "/bin/service",
  inode: Int = 1,
  maps: Text = "1000-2000 r-xp 0 0:0 0\n",
  open_files: List<Text> = [],  // Their descriptors count from 3.
  children: List<Pid> = [],
}

pub fn FakeThread.stat_line(self) -> Text {
  "{@id} ({@name}) S {@parent} 7 7 0 -1 {@flags} 90 0 0 0 0 0 0 0 20 0 1 0 {@born / 10ms}"
    + " 3133440 400 99 {@code.0} {@code.1} {@stack_start}{" 0".repeat(20)} {@command_line.size} 0"
    + " {@environment_end} 0\n"
}

pub fn FakeThread.show(self) {
  @show_stat()
  show_children(@pid, @id, @children)
  show_program(@pid, @id, @program, @inode)
  Fs.write_file(path_of(@pid, @id, "status"), confined_lines.join("\n"))
  Fs.write_file(path_of(@pid, @id, "maps"), @maps)
  Fs.write_file(path_of(@pid, @id, "cmdline"), @command_line)
  for at, target in @open_files { Fs.write_file(path_of(@pid, @id, "fd/{3 + at}"), target) }
}

pub fn FakeThread.show_stat(self) { Fs.write_file(path_of(@pid, @id, "stat"), @stat_line()) }

pub fn show_children(pid: Pid, id: Pid, children: [Pid]) {
  Fs.write_file(path_of(pid, id, "children"), children.map(child => "{child} ").join(""))
}

pub fn show_exit(pid: Pid, id: Pid) { FakeThread { pid, id, flags: exiting_flag }.show_stat() }

fn show_program(pid: Pid, id: Pid, program: Str, inode: Int) {
  Fs.write_file(path_of(pid, id, "exe"), program)
  Fs.write_file(path_of(pid, id, "inode"), "{inode}")
}

pub fn path_of(pid: Int, id: Int, name: Str) -> Text { "/proc/{pid}/task/{id}/{name}" }

// Each link is a file that holds its target. An empty one is listed, but is gone by the time that
// it's read, and one that the disk denies is unreadable.
pub shared type FakeLinks {
  pub standard_error: Text = "/log",  // Every process shares the auditor's, as descriptor 2.
  pub tables: Map<Int, Int> = Map(),  // A thread here says that it has the descriptors of another.
  pub disturbances: List<(Trigger, Change)> = [],
  pub reads: Int = 0,            // Of programs and descriptors.
  pub shown: Set<Text> = Set(),  // The targets that those reads found.
}

// A look reads links from start to finish, so a change just before one of them cuts across it.
// `reading` is whenever a link's path ends with this text.
pub type Trigger = after_reads(Int) | reading(Text)

// A thread is given by its process's ID and its own, and a link by its path.
pub type Change =
  | exit((Pid, Pid), heir: (Pid, Pid)?)  // The heir gets its children.
  | reap(Pid)
  | rename(Pid, prefix: Text)  // The number of reads follows, so that no name is repeated.
  | exec(Pid, program: Text)
  | replace_thread  // The one that's being read exits, and another starts.
  | deny(Text)
  | close(Text)
  | rotate_log
  | stall

pub FakeLinks is Links {
  fn program(edit self, pid: Int, thread: Int) -> List<u8> fails LinkError {
    @read(pid, thread, "exe")
  }

  fn program_file(self, pid: Int, thread: Int) -> FileId fails LinkError {
    digits = target_of(path_of(pid, thread, "inode"))
    FileId { device: 1, inode: digits.to_u64() else panic("`show_program` wrote it") }
  }

  fn descriptor(edit self, pid: Int, thread: Int, number: Int) -> List<u8> fails LinkError {
    @read(pid, thread, "fd/{number}")
  }

  fn share_descriptors(self, thread: Int, other: Int) -> Bool {
    (@tables.get(thread) else thread) == (@tables.get(other) else other)
  }
}

fn FakeLinks.read(edit self, pid: Pid, id: Pid, name: Str) -> List<u8> fails LinkError {
  path = path_of(pid, id, name)
  for (trigger, change) in copy @disturbances {
    is_due = match trigger {
      :after_reads(count) => count == @reads
      :reading(ending) => path.ends_with(ending)
    }

    if is_due { @make(change, pid, id) }
  }

  @reads += 1
  if name == "fd/2" { return copy @standard_error.bytes }
  target = target_of(path)
  @shown.add(target.utf8_lossy())
  target
}

fn target_of(link: Str) -> List<u8> {
  if Fs.denied.has(link) { fail LinkError.unreadable }
  target = Fs.files.get(link) else fail LinkError.missing
  if target.is_empty() { fail LinkError.missing }
  target
}

// `reading_pid` and `reading_id` are the thread whose link is about to be read.
fn FakeLinks.make(edit self, change: Change, reading_pid: Pid, reading_id: Pid) {
  match change {
    :exit((pid, id), heir) => {
      show_exit(pid, id)
      (heir_pid, heir_id) = heir else return
      (from, to) = (path_of(pid, id, "children"), path_of(heir_pid, heir_id, "children"))
      Fs.write_file(to, Fs.files[to] + Fs.files[from])
      Fs.write_file(from, "")
    }
    :reap(pid) => {
      show_exit(pid, pid)
      Fs.list.answer_next(:failed(:missing))
    }
    :rename(pid, prefix) => FakeThread { pid, id: pid, name: "{prefix}-{@reads}" }.show_stat()
    :exec(pid, program) => show_program(pid, pid, program, inode: 2)
    :replace_thread => {
      show_exit(reading_pid, reading_id)
      FakeThread { pid: reading_pid, id: 100 + @reads, open_files: ["/dev/null"] }.show()
    }
    :deny(link) => Fs.denied.push(link)
    :close(link) => Fs.write_file(link, "")
    :rotate_log => @standard_error += ".1"
    :stall => Process.time_asleep += 1s
  }
}
