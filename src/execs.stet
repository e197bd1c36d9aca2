// Tells whether a process has exec'd, and so which program it's running. Only an exec gives it a
// new one, but neither its name nor its path shows that. It can rename itself, and the path follows
// the file when that is replaced, removed or moved.
//
// Each stretch of a process's life has its own evidence:
// - Before its first look, only the first process's exec matters: `has_execed_since_launch`.
// - Between two looks: `has_execed_since_seen`.
// - During a look: `may_have_execed_during_look`.
import ./links { FileId }
import ./naming { name_given_by_exec, without_deleted_mark }
import ./proc_text { Stat }
import ./sample { CommandLine, Image, Look, ProcessId }

// The name that the first process began with, and the size of the command line that it was given.
pub data Launch { name: Text, command_line_size: Int }

// What a process is judged as running. A Sample's `program` and `launch_name` come from this.
pub data Program { path: Text?, launch_name: Text? }

// How a process was when it was first seen, or first seen after an exec.
data Seen { path: Text, launch_name: Text?, image: Image, has_yet_to_exec: Bool }

pub type Programs {
  launch: Launch,
  by_process: Map<ProcessId, Seen> = Map(),
  by_image: Map<Image, Text> = Map(),
  by_file: Set<(FileId?, Text)> = Set(),
}

pub fn Launch.new(program: Str, arguments: [Text]) -> Launch {
  command_line_size = program.size + 1 + arguments.sum(word => word.size + 1)
  Launch { name: name_given_by_exec(program), command_line_size }
}

// The first process may exec before it's ever seen, as env does, which leaves only a new command
// line to go by. But it can also write a title over the old line. It's false if there's no telling.
fn has_execed_since_launch(launch: Launch, line: CommandLine) -> Bool {
  // A script comes after its interpreter, and an option for that.
  for at, word in line.text.split(0) {
    if at == 3 { break }
    if name_given_by_exec(word.utf8_lossy()) == launch.name { return false }
  }

  program = line.text.cut(0).0
  if looks_like_title(line) or program.is_empty() { return false }
  if line.size_at_exec != launch.command_line_size { return true }  // No title changes that size.

  // A title may happen to fill the old line exactly, but it seldom begins with a bare path.
  program.has('/') and not program.has(' ')
}

// A line from an exec fills its space exactly. A title that's longer runs on past that, and one
// that's shorter is cut off or padded out, with zeros or spaces.
fn looks_like_title(line: CommandLine) -> Bool {
  line.text.size != line.size_at_exec or ["\0\0", " \0"].any(pad => line.text.ends_with(pad))
}

// The kernel flags a child until its first exec. It takes a new image to show a later one.
fn has_execed_since_seen(seen: Seen, look: Look) -> Bool {
  if look.has_yet_to_exec { return false }
  seen.has_yet_to_exec or (look.image is some(image) and image != seen.image)
}

// Compares the two ends of a look. A false alarm, as from a file that moves, only costs a new look.
pub fn may_have_execed_during_look(
  stat_before: Stat,
  path_before: Text?,
  stat_after: Stat,
  path_after: Text?,
) -> Bool {
  path_after != path_before
    or stat_after.has_yet_to_exec != stat_before.has_yet_to_exec
    or (stat_after.layout is not none and stat_after.layout != stat_before.layout)
}

pub fn Programs.new(take launch: Launch) -> Programs { Programs { launch } }

// Until it execs, a process keeps the path that it was first seen with, and any launch name.
pub fn Programs.follow(edit self, look: Look) -> Program {
  // A program that can't be read stays a doubt.
  claim (result.path is none) == (look.shown_path is none)

  shown = look.shown_path else return Program { path: none, launch_name: @launch_name_in(look) }
  var launch_name: Text? = none
  match @by_process.get(look.id) {
    none => launch_name = @launch_name_in(look)
    some(seen) => if not has_execed_since_seen(seen, look) {
      return Program { path: seen.path, launch_name: seen.launch_name }
    }
  }

  image = look.image else return Program { path: shown, launch_name }
  path = @inherited_path(look, image) else @path_before_removal(image, shown)
  @by_process[look.id] = Seen { path, launch_name, image, has_yet_to_exec: look.has_yet_to_exec }
  @by_image[image] = path
  @by_file.add((image.file, path))
  Program { path, launch_name }
}

// Goes by this look alone.
fn Programs.launch_name_in(self, look: Look) -> Text? {
  if look.origin is not :launched { return none }
  if look.command_line is some(line) and has_execed_since_launch(@launch, line) { return none }
  @launch.name
}

// Whoever forked it may have exec'd since, or exited unseen. A parent that has the same image comes
// first, since two links to one file can give the same image where addresses aren't random.
fn Programs.inherited_path(self, look: Look, image: Image) -> Text? {
  if not look.has_yet_to_exec { return none }
  if look.origin is :child_of(id)
      and @by_process.get(id) is some(parent)
      and parent.image == image {
    return parent.path
  }

  @by_image.get(image)
}

// A process can still exec a file that's been removed, as /proc/self/exe.
fn Programs.path_before_removal(self, image: Image, shown: Str) -> Text {
  earlier: Text = without_deleted_mark(shown)
  if @by_file.has((image.file, earlier)) { earlier } else { shown }
}
