// Tells whether the process that the auditor launched has exec'd. It may do that before it's ever
// sampled, as env does, and its name is no guide, since it may just have renamed itself.
import ./policy { name_by_path }
import ./sample { Pid }

// The name that the process began with, and the size of the command line that it was given.
pub data Launch { pid: Pid, name: Text, room: Int }

pub fn Launch.new(pid: Pid, program: Str, arguments: [Text]) -> Launch {
  room = program.size + 1 + arguments.sum(word => word.size + 1)
  Launch { pid, name: name_by_path(program), room }
}

// `room` is the size that the latest exec gave the command line. A process can write a title over
// the line, but that leaves its room as it was. It's false if there's no telling.
pub fn Launch.has_execed(self, command_line: [u8], room: Int) -> Bool {
  // A script comes after its interpreter, and an option for that.
  for at, word in command_line.split(0) {
    if at == 3 { break }
    if name_by_path(word.utf8_lossy()) == @name { return false }
  }

  is_title = command_line.size != room or ["\0\0", " \0"].any(pad => command_line.ends_with(pad))
  program = command_line.cut(0).0
  if is_title or program.is_empty() { return false }
  room != @room or (program.has('/') and not program.has(' '))
}
