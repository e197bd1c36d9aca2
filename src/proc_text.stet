// Reads the formats of /proc, other than a thread's status. Each parser returns none for text that
// isn't in its format.
import ./sample { Layout, Pid }

pub data Stat {
  name: Text,
  parent: Int,
  born: Duration,
  layout: Layout?,
  command_line_size: Int,
  has_yet_to_exec: Bool,  // Only a main thread's says this of its process.
  is_exiting: Bool,
  has_left: Bool,  // It has left its program: it's exiting, or is partway through an exec.
}

pub const tick = 10ms     // The kernel's USER_HZ is 100.
const exiting_flag = 0x4  // PF_EXITING, which a zombie has too.
const forked_flag = 0x40  // PF_FORKNOEXEC.

// Positions among the fields that follow the name.
const parent_field = 1
const flags_field = 6
const start_time_field = 19
const code_start_field = 23
const code_end_field = 24
const stack_start_field = 25
const command_line_start_field = 45
const command_line_end_field = 46
const environment_end_field = 48

pub fn parse_stat(text: [u8]) -> Stat? {
  // A process chooses its name, which may hold parentheses and spaces.
  (head, some(tail)) = text.cut_last(')') else return none
  name = try head.cut('(').1
  fields = tail.words().list()
  parent = try (try fields.get(parent_field)).parse_digits(10)
  flags = try (try fields.get(flags_field)).to_u64()
  ticks = try (try fields.get(start_time_field)).parse_digits(10)
  code_start = try (try fields.get(code_start_field)).to_u64()
  code_end = try (try fields.get(code_end_field)).to_u64()
  stack_start = try (try fields.get(stack_start_field)).to_u64()
  command_line_start = try (try fields.get(command_line_start_field)).parse_digits(10)
  command_line_end = try (try fields.get(command_line_end_field)).parse_digits(10)
  environment_end = try (try fields.get(environment_end_field)).to_u64()

  // An exec sets these last. A program's file can put its code at 0, but not its environment. A
  // reader that may not see them gets 0 for the environment, but 1 for the code.
  is_in_exec = code_start == 0 and code_end == 0 and environment_end == 0
  is_exiting = (flags & exiting_flag) != 0
  Stat {
    name: name.utf8_lossy(),
    parent,
    born: tick * ticks,
    layout: if environment_end == 0 {
      none
    } else {
      Layout { code_start, stack_start, environment_end }
    },
    command_line_size: command_line_end - command_line_start,
    has_yet_to_exec: (flags & forked_flag) != 0,
    is_exiting,
    has_left: is_exiting or is_in_exec,
  }
}

pub fn parse_pid(digits: [u8]) -> Pid? { Pid.of(try digits.parse_digits(10)) }

pub fn parse_pids(text: [u8]) -> List<Pid>? {
  var pids = List<Pid>()
  for word in text.words() { pids.push(try parse_pid(word)) }
  pids
}

// Names what's behind each mapping that's both writable and executable.
pub fn parse_writable_code(maps: [u8]) -> List<Text>? {
  // A running process always has mappings, so an empty file isn't evidence of anything.
  lines = try maps.strip_suffix("\n")
  var names = List<Text>()
  for line in lines.split('\n') {
    [_, write, execute, _] = (try line.words().get(1)) else return none
    if write == 'w' and execute == 'x' { names.push(mapping_name(line)) }
  }

  names
}

// The name follows the addresses, permissions, offset, device and inode.
fn mapping_name(line: [u8]) -> Text {
  var rest = line
  for _ in 0..5 { rest = rest[rest.find_or_end(' ')..].trim_start() }
  if rest.is_empty() { "[anonymous]" } else { rest.utf8_lossy() }
}

// Drops a socket's or a pipe's inode number, which no policy could know in advance.
pub fn open_file_name(target: [u8]) -> Text {
  if target.starts_with("socket:[") { return "socket" }
  if target.starts_with("pipe:[") { "pipe" } else { target.utf8_lossy() }
}
