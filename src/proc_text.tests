import ./fake_proc { FakeThread }

const thread = FakeThread { pid: 7, id: 7, born: 12340ms }

fn stat_of(shown: FakeThread) -> Stat? { parse_stat(shown.stat_line()) }

test "a name can't change the other fields of stat" {
  name = each("cat", "", "a) Z 1 (b", ") 4 4 4 4 4 4 4", "a\nb")
  layout = Layout { code_start: 4096, stack_start: 0, environment_end: 9 }
  expect stat_of(FakeThread { ..thread, name, flags: 4194560 }) == Stat {
    name,
    parent: 1,
    born: 12340ms,
    layout,
    command_line_size: 0,
    has_yet_to_exec: false,
    is_exiting: false,
    has_left: false,
  }

  expect stat_of(FakeThread { ..thread, name, flags: 4194624 })?.has_yet_to_exec == true
  expect stat_of(FakeThread { ..thread, name, flags: 4194564 })?.has_left == true
}

expect stat_of(FakeThread { ..thread, code: (0, 0), environment_end: 0 })?.has_left == true

// A reader that may not see a process's addresses gets 1 for its code.
expect stat_of(FakeThread { ..thread, code: (1, 1) })?.has_left == false
expect stat_of(FakeThread { ..thread, code: (1, 1), environment_end: 0 })?.layout is none

expect parse_stat(each("", "7 (cat", "7 (cat) S 1 7")) is none
expect parse_pids("12 7 ") == [12, 7]
expect parse_pids(each("0", "1 x")) is none

test "a loaded program hasn't left, wherever its file puts its code" (start: u64, end: u64) {
  expect stat_of(FakeThread { ..thread, code: (each(0, start), each(0, end)) })?.has_left == false
}

test "reads a stat that a kernel wrote" {
  line = """
    26898 (python3) R 26788 26788 1436 0 -1 4194304 2870 6608 0 0 7 2 5 5 20 0 1 0 47603
    16973824 3379 18446744073709551615 94582933172224 94582933172565 140731182253536 0 0 0 0
    16781312 2 0 0 0 17 0 0 0 0 0 0 94582933183920 94582933184536 94583693611008
    140731182262304 140731182262347 140731182262347 140731182264271 0
    """
  expect parse_stat(line.replace("\n", " ")) == Stat {
    name: "python3",
    parent: 26788,
    born: 476030ms,
    layout: Layout {
      code_start: 94582933172224,
      stack_start: 140731182253536,
      environment_end: 140731182264271,
    },
    command_line_size: 43,
    has_yet_to_exec: false,
    is_exiting: false,
    has_left: false,
  }
}

test "finds the mappings that are both writable and executable" {
  maps = """
    1000-2000 r-xp 00000000 fe:00 11   /usr/bin/cat
    2000-3000 rw-p 00000000 fe:00 12   /tmp/a rwxp
    3000-4000 rwxp 00000000 00:00 0
    4000-5000 -wxs 00000000 00:01 13   /memfd:jit code (deleted)
    5000-6000 rwxp 00000000 00:00 0    [stack]
    """
  expect parse_writable_code(maps + "\n") == ["[anonymous]", "/memfd:jit code (deleted)", "[stack]"]
}

expect parse_writable_code(each("", "\n", "1000-2000 rw\n", "1000-2000 r--p 0")) is none
expect open_file_name("socket:[41]") == "socket" and open_file_name("pipe:[42]") == "pipe"
expect open_file_name("/tmp/pipe:[42]") == "/tmp/pipe:[42]"

test "no text makes a parser panic" (text: List<u8>) {
  _ = (parse_stat(text), parse_pids(text), parse_writable_code(text))
}
