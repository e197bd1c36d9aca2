fn stat_line(name: Str, flags: Int, code: Str = "4096 8192") -> Text {
  "7 ({name}) S 1 7 7 0 -1 {flags} 90 0 0 0 0 0 0 0 20 0 1 0 1234 3133440 400 99 {code} 0\n"
}

test "a name can't change the other fields of stat" {
  name = each("cat", "", "a) Z 1 (b", ") 4 4 4 4 4 4 4", "a\nb")
  expect parse_stat(stat_line(name, 4194560)) == Stat { name, born: 12340ms, has_left: false }
  expect parse_stat(stat_line(name, 4194564))?.has_left == true
}

expect parse_stat(stat_line("in-exec", 0, "0 0"))?.has_left == true
expect parse_stat(stat_line("undumpable", 0, "1 1"))?.has_left == false
expect parse_stat(each("", "7 (cat", "7 (cat) S 1 7")) is none
expect parse_pids("12 7 ") == [12, 7]
expect parse_pids(each("0", "1 x")) is none

test "finds the mappings that are both writable and executable" {
  maps = """
    1000-2000 r-xp 00000000 fe:00 11   /usr/bin/cat
    2000-3000 rw-p 00000000 fe:00 12   /tmp/a rwxp
    3000-4000 rwxp 00000000 00:00 0
    4000-5000 -wxs 00000000 00:01 13   /memfd:jit code (deleted)
    5000-6000 rwxp 00000000 00:00 0    [stack]
    """
  expect parse_writable_code(maps + "\n") == ["[anonymous]", "/memfd:jit code (deleted)", "[stack]"]
}

expect parse_writable_code(each("", "\n", "1000-2000 rw\n", "1000-2000 r--p 0")) is none
expect open_file_name("socket:[41]") == "socket" and open_file_name("pipe:[42]") == "pipe"
expect open_file_name("/tmp/pipe:[42]") == "/tmp/pipe:[42]"

test "no text makes a parser panic" (text: List<u8>) {
  _ = (parse_stat(text), parse_pids(text), parse_writable_code(text))
}
