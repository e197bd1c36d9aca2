import ./sample { Layout, Pid }
import ./timelines { child_of }

// Every exec gives the same layout, as where addresses aren't random.
fn running(inode: u64, path: Str, pid: Pid = 10) -> Look {
  layout = Layout { code_start: 1, stack_start: 2, environment_end: 3 }
  Look {
    id: ProcessId { pid, born: 0s },
    origin: :launched,
    taken: 1s,
    name: "helper",
    writable_code: [],
    threads: [],
    shown_path: path,
    image: Image { layout, file: FileId { device: 1, inode } },
    has_yet_to_exec: false,
    command_line: none,
  }
}

fn forked(path: Str) -> Look {
  Look { ..running(1, path, 11), origin: child_of(10), has_yet_to_exec: true }
}

fn paths(looks: [Look]) -> List<Text> {
  var programs = Programs(Launch("./dec", []))
  looks.map(look => programs.follow(look).path else "unread")
}

test "an exec is known by its file, or as a child's first, even if the addresses are the same" {
  expect paths([running(1, "/a"), running(2, "/b")]) == ["/a", "/b"]
  expect paths([running(1, "/a"), forked("/a"), running(1, "/link", 11)]) == ["/a", "/a", "/link"]
}

test "a child has its parent's path, and not that of another link to the file" {
  expect paths([running(1, "/a"), running(1, "/link", 12), forked("/moved")])
    == ["/a", "/link", "/a"]
}

test "a path outlasts a sample whose program or image couldn't be read" {
  moved = running(1, "/moved")
  expect paths([
    running(1, "/a"),
    Look { ..moved, shown_path: none },
    Look { ..moved, image: none },
    moved,
  ]) == ["/a", "unread", "/a", "/a"]
}

test "a file that was removed before it was seen has the path that /proc shows" {
  expect paths([running(2, "/a", 12), each(running(1, "/a (deleted)"), forked("/a (deleted)"))])
    == ["/a", "/a (deleted)"]
}

test "a launch name lasts until an exec is seen, even if the sampler can't tell" {
  var programs = Programs(Launch("./dec", []))
  looks = [running(1, "/a"), running(1, "/moved"), running(2, "/b"), running(2, "/b")]
  expect looks.map(look => programs.follow(look).launch_name) == ["dec", "dec", none, none]
}

// `line` has a | for the zero after a word.
fn shows_exec(launched: Str, line: Str, size_at_exec: Int) -> Bool {
  command: List<Text> = launched.split(' ').map(word => "{word}")
  text = line.replace("|", "\0").into_bytes()
  has_execed_since_launch(Launch(command[0], command[1..]), CommandLine { text, size_at_exec })
}

test shows_exec {
  "./dec -v", "./dec|-v|", 9                  => false
  "dec -v", "/bin/sh|-e|/usr/bin/dec|-v|", 27 => false
  "env ./indexer -v", "./indexer|-v|", 13     => true
  "env indexer", "indexer|", 8                => true
  "./wrapper -v", "./indexer|-v|", 13         => true
  "./wrap", "/srv/indexer|--fast|", 20        => true
  "./dec -v", "", 9                           => false
}

test "a title isn't taken for an exec" {
  expect not shows_exec(
    "./dec -v",
    each("index|-v|", "a: /srv/|", "indexer||", "indexer: busy|"),
    9,
  )
  expect not shows_exec(
    "./dec",
    each("indexer|||||||", "indexer      |", "indexer: very busy|"),
    14,
  )
}
