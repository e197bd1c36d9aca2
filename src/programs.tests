import ./examples { sample_of }
import ./sample { Layout, Pid }
import ./timelines { child_of }

// Every exec gives the same layout, as where addresses aren't random.
fn running(inode: u64, path: Str, pid: Pid = 10) -> Sample {
  layout = Layout { code_start: 1, stack_start: 2, environment_end: 3 }
  Sample {
    ..sample_of([]),
    id: ProcessId { pid, born: 0s },
    program: path,
    image: Image { layout, file: FileId { device: 1, inode } },
  }
}

fn forked(path: Str) -> Sample {
  Sample { ..running(1, path, 11), origin: child_of(10), has_yet_to_exec: true }
}

fn paths(samples: [Sample]) -> List<Text> {
  var programs = Programs()
  samples.map(sample => programs.follow(sample).program else "unread")
}

test "an exec is known by its file, or as a child's first, even if the addresses are the same" {
  expect paths([running(1, "/a"), running(2, "/b")]) == ["/a", "/b"]
  expect paths([running(1, "/a"), forked("/a"), running(1, "/link", 11)]) == ["/a", "/a", "/link"]
}

test "a child has its parent's path, and not that of another link to the file" {
  expect paths([running(1, "/a"), running(1, "/link", 12), forked("/moved")])
    == ["/a", "/link", "/a"]
}

test "a path outlasts a sample whose program or image couldn't be read" {
  moved = running(1, "/moved")
  expect paths([
    running(1, "/a"),
    Sample { ..moved, program: none },
    Sample { ..moved, image: none },
    moved,
  ]) == ["/a", "unread", "/a", "/a"]
}

test "a file that was removed before it was seen has the path that /proc shows" {
  expect paths([running(2, "/a", 12), each(running(1, "/a (deleted)"), forked("/a (deleted)"))])
    == ["/a", "/a (deleted)"]
}

test "a launch name lasts until an exec is seen, even if the sampler can't tell" {
  var programs = Programs()
  samples = [running(1, "/a"), running(1, "/moved"), running(2, "/b"), running(2, "/b")]
  expect samples.map(sample => programs.follow(Sample { ..sample, launch_name: "dec" }).launch_name)
    == ["dec", "dec", none, none]
}
