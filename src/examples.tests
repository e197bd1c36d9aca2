// Values that the other modules' tests start from.
import ./policy { Policy, Role, Rules }
import ./sample { Pid, ProcessId, Sample, Thread }
import ./status { Status }

// Meets the strictest rules that a policy can have.
pub const confined = Status {
  name: "main",
  no_new_privs: true,
  seccomp: :filter,
  filters: 1,
  users: [9, 9, 9, 9],
  groups: [9, 9, 9, 9],
  extra_groups: [],
  inheritable: 0,
  permitted: 0,
  effective: 0,
  bounding: 0,
  ambient: 0,
}

// The same, as the kernel writes it.
pub const confined_lines: List<Text> = [
  "Name:\tmain",
  "Uid:\t9\t9\t9\t9",
  "Gid:\t9\t9\t9\t9",
  "Groups:\t ",
  "CapInh:\t0000000000000000",
  "CapPrm:\t0000000000000000",
  "CapEff:\t0000000000000000",
  "CapBnd:\t0000000000000000",
  "CapAmb:\t0000000000000000",
  "NoNewPrivs:\t1",
  "Seccomp:\t2",
  "Seccomp_filters:\t1",
]

pub fn thread_with(status: Status, id: Pid = 10) -> Thread {
  Thread { id, status, open_files: [], has_unread_files: false, children: [] }
}

// Process 10, which was born one second after boot.
pub fn sample_of(threads: [Thread], age: Duration = 1s, name: Str = "helper") -> Sample {
  Sample {
    id: ProcessId { pid: 10, born: 1s },
    origin: :launched,
    taken: 1s + age,
    known_until: 1s + age,
    name,
    launch_name: none,
    program: "/bin/service",
    has_yet_to_exec: false,
    writable_code: [],
    threads,
    inherited_filters: 0,
  }
}

// A helper may only open logs. A supervisor may only open sockets, and can gain privileges.
pub fn two_roles() -> Policy {
  helper = Role { name: "helper*", running: Rules { open_files: ["/log/*"] } }
  supervisor = Role {
    name: "supervisor",
    running: Rules { allow_new_privs: true, open_files: ["socket"] },
  }

  Policy { grace: 500ms, roles: Map.of_pairs([("helper", helper), ("supervisor", supervisor)]) }
}

// Is good enough for a supervisor, but not for a helper.
pub const loose = Status { ..confined, name: "early", no_new_privs: false }
