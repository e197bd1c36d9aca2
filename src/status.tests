const typical: List<Text> = [
  "Name:\tworker 1",
  "State:\tS (sleeping)",
  "Uid:\t1000\t1000\t0\t1000",
  "Gid:\t100\t100\t100\t100",
  "Groups:\t4 27 ",
  "CapInh:\t0000000000000001",
  "CapPrm:\t0000000000000400",
  "CapEff:\t0000000000000000",
  "CapBnd:\tffffffffffffffff",
  "CapAmb:\t0000000000000002",
  "NoNewPrivs:\t1",
  "Seccomp:\t2",
  "Seccomp_filters:\t3",
]

test "reads every field" {
  expect parse(typical.join("\n")) == Status {
    name: "worker 1",
    no_new_privs: true,
    seccomp: :filter,
    filters: 3,
    users: [1000, 1000, 0, 1000],
    groups: [100, 100, 100, 100],
    extra_groups: [4, 27],
    inheritable: 1,
    permitted: 0x400,
    effective: 0,
    bounding: 0xffff_ffff_ffff_ffff,
    ambient: 2,
  }
}

test "reads each state of the flag and of seccomp" {
  expect parse("NoNewPrivs:\t0\nSeccomp:\t0\n")
    == Status { no_new_privs: false, seccomp: :disabled }
  expect parse("NoNewPrivs:\t1\nSeccomp:\t1\n") == Status { no_new_privs: true, seccomp: :strict }
}

test "no supplementary groups is not a missing field, and nor is an empty name" {
  expect parse("Groups:\t \n") == Status { extra_groups: [] }
  expect parse("Name:\t\n") == Status { name: "" }
}

test "a field that's absent, malformed or repeated has no value" {
  text = each(
    "",
    "NoNewPrivs:\t",
    "NoNewPrivs:\t2",
    "NoNewPrivs:\t1\nNoNewPrivs:\t0",
    "Seccomp:\t3",
    "Seccomp_filters:\t-1",
    "Uid:\t1\t1\t1",
    "Gid:\t1\t1\t1\t4294967296",
    "Groups:\t1 x",
    "CapEff:\t00000",
    "CapEff:\t000000000000000g",
  )
  expect parse(text) == Status {}
}

test "a thread's name can't supply a field" {
  expect parse("Name:\t\rNoNewPrivs:\t1\n").no_new_privs is none
}
