import ./examples { confined, sample_of, thread_with }

fn found(status: Status, rules: Rules = Rules {}) -> List<Problem> {
  problems(rules, sample_of([]), thread_with(status))
}

test "each privilege is a violation unless the rules allow it" {
  expect found(confined) == []
  (status, problem) = each(
    (Status { ..confined, no_new_privs: false }, Problem.new_privs),
    (Status { ..confined, seccomp: :disabled, filters: 0 }, Problem.too_few_filters),
    (Status { ..confined, users: [9, 9, 0, 9] }, Problem.root_user),
    (Status { ..confined, groups: [9, 9, 9, 0] }, Problem.root_group),
    (Status { ..confined, extra_groups: [4, 0] }, Problem.root_group),
    (Status { ..confined, inheritable: 1 }, Problem.extra_capabilities(:inheritable, 1)),
    (Status { ..confined, permitted: 2 }, Problem.extra_capabilities(:permitted, 2)),
    (Status { ..confined, effective: 4 }, Problem.extra_capabilities(:effective, 4)),
    (Status { ..confined, bounding: 8 }, Problem.extra_capabilities(:bounding, 8)),
    (Status { ..confined, ambient: 1 << 60 }, Problem.extra_capabilities(:ambient, 1 << 60)),
  )
  expect found(status) == [problem] and problem.is_violation()
  expect found(status, policy.unrestricted) == []
}

test "a capability that's allowed in the bounding set can't be held" {
  rules = Rules { capabilities: [:chown], bounding_set: [:everything] }
  expect found(Status { ..confined, effective: 3, bounding: 3 }, rules)
    == [:extra_capabilities(:effective, 2)]
}

test "only the service's own filters count, and strict mode is always enough" {
  in_container = Sample { ..sample_of([]), inherited_filters: 1 }
  expect problems(Rules {}, in_container, thread_with(confined)) == [:too_few_filters]
  expect problems(Rules {}, in_container, thread_with(Status { ..confined, filters: 2 })) == []
  expect found(confined, Rules { min_seccomp_filters: 2 }) == [:too_few_filters]
  expect found(Status { ..confined, seccomp: :strict, filters: 0 }) == []
}

test "each forbidden file and mapping is named" {
  sample = Sample { ..sample_of([]), writable_code: ["[stack]"] }
  thread = Thread { ..thread_with(confined), open_files: ["/log/a", "/etc/shadow", "socket"] }
  expect problems(Rules { open_files: ["/log/*"] }, sample, thread)
    == [:writable_code("[stack]"), :open_file("/etc/shadow"), :open_file("socket")]
  expect problems(policy.unrestricted, sample, thread) == []
}

test "what couldn't be read is a problem even under rules that allow anything" {
  sample = Sample { ..sample_of([]), program: none, writable_code: none }
  thread = Thread {
    id: 10,
    status: Status { ..confined, filters: none },
    open_files: [],
    has_unread_files: true,
    children: none,
  }

  gaps = problems(policy.unrestricted, sample, thread)
  expect gaps == [
    :missing_field("Seccomp_filters"),
    :unreadable(:mappings),
    :unreadable(:open_files),
    :unreadable(:program),
    :unreadable(:children),
  ]
  expect not gaps.any(gap => gap.is_violation())
}
