fn with_roles(roles: Str) -> Policy { parse(`{"grace_ms": 500, "roles": {` + roles + "}}") }

fn refusal(text: Str) -> Text {
  _ = parse(text) catch e { return "{e}" }
  "accepted"
}

fn role_refusal(role: Str) -> Text { refusal(`{"grace_ms": 0, "roles": {"a": ` + role + "}}") }

test "a rule that's left out is strict, and a startup stage that's left out asks nothing" {
  policy = with_roles(`"a": {"name": "a", "running": {"capabilities": ["kill", "*"]}}`)
  expect (policy.grace, policy.max_gap, policy.min_coverage_percent) == (500ms, 100ms, 90)
  expect policy.roles.get("a") == Role {
    name: "a",
    startup: unrestricted,
    running: Rules { capabilities: [:kill, :everything] },
  }
}

test "a mistake in a policy is refused" {
  expect refusal(`{"grace_ms": 0, "roles": {}}`).contains("at least one role")
  expect refusal(`{"grace_ms": -1, "roles": {"a": {"name": "a", "running": {}}}}`)
    .contains("grace_ms")
  expect role_refusal(`{"running": {}}`).contains("a name or a program")
  expect role_refusal(`{"name": "a"}`).contains("running")
  expect role_refusal(`{"name": "sixteen-letters!", "running": {}}`).contains("15 bytes")
  expect role_refusal(`{"name": "a", "running": {"open_files": ["/*/x"]}}`).contains("at its end")
  expect role_refusal(`{"name": "a", "running": {"min_filters": 2}}`)
    .contains("column 58 isn't allowed")
  expect role_refusal(`{"name": "a", "running": {"capabilities": ["fly"]}}`)
    .contains("capabilities")
}

test "a role or a rule can't be loosened by repeating it" {
  expect role_refusal(`{"name": "a", "running": {}}, "a": {"name": "b", "running": {}}`)
    .contains("appears twice")
  expect role_refusal(`{"name": "a", "running": {"open_files": [], "open_files": ["*"]}}`)
    .contains("appears twice")
}

test "a pattern is exact unless it ends in a star" {
  expect matches("/var/log/*", "/var/log/a/b") and matches("*", "") and matches("pipe", "pipe")
  expect not matches("/var/log/*", "/var/logs") and not matches("/etc/a", "/etc/ab")
}

test "a process gets the roles that it fits, or else all of them" {
  policy = with_roles(
    [
      `"a": {"name": "web*", "running": {}}`,
      `"b": {"program": "/bin/b", "running": {}}`,
      `"c": {"name": "c", "program": "/bin/c", "running": {}}`,
    ].join(",")
  )
  expect policy.roles_for("web-1", none) == Set.of(["a"])
  expect policy.roles_for("web-1", "/bin/b") == Set.of(["a", "b"])
  expect policy.roles_for("c", "/bin/c") == Set.of(["c"])
  expect policy.roles_for("c", "/bin/sh") == Set.of(["a", "b", "c"])
  expect policy.roles_for("c", none) == Set.of(["a", "b", "c"])
}

test "the grace period ends at its last instant" {
  policy = with_roles(`"a": {"name": "a", "running": {}}`)
  expect policy.stage_at(499_999us) == :startup
  expect policy.stage_at(500ms) == :running
}

test "a role may start its own kind, and its counts needn't be within reach" {
  policy = with_roles(
    `"supervisor": {"name": "sup", "min_seen": 0, "max_running": 1,`
      + `"may_start": ["supervisor", "decoder"], "running": {}},`
      + `"decoder": {"name": "dec", "min_seen": 5, "max_running": 0, "may_start": [], "running": {}}`
  )
  expect policy.roles.map((_, role) => (role.min_seen, role.max_running, role.may_start))
    == [(0, 1, ["supervisor", "decoder"]), (5, 0, [])]
}
