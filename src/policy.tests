fn with_roles(roles: Str) -> Policy { parse(`{"grace_ms": 500, "roles": {` + roles + "}}") }

fn refusal(text: Str) -> Text {
  _ = parse(text) catch e { return "{e}" }
  "accepted"
}

fn role_refusal(role: Str) -> Text { refusal(`{"grace_ms": 0, "roles": {"a": ` + role + "}}") }

test "a rule that's left out is strict, and a startup stage that's left out asks nothing" {
  policy = with_roles(`"a": {"name": "a", "running": {"capabilities": ["kill", "*"]}}`)
  expect (policy.grace, policy.max_gap, policy.min_coverage_percent) == (500ms, 100ms, 90)
  expect policy.roles.get("a") == Role {
    name: "a",
    startup: unrestricted,
    running: Rules { capabilities: [:kill, :everything] },
  }
}

test "a mistake in a policy is refused" {
  expect refusal(`{"grace_ms": 0, "roles": {}}`).contains("at least one role")
  expect refusal(`{"grace_ms": -1, "roles": {"a": {"name": "a", "running": {}}}}`)
    .contains("grace_ms")
  expect role_refusal(`{"running": {}}`).contains("a name or a program")
  expect role_refusal(`{"name": "a"}`).contains("running")
  expect role_refusal(`{"name": "sixteen-letters!", "running": {}}`).contains("15 bytes")
  expect role_refusal(`{"name": "a", "running": {"open_files": ["/*/x"]}}`).contains("at its end")
  expect role_refusal(`{"name": "a", "running": {"min_filters": 2}}`)
    .contains("column 58 isn't allowed")
  expect role_refusal(`{"name": "a", "running": {"capabilities": ["fly"]}}`)
    .contains("capabilities")
}

test "a role or a rule can't be loosened by repeating it" {
  expect role_refusal(`{"name": "a", "running": {}}, "a": {"name": "b", "running": {}}`)
    .contains("appears twice")
  expect role_refusal(`{"name": "a", "running": {"open_files": [], "open_files": ["*"]}}`)
    .contains("appears twice")
}

test "a pattern is exact unless it ends in a star" {
  expect matches("/var/log/*", "/var/log/a/b") and matches("*", "") and matches("pipe", "pipe")
  expect not matches("/var/log/*", "/var/logs") and not matches("/etc/a", "/etc/ab")
}

test "a process gets the roles that it fits, or else all of them" {
  policy = with_roles(
    [
      `"a": {"name": "web*", "running": {}}`,
      `"b": {"program": "/bin/b", "running": {}}`,
      `"c": {"name": "c", "program": "/bin/c", "running": {}}`,
    ].join(",")
  )
  expect policy.roles_for("web-1", none) == Set.of(["a"])
  expect policy.roles_for("web-1", "/bin/b") == Set.of(["a", "b"])
  expect policy.roles_for("c", "/bin/c") == Set.of(["c"])
  expect policy.roles_for("c", "/bin/sh") == Set.of(["a", "b", "c"])
  expect policy.roles_for("c", none) == Set.of(["a", "b", "c"])
}

test "the grace period ends at its last instant" {
  policy = with_roles(`"a": {"name": "a", "running": {}}`)
  expect stage_at(499_999us, policy.grace_for("a", none)) == :startup
  expect stage_at(500ms, policy.grace_for("a", none)) == :running
}

test "a process gets the shortest period of its roles, which is the policy's unless they say" {
  policy = with_roles(
    [
      `"slow": {"program": "/bin/slow", "grace_ms": 1500, "running": {}}`,
      `"instant": {"name": "instant", "grace_ms": 0, "running": {}}`,
      `"null": {"name": "null", "grace_ms": null, "running": {}}`,
      `"plain": {"name": "plain", "running": {}}`,
    ].join(",")
  )
  expect policy.grace_for("slow", "/bin/slow") == 1500ms
  expect policy.grace_for(each("null", "plain"), each("/bin/other", "/bin/slow")) == 500ms
  expect policy.grace_for(each("instant", "stranger"), "/bin/other") == 0s

  // The policy's period doesn't count if no role uses it.
  expect with_roles(`"a": {"name": "a", "grace_ms": 900, "running": {}}`).grace_for("b", none)
    == 900ms
}

test "a role's period takes the same numbers as the policy's" {
  value = each("0", "-0", "1.5", "2e3", "1e30", "1e999", "-1", "-0.5", `"2s"`, `"5"`, "true", "[]")
  shared = `{"grace_ms": ` + value + `, "roles": {"a": {"name": "a", "running": {}}}}`
  own = `"a": {"name": "a", "grace_ms": ` + value + `, "running": {}}`
  if refusal(shared) == "accepted" {
    expect with_roles(own).grace_for("a", none) == parse(shared).grace
  } else {
    expect refusal(`{"grace_ms": 0, "roles": {` + own + "}}").contains("grace_ms")
  }
}

test "a role may start its own kind, and its counts needn't be within reach" {
  policy = with_roles(
    `"supervisor": {"name": "sup", "min_seen": 0, "max_running": 1,`
      + `"may_start": ["supervisor", "decoder"], "running": {}},`
      + `"decoder": {"name": "dec", "min_seen": 5, "max_running": 0, "may_start": [], "running": {}}`
  )
  expect policy.roles.map((_, role) => (role.min_seen, role.max_running, role.may_start))
    == [(0, 1, ["supervisor", "decoder"]), (5, 0, [])]
}
