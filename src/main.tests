// Audits of real processes are in test/, since the simulated machine has no /proc.
import server/scenarios { run_command }

const valid = `{"grace_ms": 0, "roles": {"a": {"name": "a", "running": {}}}}`

test "an audit that can't begin exits with 2, and prints no report" with scenarios {
  (arguments, message) = each(
    ("service", "is needed"),
    ("-p good --interval 0s service", "more than zero"),
    ("-p absent service", "no such file"),
    ("-p bad service", "can't use the policy"),
  )
  scenarios.run(main, autostart: false, files: [("good", valid), ("bad", "[]")], () => {
    outcome = run_command(arguments)
    expect (outcome.exit_code, outcome.stdout) == (2, "")
    expect outcome.stderr.contains(message)
  })
}

test "a policy can't say what's inherited" with scenarios {
  text = `{"grace_ms": 300, "roles": {"helper": {"name": "helper", "running": {}}}, "inherited": ["no_new_privs"]}`
  scenarios.run(main, autostart: false, files: [("policy.json", text)], () => {
    outcome = run_command("--policy policy.json /bin/true")
    expect (outcome.exit_code, outcome.stdout) == (2, "")
    expect outcome.stderr.contains("can't use the policy")
  })
}

test "a role's period has to be a length of time, and doesn't stand in for the policy's"
    with scenarios {
  text = each(
    `{"grace_ms": 600, "roles": {"indexer": {"program": "/srv/indexer", "grace_ms": 1500, "running": {}}, "decoder": {"program": "/srv/decoder", "grace_ms": -1, "running": {}}}}`,
    `{"grace_ms": 600, "roles": {"indexer": {"program": "/srv/indexer", "grace_ms": "2s", "running": {}}}}`,
    `{"roles": {"indexer": {"program": "/srv/indexer", "grace_ms": 1500, "running": {}}, "decoder": {"program": "/srv/decoder", "grace_ms": 200, "running": {}}}}`,
  )
  scenarios.run(main, autostart: false, files: [("policy.json", text)], () => {
    outcome = run_command("--policy policy.json /bin/true")
    expect (outcome.exit_code, outcome.stdout) == (2, "")
    expect outcome.stderr.contains("can't use the policy") and outcome.stderr.contains("grace_ms")
  })
}

// Each argument is more fields for that role, with a comma after each.
fn supervised(supervisor: Str, decoder: Str) -> Text {
  `{"grace_ms": 200, "roles": {"supervisor": {"name": "sup", `
    + supervisor
    + `"running": {}}, "decoder": {"name": "dec", `
    + decoder
    + `"running": {}}}}`
}

test "a mistake in a role's fields is refused, and named" with scenarios {
  (text, named) = each(
    (supervised("", `"min_seen": 1.5,`), "min_seen"),
    (supervised("", `"min_seen": -1,`), "min_seen"),
    (supervised(`"max_running": -1,`, ""), "max_running"),
    (supervised(`"max_running": 0.5,`, ""), "max_running"),
    (supervised(`"may_start": ["decoder", "encoder"],`, ""), "encoder"),
    (supervised("", `"may_start": ["sup"],`), "lists sup,"),
    (supervised("", `"may_start": ["*"],`), "*"),
  )
  scenarios.run(main, autostart: false, files: [("policy.json", text)], () => {
    outcome = run_command("--policy policy.json /bin/true")
    expect (outcome.exit_code, outcome.stdout) == (2, "")
    expect outcome.stderr.contains("can't use the policy") and outcome.stderr.contains(named)
  })
}

test "a name that's too long, a misplaced star or a coverage over 100% is refused" with scenarios {
  (text, named) = each(
    (
      `{"grace_ms": 200, "roles": {"decoder": {"name": "a-very-long-name", "running": {}}}}`,
      "15 bytes",
    ),
    (
      `{"grace_ms": 200, "roles": {"decoder": {"program": "/srv/*/decoder", "running": {}}}}`,
      "at its end",
    ),
    (
      `{"grace_ms": 200, "min_coverage_percent": 101, "roles": {"decoder": {"name": "dec", "running": {}}}}`,
      "min_coverage_percent",
    ),
  )
  scenarios.run(main, autostart: false, files: [("policy.json", text)], () => {
    outcome = run_command("--policy policy.json /bin/true")
    expect (outcome.exit_code, outcome.stdout) == (2, "")
    expect outcome.stderr.contains("can't use the policy") and outcome.stderr.contains(named)
  })
}
