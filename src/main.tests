// Audits of real processes are in test/, since the simulated machine has no /proc.
import server/scenarios { run_command }

const valid = `{"grace_ms": 0, "roles": {"a": {"name": "a", "running": {}}}}`

test "an audit that can't begin exits with 2, and prints no report" with scenarios {
  (arguments, message) = each(
    ("service", "is needed"),
    ("-p good --interval 0s service", "more than zero"),
    ("-p absent service", "no such file"),
    ("-p bad service", "can't use the policy"),
  )
  scenarios.run(main, autostart: false, files: [("good", valid), ("bad", "[]")], () => {
    outcome = run_command(arguments)
    expect (outcome.exit_code, outcome.stdout) == (2, "")
    expect outcome.stderr.contains(message)
  })
}
