// Audits a supervisor whose indexers are slow to restrict themselves, and whose decoders are quick.
import ./examples { confined, loose, sample_of, thread_with }
import ./history { History }
import ./policy { Policy, Role, Rules, unrestricted }
import ./report { Report }
import ./sample { Pid, ProcessId, Sample }
import ./timelines { Stint, child_of, findings, process, report_on, verdicts }

const supervisor = Role { program: "/srv/supervisor", running: unrestricted }
const indexer = Role { program: "/srv/indexer", grace: 1500ms, running: Rules {} }
const decoder = Role { program: "/srv/decoder", grace: 200ms, running: Rules {} }

// These replace the roles that have their titles.
fn policy_with(changes: [(Text, Role)] = []) -> Policy {
  var roles = Map<Text, Role>()
  roles["supervisor"] = supervisor
  roles["indexer"] = indexer
  roles["decoder"] = decoder
  for (title, role) in changes { roles[title] = role }
  Policy { grace: 600ms, roles }
}

fn unconfined(pid: Pid, file: Str, to: Duration = 2s) -> Stint {
  Stint { ..process(pid, file, to: to), program: "/srv/{file}", status: loose }
}

// It's first seen between its fork and its exec.
fn child(pid: Pid, file: Str, restricts_at: Duration) -> List<Stint> {
  [
    unconfined(pid, "supervisor", to: 0s),
    Stint { ..unconfined(pid, file, to: restricts_at - 20ms), from: 20ms },
    Stint { ..unconfined(pid, file), from: restricts_at, status: confined },
  ]
}

fn supervising(children: [Stint], policy: Policy = policy_with()) -> Report {
  report_on(policy, [unconfined(10, "supervisor")] + children, 2s)
}

fn periods(written: Report) -> List<Int> { written.processes.map(seen => seen.grace_ms) }

test "each process has its role's period, or else the policy's" {
  children = child(11, "indexer", 1s) + child(12, "decoder", 100ms)
  written = supervising(children)
  expect written.verdict == :passed and periods(written) == [600, 1500, 200]
  expect written.as_json().contains(`"grace_ms": 1500,`)

  hurried = supervising(children, policy_with([("indexer", Role { ..indexer, grace: none })]))
  expect verdicts(hurried) == [:passed, :failed, :passed]
  expect findings(hurried) == ["11 violation running 600-980: no_new_privs isn't set"]
}

test "each process is held to its running rules from the end of its own period" {
  threaded = child(12, "indexer", 1s)
    .map(stint => Stint { ..stint, other_threads: [thread_with(loose, 13)] })
  written = supervising(child(11, "decoder", 400ms) + threaded)
  expect written.verdict == :failed
    and findings(written) == [
      "11 violation running 200-380: no_new_privs isn't set",
      "12 violation running 1500-2000: no_new_privs isn't set",
    ]
  expect written.processes[2].findings[0].threads.map(thread => thread.id) == [13]
}

test "a process with several roles, or none, has the shortest of their periods" {
  written = supervising(child(11, "indexer", 1s) + child(12, "stranger", 400ms), policy_with([
    ("index", Role { name: "index*", running: Rules {} }),
  ]))
  expect written.processes[1].roles == ["indexer", "index"] and periods(written) == [600, 600, 200]
  expect written.verdict == :failed
    and findings(written) == [
      "11 violation running 600-980: no_new_privs isn't set",
      "12 violation running 200-380: no_new_privs isn't set",
    ]
}

test "a process that ends unrestricted within its own period is a doubt" {
  written = supervising([unconfined(11, "indexer", to: 1s)])
  expect written.verdict == :inconclusive and findings(written).is_empty()
  expect written.as_text().contains("doubt: last seen in its grace period")
}

test "a process counts toward a limit from the end of its own period" {
  written = supervising(child(11, "indexer", 1s) + child(12, "indexer", 1s), policy_with([
    ("indexer", Role { ..indexer, max_running: 1 }),
  ]))
  expect verdicts(written) == [:passed, :passed, :failed]
  expect findings(written)
    == ["12 violation running 1500-2000: is over the limit of 1 for role indexer"]
}

test "a forbidden start is a violation once the parent and the child are past their own periods" {
  (parent_ends, child_ends, expected) = each(
    (1500ms, 200ms, "violation running 0-200"),
    (1480ms, 200ms, "doubt running 0-200"),
    (1500ms, 180ms, "doubt startup 0-180"),
  )
  written = supervising(
    [
      Stint { ..unconfined(11, "indexer", parent_ends), status: confined },
      Stint { ..unconfined(12, "decoder", child_ends), status: confined, origin: child_of(11) },
    ],
    policy_with([("indexer", Role { ..indexer, may_start: [] })]),
  )
  expect findings(written) == ["12 {expected}: was started by process 11, which may not start it"]
}

test "the report rounds a period down" {
  (grace, shown) = each((0s, 0), (999us, 0), (1_500_999us, 1500))
  policy = policy_with([("supervisor", Role { ..supervisor, grace })])
  expect periods(supervising([], policy)) == [shown]
}

type Millis = Int where 0 <= it <= 300

// Process 11 is first sampled at `from`.
fn forked(
  born: Duration,
  execs_at: Duration,
  restricts_at: Duration,
  from: Duration,
) -> List<Stint> {
  decoding = Stint { ..unconfined(11, "decoder"), id: ProcessId { pid: 11, born } }
  waiting = Stint {
    ..decoding,
    name: "supervisor",
    program: "/srv/supervisor",
    has_yet_to_exec: true,
  }

  [
    Stint { ..waiting, from, to: execs_at - 1us },
    Stint { ..decoding, from: max(from, execs_at), to: restricts_at - 1us },
    Stint { ..decoding, from: max(from, restricts_at), status: confined },
  ]
}

test "a child that execs within 100 ms fares the same, whether or not it's seen before that" (
  born: Millis,
  wait: Millis,
  work: Millis,
  supervisors_period: Millis,
  has_limit: Bool,
) {
  policy = policy_with([
    (
      "supervisor",
      Role {
        ..supervisor,
        grace: each(0, supervisors_period) * 1ms,
        max_running: if has_limit { 1 } else { none },
      },
    ),
  ])
  execs_at = (born + wait % 101) * 1ms
  (seen, unseen) = (
    supervising(forked(born * 1ms, execs_at, execs_at + work * 1ms, born * 1ms), policy),
    supervising(forked(born * 1ms, execs_at, execs_at + work * 1ms, execs_at), policy),
  )
  expect verdicts(seen) == verdicts(unseen) and findings(seen) == findings(unseen)
  expect seen.processes[1].roles == ["decoder"] and seen.processes[1].grace_ms == 200
}

test "a child that has yet to exec at 100 ms counts toward its parent's limit, and keeps its role" {
  policy = policy_with([("supervisor", Role { ..supervisor, grace: 0s, max_running: 1 })])
  written = supervising(forked(0s, 300ms, 300ms, 0s), policy)
  expect written.processes[1].roles == ["supervisor", "decoder"] and periods(written) == [0, 0]
  expect findings(written)
    == ["11 violation running 100-2000: is over the limit of 1 for role supervisor"]
}

// The first three are roles too. The one called "plain" is matched by its program, and the others
// by their names.
type Word = slow | quick | plain | odd
type Step = Int where 0 <= it <= 5
data Look { name: Word, file: Word?, is_confined: Bool, has_yet_to_exec: Bool }

// The third look is the first that's past a child's first 100 ms.
const stride = 50ms

fn model_roles(name: Word, file: Word?) -> List<Word> {
  matched = [Word.slow, Word.quick, Word.plain].filter(role => if role is :plain {
    file == role
  } else {
    name == role
  })

  if matched.is_empty() { [:slow, :quick, :plain] } else { matched }
}

test "periods, stages and verdicts are as a plain model has them" (
  shared: Step,
  own: [Step?; 3],
  looks: [Look; 5],
) {
  var roles = Map<Text, Role>()
  for word in [Word.slow, Word.quick, Word.plain] {
    role = Role {
      name: word.name,
      grace: own[Int(word)].map(step => step * stride),
      running: Rules {},
    }

    roles[word.name] = if word is :plain {
      Role { ..role, name: none, program: "/srv/plain" }
    } else {
      role
    }
  }

  policy = Policy { grace: shared * stride, roles }
  var history = History.new(1s), binding = List<Word>(), is_over = false, is_broken = false
  var held = Set<Text>()
  for step, look in looks {
    status = if look.is_confined { confined } else { loose }
    sample = sample_of([thread_with(status)], step * stride, look.name.name)
    program = look.file.map(file => "/srv/{file.name}")
    history.record(policy, Sample { ..sample, program, has_yet_to_exec: look.has_yet_to_exec })

    was_new_child = 1 <= step <= 2 and looks[step - 1].has_yet_to_exec
    if not is_over { held.clear() }
    if look.file is some(file)
        and (step == 0 or (look.file != looks[step - 1].file and (not is_over or was_new_child))) {
      binding = model_roles(file, file)
      held.clear()
    }

    held.extend(model_roles(look.name, look.file).map(role => "{role.name}"))
    expect history.roles == held

    binding += model_roles(look.name, look.file)
    period = binding.map(role => own[Int(role)] else shared).min() else panic("it has a role")
    is_over = step >= period
    is_broken = is_broken or (is_over and not look.is_confined)
    expect (history.grace, history.stage == :running) == (period * stride, is_over)
    expect (history.verdict() == :failed) == is_broken
    expect history.roles.keys().all(title => history.grace <= policy.role_grace(roles[title]))
  }
}
