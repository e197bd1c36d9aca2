import ./examples { confined, loose, sample_of, thread_with, two_roles }
import ./policy { Role, Rules }
import ./status { Status }

fn history_of(samples: [Sample], policy: Policy = two_roles()) -> History {
  var history = History.new(1s)
  for sample in samples { history.record(policy, sample) }
  history
}

test "one thread that missed the change fails the process, even after it has exited" {
  both = [thread_with(confined), thread_with(loose, 11)]
  history = history_of([
    sample_of(both, 100ms),
    sample_of(both, 600ms),
    sample_of(both, 700ms),
    sample_of([thread_with(confined)], 800ms),
  ])
  expect history.verdict() == :failed
  expect history.findings.keys() == [Finding { stage: :running, problem: :new_privs }]
  evidence = history.findings.values()[0]
  expect (evidence.first_seen, evidence.last_seen) == (1600ms, 1700ms)
  expect evidence.threads.keys() == [11]
}

test "a process that ends during startup passes only if it had restricted itself" {
  start = sample_of([thread_with(loose)], 0s)
  expect history_of([start]).verdict() == :inconclusive
  expect history_of([start, sample_of([thread_with(confined)], 100ms)]).verdict() == :passed
}

test "the startup rules apply during the grace period" {
  role = Role { name: "helper", startup: Rules {}, running: Rules {} }
  strict = Policy { grace: 500ms, roles: Map.of_pairs([("helper", role)]) }
  history = history_of([sample_of([thread_with(loose)], 0s)], strict)
  expect history.findings.keys() == [Finding { stage: :startup, problem: :new_privs }]
}

test "a new name doesn't restart the grace period" {
  history = history_of([
    sample_of([thread_with(loose)], 499ms),
    sample_of([thread_with(loose)], 500ms, each("helper-2", "stranger")),
  ])
  expect history.verdict() == :failed
}

test "a process can take a more trusted role during startup, but not after it" {
  renamed = sample_of([thread_with(loose)], 900ms, "supervisor")
  expect history_of([sample_of([thread_with(confined)], 499ms), renamed]).verdict() == :passed
  expect history_of([sample_of([thread_with(confined)], 500ms), renamed]).verdict() == :failed
}

test "a process of unknown role may only do what every role may" {
  thread = Thread { ..thread_with(confined), open_files: [each("/log/a", "socket")] }
  expect history_of([sample_of([thread], 1s, "stranger")]).verdict() == :failed
  expect history_of([sample_of([thread_with(confined)], 1s, "stranger")]).verdict() == :passed
}

test "a lack of evidence isn't a pass" {
  incomplete = sample_of([thread_with(Status { ..confined, seccomp: none })])
  expect history_of([incomplete, sample_of([thread_with(confined)])]).verdict() == :inconclusive
  expect history_of([sample_of([])]).verdict() == :inconclusive
  expect history_of([]).verdict() == :inconclusive
}

// Unless the process is a new child, it makes no difference whether it may have exec'd.
fn History.is_damned(self, policy: Policy, sample: Sample) -> Bool {
  @is_damned_by(policy, sample, may_have_execed: each(true, false))
}

test "a disturbed look is damning only if no name could excuse it, and it shows something new" {
  no_flag = sample_of([thread_with(loose)], 1s, each("helper", "supervisor"))
  starting = history_of([sample_of([thread_with(confined)], 100ms)])
  expect not starting.is_damned(two_roles(), no_flag)
  expect starting.is_damned(two_roles(), Sample { ..no_flag, writable_code: ["[heap]"] })

  helper = history_of([sample_of([thread_with(confined)])])
  expect helper.is_damned(two_roles(), no_flag)
  expect not helper.is_damned(two_roles(), sample_of([thread_with(Status {})]))
  expect not history_of([sample_of([thread_with(loose)])]).is_damned(two_roles(), no_flag)
}

// Each role matches by name, and has the strictest rules.
fn with_periods(periods: [(Text, Duration)]) -> Policy {
  roles = Map.of(periods, ((name, grace)) => (name, Role { name, grace, running: Rules {} }))
  Policy { grace: 600ms, roles }
}

fn slow_and_quick() -> Policy { with_periods([("slow", 1500ms), ("quick", 200ms)]) }

// Hasn't restricted itself, and has the name that an exec of this file gives.
fn running_file(file: Str, age: Duration) -> Sample {
  Sample { ..sample_of([thread_with(loose)], age, file), program: "/bin/{file}" }
}

fn period_after(samples: [Sample]) -> (Duration, Stage) {
  history = history_of(samples, slow_and_quick())
  (history.grace, history.stage)
}

test "a new name can shorten a period, but can't lengthen one" {
  quickened = Sample { ..running_file("slow", 100ms), name: each("quick", "stranger") }
  expect period_after([running_file("slow", 0s), quickened]) == (200ms, :startup)
  expect period_after([quickened, running_file("slow", 200ms)]) == (200ms, :running)

  slowed = Sample {
    ..running_file("quick", 200ms),
    name: "slow",
    program: each("/bin/quick", none),
  }

  expect history_of([running_file("quick", 0s), slowed], slow_and_quick()).verdict() == :failed
}

test "a name that was taken before it could be seen gains no time either" {
  renamed = Sample { ..running_file(each("quick", "stranger"), 300ms), name: "slow" }
  expect period_after([renamed]) == (200ms, :running)
  expect period_after([running_file("slow", 0s), renamed]) == (200ms, :running)
  expect period_after([running_file("slow", 300ms)]) == (1500ms, :startup)
}

test "a program that can't be read is a doubt, and doesn't cost a role its period" {
  unread = Sample { ..running_file("slow", 300ms), program: none }
  expect period_after([unread]) == (1500ms, :startup)
  expect history_of([unread], slow_and_quick()).verdict() == :inconclusive
}

test "a new program brings its own period, from the birth, unless the old one has ended" {
  (early, slow) = (each("quick", "stranger"), running_file("slow", 300ms))
  expect period_after([running_file(early, 199ms), slow]) == (1500ms, :startup)
  expect period_after([running_file(early, 200ms), slow]) == (200ms, :running)
  expect period_after([slow, running_file(early, 320ms)]) == (200ms, :running)
}

test "a disturbed look is damning only once every period that the process could have is over" {
  starting = history_of([running_file("quick", 100ms)], slow_and_quick())
  expect not starting.is_damned(slow_and_quick(), running_file("quick", 1499ms))
  expect starting.is_damned(slow_and_quick(), running_file("quick", 1500ms))

  restricted = Sample { ..running_file("quick", 200ms), threads: [thread_with(confined)] }
  running = history_of([restricted], slow_and_quick())
  expect running.is_damned(slow_and_quick(), running_file(each("quick", "slow"), 220ms))
}

test "a disturbed look at a new child goes by its roles, unless an exec may have changed them" {
  policy = with_periods([("slow", 1500ms), ("quick", 0s)])
  (age, is_new) = each((99ms, true), (100ms, false))
  waiting = Sample {
    ..running_file("quick", age),
    threads: [thread_with(confined)],
    has_yet_to_exec: true,
  }

  child = history_of([waiting], policy)
  expect child.is_damned_by(policy, running_file("quick", 110ms), may_have_execed: false)
  expect child.is_damned_by(policy, running_file("quick", 110ms), may_have_execed: true)
    == not is_new
}

test "a new child's violations stand after its exec" {
  policy = with_periods([("slow", 1500ms), ("quick", 0s)])
  waiting = Sample { ..running_file("quick", 10ms), has_yet_to_exec: true }
  child = history_of([waiting, running_file("slow", 30ms)], policy)
  expect (child.grace, child.stage, child.verdict()) == (1500ms, :startup, :failed)
}

type Name = helper | supervisor | stranger
data Look { after_ms: u8, name: Name, first: Bool?, others: List<Bool?> }

test "matches a model, whatever the names and the threads' flags" (looks: List<Look>) {
  var history = History.new(1s), age_ms = 0
  var must_set_flag = false, is_broken = false, has_gap = false, ends_hardened = false
  var was_stranger = false, broken_at = List<Duration>()
  for look in looks {
    age_ms += look.after_ms
    flags = [look.first] + look.others
    threads = flags.map(flag => thread_with(Status { ..confined, no_new_privs: flag }))
    history.record(two_roles(), sample_of(threads, age_ms * 1ms, look.name.name))

    if age_ms >= 500 and look.name != :supervisor { must_set_flag = true }
    if must_set_flag and flags.has(false) { is_broken = true }
    if flags.has(none) { has_gap = true }
    ends_hardened = look.name == :supervisor or not flags.has(false)

    now = 1s + age_ms * 1ms
    if must_set_flag and flags.has(false) { broken_at.push(now) }
    if age_ms >= 500 and look.name == :stranger { was_stranger = true }
    evidence = history.findings.get(Finding { stage: :running, problem: :new_privs })
    expect (evidence?.first_seen, evidence?.last_seen) == (broken_at.first(), broken_at.last())
    expect history.last_seen == now
    expect history.is_unknown == (was_stranger or look.name == :stranger)
  }

  expect (history.verdict() == :failed) == is_broken
  expect (history.verdict() == :passed) == (ends_hardened and not is_broken and not has_gap)
}
