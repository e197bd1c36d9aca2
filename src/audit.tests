import ./examples { confined, loose, sample_of, thread_with, two_roles }
import ./policy { Role }
import ./sample { Origin }
import ./timelines { Stint, decoder, findings, policy_of, report_on, supervisor }

fn verdict_on(sweep: Sweep) -> Verdict {
  var audit = Audit.new(two_roles(), 2s)
  audit.add_sweep(sweep)
  audit.verdict()
}

fn good() -> Sample { sample_of([thread_with(confined)]) }

test "one bad child fails the service, however little of the run was covered" {
  child = Sample { ..sample_of([thread_with(loose)]), id: ProcessId { pid: 11, born: 1s } }
  expect verdict_on(Sweep { samples: [good(), child], ended: each(2010ms, 1h) }) == :failed
}

test "a violation outranks a hidden process" {
  sweep = Sweep { samples: [sample_of([thread_with(loose)])], hidden: [11], ended: 2010ms }
  expect verdict_on(sweep) == :failed
}

test "a pass needs a process, enough coverage and nothing hidden" {
  expect verdict_on(Sweep { samples: [good()], ended: 2111ms }) == :passed
  expect verdict_on(Sweep { samples: [good()], ended: 2112ms }) == :inconclusive
  expect verdict_on(Sweep { samples: [], ended: 2010ms }) == :inconclusive
  expect verdict_on(Sweep { samples: [good()], hidden: [11], ended: 2010ms }) == :inconclusive
}

test "a reused process ID is a new process, with its own grace period" {
  var audit = Audit.new(two_roles(), 2s)
  reborn = Sample {
    ..sample_of([thread_with(loose)], 1020ms),
    id: ProcessId { pid: 10, born: 2010ms },
  }

  audit.add_sweep(Sweep { samples: [good()], ended: 2s })
  audit.add_sweep(Sweep { samples: [reborn], ended: 2020ms })
  expect audit.processes.map((_, history) => history.stage) == [:running, :startup]
}

test "a process isn't judged by another's samples" {
  var audit = Audit.new(two_roles(), 2s)
  child = Sample { ..sample_of([thread_with(loose)]), id: ProcessId { pid: 11, born: 1s } }
  audit.add_sweep(Sweep { samples: [good(), child], ended: 2010ms })
  audit.add_sweep(Sweep { samples: [child], ended: 2020ms })
  audit.add_sweep(Sweep { samples: [child, good()], ended: 2030ms })
  expect audit.processes.map((id, history) => (id.pid, history.samples, history.verdict()))
    == [(10, 2, :passed), (11, 3, :failed)]
}

type Slot = Int where 0 <= it <= 3
type Few = Int where 0 <= it <= 2
type Name = sup | dec | odd
type Title = supervisor | decoder
type Source = launch | orphan | parent(Slot)
data Fields { min_seen: Few, max_running: Few?, may_start: List<Title>? }
data Look { name: Name, source: Source }

// Two were born together, one reuses an ID, and the youngest has the lowest.
const cast = [
  ProcessId { pid: 12, born: 0s },
  ProcessId { pid: 11, born: 0s },
  ProcessId { pid: 12, born: 50ms },
  ProcessId { pid: 10, born: 150ms },
]

const sweep_times = [160ms, 200ms, 300ms, 400ms, 500ms]

fn Fields.added_to(self, role: Role) -> Role {
  may_start = @may_start.map(titles => titles.map(title => "{title.name}"))
  Role { ..role, min_seen: @min_seen, max_running: @max_running, may_start }
}

fn is_running(look: Stint) -> Bool { look.to >= look.id.born + 200ms }

// The names that a process answers for at this look.
fn names_at(looks: [Stint], look: Stint) -> List<Text> {
  looks
      .filter(other => other.id == look.id and other.to < look.to and is_running(other))
      .map(other => other.name)
    + [look.name]
}

fn has_role(looks: [Stint], look: Stint, title: Title) -> Bool {
  names_at(looks, look).any(name => name == "odd" or title.name.starts_with(name))
}

fn model_findings(fields: [Fields; 2], looks: [Stint], id: ProcessId) -> List<Text> {
  own = looks.filter(look => look.id == id)
  (some(first), some(last)) = (own.first(), own.last()) else return []
  var lines = List<Text>()
  for title in Title.all {
    limit = fields[Int(title)].max_running else continue
    holders = looks.filter(look => is_running(look) and has_role(looks, look, title))
    elders = holders.filter(look => (look.id.born, look.id.pid) < (id.born, id.pid))
    over =
      holders.filter(look => look.id == id and elders.count(elder => elder.to == look.to) >= limit)
    (some(start), some(end)) = (over.first(), over.last()) else continue
    problem = "is over the limit of {limit} for role {title.name}"
    lines.push("{id.pid} violation running {start.to.ms()}-{end.to.ms()}: {problem}")
  }

  objectors = Title.all.filter(
    title => fields[Int(title)].may_start is some(allowed)
      and Title.all.any(held => has_role(looks, last, held) and not allowed.has(held))
  )
  when = "{if is_running(last) { "running" } else { "startup" }} {first.to.ms()}-{last.to.ms()}"
  if looks.last_where(look => first.origin == :child_of(look.id)) is some(parent) {
    kind = if is_running(parent) and is_running(last) { "violation" } else { "doubt" }
    problem = "was started by process {parent.id.pid}, which may not start it"
    if objectors.any(title => has_role(looks, parent, title)) {
      lines.push("{id.pid} {kind} {when}: {problem}")
    }
  } else if first.origin != :launched and not objectors.is_empty() {
    lines.push("{id.pid} doubt {when}: its parent wasn't seen")
  }

  lines
}

test "roles are counted, and parents checked, as a plain model has it" (
  fields: [Fields; 2],
  sweeps: [[Look?; 4]; 5],
) {
  var looks = List<Stint>()
  for at, time in sweep_times {
    for slot, id in cast {
      look = sweeps[at][slot] else continue
      origin: Origin = match look.source {
        :launch => :launched
        :orphan => :orphaned
        :parent(parent) => :child_of(cast[parent])
      }

      looks.push(Stint { id, origin, name: look.name.name, from: time, to: time })
    }
  }

  lines = cast.flat_map(id => model_findings(fields, looks, id))
  known = cast
    .filter_map(id => looks.last_where(look => look.id == id))
    .filter(look => not names_at(looks, look).has("odd"))
  doubts = Title.all.filter_map(title => {
    (seen, needed) =
      (known.count(look => has_role(looks, look, title)), fields[Int(title)].min_seen)
    if seen < needed { "role {title.name}: {seen} seen, {needed} needed" } else { none }
  })

  written = report_on(policy_of(fields[0].added_to(supervisor), fields[1].added_to(decoder)), looks)
  expect findings(written).sorted() == lines.sorted()
  expect written.doubts.filter(doubt => doubt != "no process was sampled") == doubts
  expect (written.verdict == :failed) == lines.any(line => line.contains("violation"))
  expect (written.verdict == :passed)
    == (lines.is_empty() and doubts.is_empty() and not looks.is_empty())
}
