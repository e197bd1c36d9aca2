import ./examples { loose }
import ./policy { Role }
import ./report { Report }
import ./timelines {
  Stint, child_of, decoder, findings, policy_of, process, report_on, supervisor, verdicts,
}

fn parents(written: Report) -> List<Int?> {
  written.processes.map(seen => seen.parent else panic("the field is always there"))
}

test "a parent is the one at the first sample, if it was ever sampled itself" {
  orphan = Stint { ..process(12, "dec", 300ms, 400ms), origin: child_of(11) }
  written = report_on(policy_of(supervisor, decoder), [
    process(10, "sup"),
    Stint { ..process(11, "dec", to: 400ms), from: 320ms },
    orphan,
    Stint { ..orphan.renamed("dec"), origin: each(child_of(10), :orphaned) },
    Stint {
      ..process(13, "dec", 600ms),
      origin: each(child_of(9), child_of(11, 500ms), :orphaned),
    },
  ])
  expect written.processes.map(seen => seen.pid) == [10, 12, 11, 13]
  expect parents(written) == [none, 11, 10, none] and written.verdict == :passed
  expect written.as_json().count(`"parent": null`) == 2
    and written.as_json().contains(`"parent": 11`)
}

fn supervised(max_supervisors: Count? = 1, decoder_may_start: List<Text>? = []) -> Policy {
  policy_of(
    Role { ..supervisor, min_seen: 1, max_running: max_supervisors, may_start: ["decoder"] },
    Role { ..decoder, min_seen: 2, may_start: decoder_may_start },
  )
}

fn beside_two_decoders(others: [Stint], policy: Policy = supervised()) -> Report {
  report_on(
    policy,
    [process(10, "sup"), process(11, "dec", to: 400ms), process(12, "dec")] + others,
  )
}

test "a supervisor that starts only decoders passes" {
  expect beside_two_decoders([]).verdict == :passed
  child = process(13, "sup", 100ms, 280ms)
  expect beside_two_decoders([child, child.renamed("dec")]).verdict == :passed
}

test "a child that keeps the supervisor's name, or takes an unknown one, fails twice" {
  written = beside_two_decoders([process(13, each("sup", "odd"), 100ms)])
  expect written.verdict == :failed and verdicts(written) == [:passed, :passed, :passed, :failed]
  expect written.as_text().contains("""
    from 100 to 800 ms
      violation (running): is over the limit of 1 for role supervisor
        seen from 300 to 800 ms
      violation (running): was started by process 10, which may not start it
        seen from 100 to 800 ms

    Coverage
    """)
}

test "it's a doubt if the child or its parent was last seen in its grace period" {
  brief = beside_two_decoders([process(13, "sup", 100ms, 200ms)])
  expect brief.verdict == :inconclusive
  expect findings(brief)
    == ["13 doubt startup 100-200: was started by process 10, which may not start it"]

  child = Stint { ..process(14, "dec", 200ms), origin: child_of(13, 100ms) }
  orphaned = beside_two_decoders([process(13, "dec", 100ms, 280ms), child])
  expect orphaned.verdict == :inconclusive
  expect findings(orphaned)
    == ["14 doubt running 200-800: was started by process 13, which may not start it"]
}

test "a decoder's child can't become a supervisor, even once the decoder has exited" {
  child = Stint { ..process(13, "dec", 300ms, 400ms), origin: child_of(11) }
  adopted = Stint { ..child.renamed("sup"), origin: :orphaned }
  written = beside_two_decoders([child, adopted], supervised(max_supervisors: none))
  expect written.verdict == :failed and parents(written) == [none, 10, 10, 11]
  expect findings(written)
    == ["13 violation running 300-800: was started by process 11, which may not start it"]
}

test "a parent that wasn't seen is a doubt, unless every role may start its child" {
  orphan = Stint {
    ..process(13, "dec", 100ms),
    origin: each(child_of(9), child_of(10, 50ms), :orphaned),
  }

  written = beside_two_decoders([orphan])
  expect written.verdict == :inconclusive
  expect findings(written) == ["13 doubt running 100-800: its parent wasn't seen"]
  expect beside_two_decoders([orphan], supervised(decoder_may_start: none)).verdict == :passed
  expect beside_two_decoders([Stint { ..orphan, status: loose }]).verdict == :failed
}

test "the first process to be sampled isn't exempt, unless it's the one that was launched" {
  daemon = Stint { ..process(11, "sup"), origin: each(child_of(10), :orphaned) }
  expect findings(report_on(supervised(), [daemon]))
    == ["11 doubt running 0-800: its parent wasn't seen"]
}

test "a role that a parent gains later counts against a child that has already exited" {
  parent = process(10, "sup", to: 600ms)
  stints = [parent, parent.renamed(each("dec", "odd")), process(11, "dec", to: 300ms)]
  expect verdicts(report_on(supervised(), stints)) == [:passed, :failed]
}
