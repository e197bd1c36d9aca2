import ./report { Report }
import ./timelines { Span, child_of, decoder, policy_of, process, report_on, supervisor }

fn parents(written: Report) -> List<Int?> {
  written.processes.map(seen => seen.parent else panic("the field is always there"))
}

test "a parent is the one at the first sample, if it was ever sampled itself" {
  orphan = Span { ..process(12, "dec", 300ms, 400ms), origin: child_of(11) }
  written = report_on(policy_of(supervisor, decoder), [
    process(10, "sup"),
    Span { ..process(11, "dec", to: 400ms), from: 320ms },
    orphan,
    Span { ..orphan.renamed("dec"), origin: each(child_of(10), :orphaned) },
    Span { ..process(13, "dec", 600ms), origin: each(child_of(9), child_of(11, 500ms), :orphaned) },
  ])
  expect written.processes.map(seen => seen.pid) == [10, 12, 11, 13]
  expect parents(written) == [none, 11, 10, none] and written.verdict == :passed
  expect written.as_json().count(`"parent": null`) == 2
    and written.as_json().contains(`"parent": 11`)
}
