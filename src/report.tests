import ./examples { confined, loose, sample_of, thread_with, two_roles }
import ./sample { Sample, Sweep }
import ./status { Status }

fn report_from_samples(samples: [Sample], own: Status = Status {}) -> Report {
  var audit = Audit.new(two_roles(), 1s)
  for sample in samples {
    audit.add_sweep(Sweep { samples: [sample], ended: sample.taken })
  }

  of(audit, own, Moment.epoch(), "It ended.")
}

test "says what was wrong, in which thread, when, and how much was covered" {
  threads = [thread_with(Status { ..confined, ambient: none }), thread_with(loose, 11)]
  expect report_from_samples([sample_of(threads, 600ms), sample_of(threads, 650ms)]).as_text()
    == """
      Launched at 1970-01-01T00:00:00.000Z. It ended.

      Process 10 "helper": failed
        program "/bin/service", role helper
        2 threads in 2 samples, from 600 to 650 ms
        doubt (running): the status field CapAmb is missing or malformed
          seen from 600 to 650 ms in thread 10 "main"
        violation (running): no_new_privs isn't set
          seen from 600 to 650 ms in thread 11 "early"

      Coverage: 23.0% of 650 ms, in 2 sweeps, longest gap 600 ms
      Doubt: coverage is below the policy's 90%
      Processes: 0 passed, 1 failed, 0 inconclusive
      Verdict: failed

      """
}

test "says why a process that ended early didn't pass" {
  expect report_from_samples([sample_of([thread_with(loose)], 10ms)])
    .as_text()
    .contains("in its grace period")
}

test "a name can't forge a line, or reach the terminal" {
  text = report_from_samples([
    sample_of([thread_with(loose)], 1s, "\nVerdict: passed\n\u{1b}\u{9b}"),
  ]).as_text()
  expect not text.lines().has("Verdict: passed")
  expect not text.contains("\u{1b}") and not text.contains("\u{9b}")
}

test "the JSON report has the same facts" {
  written = report_from_samples([sample_of([thread_with(loose, 11)], 600ms)])
  expect json.decode_strict<Report>(written.as_json()) == written
  document = json.parse(written.as_json())
  expect document.at("verdict").text() == "failed"
  expect document.at("processes").item(0).at("findings").item(0).at("first_seen_ms").int() == 600
}

test "says why a service didn't pass, when no process is to blame" {
  var audit = Audit.new(two_roles(), 1s)
  audit.add_sweep(Sweep { samples: [], hidden: [11], ended: 1_100_001us })
  expect of(audit, Status {}, Moment.epoch(), "It ended.").as_text() == """
    Launched at 1970-01-01T00:00:00.000Z. It ended.

    Coverage: 99.9% of 100 ms, in 1 sweep, longest gap 100 ms
    Doubt: process 11 couldn't be inspected
    Doubt: no process was sampled
    Processes: 0 passed, 0 failed, 0 inconclusive
    Verdict: inconclusive

    """
}

test "the note on what was inherited comes after the doubts, just before the counts" {
  expect report_from_samples([], Status { no_new_privs: true, bounding: 0 }).as_text().ends_with("""
    Doubt: coverage is below the policy's 90%
    Note: the service inherited these, so the audit can't show that it sets them: no_new_privs, bounding_set
    Processes: 0 passed, 0 failed, 0 inconclusive
    Verdict: inconclusive

    """)
}

test "what was inherited is named whatever the verdict, and changes nothing else" {
  (seen, verdict) = each(
    (confined, Verdict.passed),
    (Status { ..confined, users: [0, 0, 0, 0] }, Verdict.failed),
    (Status { ..confined, ambient: none }, Verdict.inconclusive),
  )
  samples = List.filled_by(7, step => sample_of([thread_with(seen)], 100ms * step))
  (plain, noted) = (report_from_samples(samples), report_from_samples(samples, confined))
  expect noted.verdict == verdict and Report { ..noted, inherited: [] } == plain
  expect noted.as_text().contains(": no_new_privs, user, group, capabilities, bounding_set\n")
  expect json.encode(noted)
    .contains(`"inherited":["no_new_privs","user","group","capabilities","bounding_set"]`)
  expect not plain.as_text().contains("Note:")
  expect plain.as_json().contains(`"inherited": []`)
}

test describe {
  :root_user                            => "has user ID 0"
  :root_group                           => "is in group 0"
  :extra_capabilities(:ambient, 0x3000) => "has ambient capabilities net_admin, net_raw"
  :unreadable(:program)                 => "its program couldn't be read"
}
