// hardened: launches a service, samples it until the audit ends, and prints the report.
import cli
import error
import io
import sockets
import tasks
import ./audit { Audit }
import ./execs { Launch }
import ./history { Verdict }
import ./policy { Policy }
import ./proc
import ./report { Report }
import ./sampler { Sampler }
import ./service { Service }
import ./tree { Roots }

type Period = Duration where it > 0s, "has to be more than zero"

// Launches a service, and checks that each of its threads and children meets a policy.
data Options {
  policy: cli.File,         // the rules for each role and stage, in JSON
  interval: Period = 20ms,  // how often to sample
  duration: Period?,        // end the audit and stop the service after this long
  json: Bool,               // print the report as JSON
  program: cli.Setting,
  arguments: cli.Rest,
}

Options is cli.Cli {
  policy as "-p --policy", program as "PROGRAM", arguments as "ARGUMENT"
}

type Ending = service_exited | time_limit | interrupted

const error_exit_code = 2

table exit_code(verdict: Verdict) -> u8 {
  :passed       => 0
  :failed       => 1
  :inconclusive => 3
}

claim every verdict: Verdict { (exit_code(verdict) == 0) == (verdict == :passed) }

fn main() -> u8 {
  options = cli.read<Options>("hardened") catch e { return cli.report(e) }
  promised = policy.parse(io.read(options.policy.path())) catch e {
    return io.report(error_exit_code, "hardened: can't use the policy: {e}")
  }

  // Once the audit has ended, the runtime drops a prompt repeat of :int, :term or :hup, but a
  // repeat of these would cost the report or the exit code. So they stay caught until the program
  // exits.
  sockets.receive_signals(
    [:quit, :usr1, :usr2],
    _ => tasks.quit(audit_and_print(options, promised)),
  )
}

fn audit_and_print(options: Options, promised: Policy) -> u8 {
  outcome = sockets.receive_signals(
    [:int, :term, :hup, :quit, :usr1, :usr2],
    signals => run(options, promised, signals),
  ) catch e {
    return io.report(error_exit_code, "hardened: {e}")
  }

  io.write_stdout(if options.json { outcome.as_json() } else { outcome.as_text() }) catch e {
    return io.report(error_exit_code, "hardened: the report was lost: {e}")
  }

  exit_code(outcome.verdict)
}

fn run(options: Options, promised: Policy, signals: sockets.SignalQueue) -> Report {
  own = proc.read_own_status()
  inherited_filters = own.filters else fail error.other("can't read its own state in /proc")
  launched = Clock.now()
  var audit = Audit.new(promised, proc.now())
  program = options.program.setting()
  arguments = options.arguments.texts()
  var sampler = Sampler(Launch(program, arguments), inherited_filters)
  var running = service.launch(program, arguments)
  ending = watch(edit running, edit audit, edit sampler, options, signals) catch e {
    running.stop()
    fail e
  }

  summary = describe(ending, running)
  running.stop()
  report.of(audit, own, launched, summary)
}

// Always ends with a sweep, so that coverage is measured up to the end of the run.
fn watch(
  edit running: Service,
  edit audit: Audit,
  edit sampler: Sampler,
  options: Options,
  signals: sockets.SignalQueue,
) -> Ending {
  // Every sweep is judged, just as it was taken.
  claim before Audit.add_sweep(_, judged) {
    last Sampler.sweep returned taken and identical(taken, judged)
  }

  claim Audit.add_sweep.calls.size == Sampler.sweep.calls.size

  var is_interrupted = false
  loop {
    var next_sweep = proc.now() + options.interval
    pids = running.roots()
    roots = Roots { pids: pids else [], first: running.first(), bystanders: running.bystanders }
    audit.add_sweep(sampler.sweep(roots, audit))
    if pids is none { return :service_exited }
    if is_interrupted { return :interrupted }
    if options.duration is some(limit) {
      if audit.coverage.length >= limit { return :time_limit }
      next_sweep = min(next_sweep, audit.launched + limit)
    }

    is_interrupted = signals.next(max(next_sweep - proc.now(), 0s)) is not none
  }
}

fn describe(ending: Ending, running: Service) -> Text {
  reason = match ending {
    :service_exited => "The service ran to its end."
    :time_limit => "The audit reached its time limit."
    :interrupted => "The audit was interrupted."
  }

  match running.exit {
    some(:exited(code)) => "{reason} The first process exited with {code}."
    some(:killed(signal)) => "{reason} The first process was killed by signal {signal}."
    else => reason
  }
}
