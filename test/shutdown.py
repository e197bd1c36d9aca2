#!/usr/bin/env python3
"""Ends audits of real services, by a time limit or a signal, to see how their processes stop."""
import os
import signal
import time
import unittest
from pathlib import Path

from auditing import ANYTHING, audit, build_subject, finish, start_ready

ROLES = {"any": {"name": "*", "running": ANYTHING}}
ENDING_SIGNALS = [signal.Signals[f"SIG{name}"] for name in "INT TERM HUP QUIT USR1 USR2".split()]

TWO_WORKERS = "fork [ save-at-term state-a 1000 ] fork [ setsid save-at-term state-b 1000 ]"


def assert_nothing_left(report):
    for process in report["processes"]:
        assert not Path(f"/proc/{process['pid']}").exists(), process


class Endings(unittest.TestCase):
    def test_time_limit_stops_the_whole_service(self):
        steps = "harden fork [ setsid ignore-term sleep 30000 ] sleep 30000"
        report = audit("passed", steps, options=["--duration", "900ms"])
        self.assertEqual(len(report["processes"]), 2)
        assert_nothing_left(report)

    def test_daemon_that_keeps_forking_is_reported_on_and_stopped(self):
        steps = "fork [ setsid relay 15 say-ready ] sleep 30000"
        report = audit("failed", steps, options=["--duration", "2s"])
        first = max(report["processes"], key=lambda process: process["samples"])
        self.assertEqual(first["verdict"], "failed")

    def test_earlier_child_of_the_auditor_is_left_alone(self):
        wrapper = ["sh", "-c", 'sleep 20 >/dev/null 2>&1 & echo $! >bystander; exec "$@"', "sh"]
        report = audit("passed", "harden sleep 600", wrapper=wrapper)
        pid = int(Path("bystander").read_text())
        self.assertIn("(sleep) S", Path(f"/proc/{pid}/stat").read_text())
        os.kill(pid, signal.SIGKILL)
        self.assertEqual(len(report["processes"]), 1)

    def test_interrupt_still_reports(self):
        for number in ENDING_SIGNALS:
            with self.subTest(number.name):
                auditor = start_ready("harden report-term say-ready sleep 30000")
                auditor.send_signal(number)
                self.assertEqual(auditor.stderr.readline(), b"stopped\n")
                report = finish(auditor, "passed")
                self.assertEqual(report["ending"], "The audit was interrupted.")
                assert_nothing_left(report)

    def test_interrupt_stops_a_daemon(self):
        steps = "harden fork [ setsid sleep 600 say-ready sleep 30000 ] sleep 30000"
        for number in ENDING_SIGNALS:
            with self.subTest(number.name):
                auditor = start_ready(steps)
                auditor.send_signal(number)
                report = finish(auditor, "passed")
                self.assertEqual(report["ending"], "The audit was interrupted.")
                stages = [process["stage"] for process in report["processes"]]
                self.assertEqual(stages, ["running", "running"])
                assert_nothing_left(report)

    def test_service_can_end_its_own_audit(self):
        no_files = {"any": {"name": "*", "running": {**ANYTHING, "open_files": []}}}
        steps = "sleep 300 signal-parent sleep 600 open /etc/passwd sleep 30000"
        report = audit("passed", steps, options=["--duration", "30s"], grace_ms=0, roles=no_files)
        self.assertEqual(report["ending"], "The audit was interrupted.")
        self.assertTrue(300 <= report["coverage"]["run_ms"] < 900, report["coverage"])
        assert_nothing_left(report)

    def test_more_signals_do_not_cut_the_shutdown_short(self):
        daemon = "fork [ setsid ignore-term sleep 600 say-ready sleep 30000 ]"
        auditor = start_ready(f"report-term {daemon} sleep 30000")
        auditor.send_signal(signal.SIGQUIT)
        self.assertEqual(auditor.stderr.readline(), b"stopped\n")
        for number in ENDING_SIGNALS:
            auditor.send_signal(number)
        assert_nothing_left(finish(auditor, "failed"))

    def test_repeated_signal_costs_neither_the_report_nor_the_exit_code(self):
        for number in signal.SIGQUIT, signal.SIGUSR1, signal.SIGUSR2:
            with self.subTest(number.name):
                auditor = start_ready("harden say-ready sleep 30000")
                while auditor.poll() is None:
                    auditor.send_signal(number)
                    time.sleep(0.0001)
                assert_nothing_left(finish(auditor, "passed"))


class TimeToExit(unittest.TestCase):
    def end_audit(self, steps, files, **settings):
        """Checks that this many files are whole, and returns how many seconds the auditor took."""
        for path in Path().glob("state*"):
            path.unlink()
        began = time.monotonic()
        report = audit("passed", steps, options=["--duration", "500ms"], roles=ROLES, **settings)
        seconds = time.monotonic() - began
        states = [path.read_text() for path in Path().glob("state*")]
        self.assertEqual(states, ["begin\nend\n"] * files)
        assert_nothing_left(report)
        return seconds

    def test_worker_behind_a_shell(self):
        shell = ["sh", "-c", './subject "$@"; true', "sh"]
        self.end_audit("save-at-term state 50", 1, launch=shell)

    def test_supervisor_that_exits_at_once(self):
        seconds = self.end_audit(f"{TWO_WORKERS} sleep 30000", 2)
        self.assertTrue(1.5 <= seconds < 2.5, seconds)

    def test_worker_or_supervisor_that_ignores_the_signal(self):
        for stubborn in "fork [ ignore-term sleep 30000 ]", "ignore-term":
            with self.subTest(stubborn):
                seconds = self.end_audit(f"{TWO_WORKERS} {stubborn} sleep 30000", 2)
                self.assertTrue(2.5 <= seconds < 4, seconds)

    def test_helper_that_a_worker_starts_to_save_its_state(self):
        save = "echo begin >state; sleep 0.05 && echo end >>state; exit"
        Path("worker").write_text(f"trap '{save}' TERM; sleep 30 & wait")
        self.end_audit("", 1, launch=["sh", "-c", "sh worker; true"])

    def test_helper_is_left_alone_unless_it_is_orphaned(self):
        # The helper is born too late to be in the report. But it has the auditor's standard error,
        # so if it were left running, the audit would seem to last for its ten seconds.
        for trap, least, most in ("sleep 10", 2.5, 4), ("sleep 10 & sleep 0.1; exit", 0.6, 2):
            with self.subTest(trap):
                shell = ["sh", "-c", f"trap '{trap}' TERM; sleep 30 & wait"]
                seconds = self.end_audit("", 0, launch=shell, grace_ms=0)
                self.assertTrue(least <= seconds < most, seconds)

    def test_worker_that_is_stopped(self):
        Path("worker").write_text("trap 'echo begin >state; echo end >>state' TERM; kill -STOP $$")
        self.end_audit("", 1, launch=["sh", "-c", "sh worker; true"])

    def test_service_that_keeps_forking_and_ignores_the_signal(self):
        self.end_audit("ignore-term fork [ relay 15 say-ready ] sleep 30000", 0)

    def test_worker_whose_main_thread_has_exited(self):
        worker = "fork [ thread [ save-at-term state 50 ] exit-thread ]"
        self.assertLess(self.end_audit(f"{worker} ignore-term wait", 1), 2)

    def test_long_chain_of_sessions(self):
        steps = "setsid fork [ " * 100
        ends = " ".join(f"] save-at-term state-{number} 1000" for number in range(100))
        self.end_audit(f"fork [ {steps}{ends} ] wait", 100)


signal.signal(signal.SIGHUP, signal.SIG_DFL)  # In case this script runs under nohup.
build_subject()
unittest.main()
