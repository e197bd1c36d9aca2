#!/usr/bin/env python3
"""Ends audits of real services, whose workers need time to save their state."""
import time
import unittest
from pathlib import Path

from auditing import ANYTHING, audit, build_subject

ROLES = {"any": {"name": "*", "running": ANYTHING}}

TWO_WORKERS = "fork [ save-at-term state-a 1000 ] fork [ setsid save-at-term state-b 1000 ]"


class Shutdown(unittest.TestCase):
    def end_audit(self, steps, files, **settings):
        """Checks that this many files are whole, and returns how many seconds the auditor took."""
        for path in Path().glob("state*"):
            path.unlink()
        began = time.monotonic()
        report = audit("passed", steps, options=["--duration", "500ms"], roles=ROLES, **settings)
        seconds = time.monotonic() - began
        states = [path.read_text() for path in Path().glob("state*")]
        self.assertEqual(states, ["begin\nend\n"] * files)
        for process in report["processes"]:
            self.assertFalse(Path(f"/proc/{process['pid']}").exists())
        return seconds

    def test_worker_behind_a_shell(self):
        shell = ["sh", "-c", './subject "$@"; true', "sh"]
        self.end_audit("save-at-term state 50", 1, launch=shell)

    def test_supervisor_that_exits_at_once(self):
        seconds = self.end_audit(f"{TWO_WORKERS} sleep 30000", 2)
        self.assertTrue(1.5 <= seconds < 2.5, seconds)

    def test_worker_or_supervisor_that_ignores_the_signal(self):
        for stubborn in "fork [ ignore-term sleep 30000 ]", "ignore-term":
            with self.subTest(stubborn):
                seconds = self.end_audit(f"{TWO_WORKERS} {stubborn} sleep 30000", 2)
                self.assertTrue(2.5 <= seconds < 4, seconds)

    def test_helper_that_a_worker_starts_to_save_its_state(self):
        save = "echo begin >state; sleep 0.05 && echo end >>state; exit"
        Path("worker").write_text(f"trap '{save}' TERM; sleep 30 & wait")
        self.end_audit("", 1, launch=["sh", "-c", "sh worker; true"])

    def test_worker_that_is_stopped(self):
        Path("worker").write_text("trap 'echo begin >state; echo end >>state' TERM; kill -STOP $$")
        self.end_audit("", 1, launch=["sh", "-c", "sh worker; true"])

    def test_service_that_keeps_forking_and_ignores_the_signal(self):
        self.end_audit("ignore-term fork [ relay 15 say-ready ] sleep 30000", 0)

    def test_worker_whose_main_thread_has_exited(self):
        worker = "fork [ thread [ save-at-term state 50 ] exit-thread ]"
        self.assertLess(self.end_audit(f"{worker} ignore-term wait", 1), 2)

    def test_long_chain_of_sessions(self):
        steps = "setsid fork [ " * 100
        ends = " ".join(f"] save-at-term state-{number} 1000" for number in range(100))
        self.end_audit(f"fork [ {steps}{ends} ] wait", 100)


build_subject()
unittest.main()
