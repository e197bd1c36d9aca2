#!/usr/bin/env python3
"""Audits real processes that keep their promises, break them, or try to hide."""
import os
import shutil
import signal
import time
import unittest
from pathlib import Path

from auditing import audit, build_codeless, build_subject, finish, problems, start, start_ready

NO_FILTER = "has too few seccomp filters"
CONFINED_AUDITOR = ["./subject", "harden", "exec"]


def logging_to(path):
    return ["sh", "-c", f'exec "$@" 2>{path}', "sh"]


class Audits(unittest.TestCase):
    def test_restrictions_reach_later_threads_and_children(self):
        report = audit("passed", "harden socket fork [ sleep 900 ] thread [ sleep 900 ] sleep 900")
        self.assertEqual([process["threads"] for process in report["processes"]], [2, 1])

    def test_early_thread(self):
        report = audit("failed", "thread [ name early sleep 900 ] harden sleep 1100")
        self.assertEqual(problems(report)[NO_FILTER], ["early"])

    def test_child_of_a_thread(self):
        steps = "thread [ fork [ name subject-child sleep 900 ] harden wait ] harden sleep 1000"
        self.assertEqual(problems(audit("failed", steps))[NO_FILTER], ["subject-child"])

    def test_daemon_that_outlives_the_first_process(self):
        report = audit("failed", "fork [ setsid fork [ name subject-daemon sleep 900 ] ]")
        self.assertEqual(problems(report)[NO_FILTER], ["subject-daemon"])

    def test_thread_that_outlives_the_main_one(self):
        audit("passed", "thread [ harden sleep 900 ] exit-thread")
        report = audit("failed", "fork [ thread [ name last sleep 900 ] exit-thread ] harden")
        self.assertEqual(problems(report)[NO_FILTER], ["last"])

    def test_restrictions_that_lapse_later(self):
        report = audit("failed", "harden sleep 700 map-rwx open /etc/passwd sleep 400")
        self.assertEqual(
            sorted(problems(report)),
            ['has "/etc/passwd" open', 'has a writable and executable mapping of "[anonymous]"'],
        )
        for finding in report["processes"][0]["findings"]:
            self.assertGreater(finding["first_seen_ms"], 600)

    def test_file_that_only_one_thread_has(self):
        steps = "harden thread [ name sly own-files open /etc/passwd sleep 2000 ] sleep 900"
        for wrapper in [], ["./subject", "refuse-kcmp", "exec"]:
            with self.subTest(wrapper=wrapper):
                report = audit("failed", steps, wrapper=wrapper)
                self.assertEqual(problems(report), {'has "/etc/passwd" open': ["sly"]})

    def test_pipe_other_than_the_auditors_standard_error(self):
        report = audit("failed", "harden pipe sleep 900")
        self.assertEqual(problems(report), {'has "pipe" open': ["subject"]})

    def test_unreadable_descriptor_hides_no_other(self):
        folder = "d" * 250
        self.addCleanup(shutil.rmtree, folder)
        too_deep = f"descend {folder} " * 20 + "open ."
        report = audit("failed", f"harden open /etc/passwd {too_deep} pipe sleep 900")
        self.assertEqual(
            sorted(problems(report)),
            ['has "/etc/passwd" open', 'has "pipe" open', "its open files couldn't be read"],
        )

    def test_standard_error_that_is_rotated(self):
        audit("passed", "harden move log log.1 sleep 700", wrapper=logging_to("log"))

        # The file that takes its name isn't the auditor's.
        Path("secret").touch()
        steps = "harden move log log.1 move secret log open log sleep 900"
        report = audit("failed", steps, wrapper=logging_to("log"))
        self.assertEqual(list(problems(report)), [f'has "{os.path.realpath("log")}" open'])

    def test_terminal_that_hangs_up(self):
        window, terminal = os.openpty()
        auditor = start("harden say-ready sleep 700", wrapper=logging_to(os.ttyname(terminal)))
        os.read(window, 100)
        os.close(window)
        os.close(terminal)
        finish(auditor, "passed")

    def test_exec_buys_no_time(self):
        shutil.copy("subject", "subject-next")

        # Each program runs for less than the grace period, and only the last restricts itself.
        for hop in "sleep 300 exec {} {}", "thread [ sleep 300 exec {} {} ] sleep 9000":
            steps = "harden sleep 300"
            for program in "./subject-next", "./subject", "./subject-next":
                steps = hop.format(program, steps)
            report = audit("failed", steps)
            self.assertIn(NO_FILTER, problems(report))
            self.assertEqual([process["name"] for process in report["processes"]], ["subject-next"])

    def test_late_child_gets_a_grace_period_but_a_late_thread_does_not(self):
        child = "fork [ pipe sleep 300 exec ./subject sleep 900 ]"  # The exec closes the pipe.
        audit("passed", f"harden sleep 1100 {child} wait", grace_ms=1000)
        thread = "thread [ own-files pipe sleep 600 ]"
        report = audit("failed", f"harden sleep 1100 {thread} sleep 900", grace_ms=1000)
        self.assertEqual(list(problems(report)), ['has "pipe" open'])

    def test_constant_renaming_hides_nothing(self):
        steps = "fork [ harden sleep 30000 ] keep-renaming"
        parent, child = audit("failed", steps, options=["--duration", "900ms"])["processes"]
        self.assertEqual((parent["verdict"], child["verdict"]), ("failed", "passed"))
        self.assertGreaterEqual(parent["samples"], child["samples"])

    def test_renaming_buys_no_time(self):
        renames = " ".join(f"name subject-{count} sleep 100" for count in range(9))
        audit("failed", f"{renames} harden sleep 100")

    def test_renaming_buys_no_rights(self):
        audit("passed", "harden name trusted map-rwx sleep 900")
        audit("failed", "harden sleep 900 name trusted map-rwx sleep 400")

    def test_unknown_role_with_a_hostile_name(self):
        report = audit("failed", "harden name \udcff)\nSeccomp:\t0 socket sleep 900")
        self.assertTrue(report["processes"][0]["is_unknown_role"])
        self.assertEqual(list(problems(report)), ['has "socket" open'])

    def test_program_that_seems_never_to_finish_its_exec(self):
        build_codeless()
        steps = "fork [ exec ./codeless ] harden sleep 30000"
        report = audit("failed", steps, options=["--duration", "900ms"])
        self.assertEqual(problems(report)[NO_FILTER], ["codeless"])

    def test_inherited_filter_earns_no_credit(self):
        report = audit("failed", "sleep 900", wrapper=CONFINED_AUDITOR)
        self.assertEqual(list(problems(report)), [NO_FILTER])
        audit("passed", "harden sleep 900", wrapper=CONFINED_AUDITOR)

    def test_process_that_the_auditor_may_not_read(self):
        report = audit("inconclusive", "harden undumpable sleep 900", wrapper=CONFINED_AUDITOR)
        self.assertIn("its open files couldn't be read", problems(report))
        self.assertIn("its mappings couldn't be read", problems(report))

    def test_run_that_ends_before_the_restrictions(self):
        audit("inconclusive", "sleep 300", grace_ms=60_000)

    def test_sparse_sampling(self):
        options = ["--interval", "500ms"]
        report = audit("inconclusive", "harden sleep 900", options=options, min_coverage_percent=90)
        coverage = report["coverage"]
        covered_ms = coverage["percent"] / 100 * coverage["run_ms"]
        self.assertLessEqual(covered_ms, coverage["sweeps"] * 100)

    def test_quick_sweeps_do_not_pay_for_a_stall(self):
        options = ["--interval", "1ms", "--duration", "3s"]
        steps = "harden say-ready sleep 30000"
        auditor = start_ready(steps, options=options, min_coverage_percent=90)
        auditor.send_signal(signal.SIGSTOP)
        os.waitpid(auditor.pid, os.WUNTRACED)
        time.sleep(1)
        auditor.send_signal(signal.SIGCONT)
        coverage = finish(auditor, "inconclusive")["coverage"]
        self.assertGreaterEqual(coverage["longest_gap_ms"], 1000)
        self.assertLessEqual(coverage["percent"] / 100, 1 - 900 / (coverage["run_ms"] + 1))

    def test_exit_status_is_reported_but_not_judged(self):
        report = audit("passed", "harden sleep 600 exit 7")
        self.assertIn("The first process exited with 7.", report["ending"])


build_subject()
unittest.main()
