#!/usr/bin/env python3
"""Audits large services, and busy ones whose threads and children exit as they're being read."""
import os
import shutil
import subprocess
import unittest

from auditing import HARDENED, audit, build_subject


def repeat(count, steps):
    return " ".join([steps] * count)


class Load(unittest.TestCase):
    def test_one_bad_thread_among_many(self):
        crowd = f"{repeat(300, 'fork [ sleep 3000 ]')} {repeat(2000, 'thread [ sleep 9000 ]')}"
        report = audit("failed", f"thread [ name early sleep 9000 ] harden {crowd} sleep 2000")
        first, *children = report["processes"]
        self.assertEqual([child["verdict"] for child in children], ["passed"] * 300)
        self.assertEqual(first["threads"], 2002)
        for finding in first["findings"]:
            self.assertEqual([thread["name"] for thread in finding["threads"]], ["early"])

    def test_threads_do_not_multiply_the_cost_of_descriptors(self):
        if subprocess.run(["./subject", "try-kcmp"]).returncode != 0:
            self.skipTest("needs kcmp")

        def sweeps(sockets):
            steps = f"harden {repeat(sockets, 'socket')} {repeat(200, 'thread [ sleep 9000 ]')}"
            options = ["--interval", "1ms", "--duration", "2s"]
            return audit("passed", f"{steps} sleep 9000", options=options)["coverage"]["sweeps"]

        self.assertGreater(sweeps(900), sweeps(1) / 10)

    def test_churn_raises_no_false_alarm(self):
        churn = [
            "thread [ sleep 1 ]",
            "fork [ thread [ sleep 2 ] sleep 1 ]",
            "fork [ thread [ sleep 1 ] exit-thread ]",
            "fork [ exec ./subject sleep 1 ]",
            "fork [ thread [ exec ./subject sleep 1 ] sleep 1000 ]",
            repeat(4, "wait"),
        ]
        steps = f"harden socket {repeat(1000, ' '.join(churn))}"

        # Without capabilities, the auditor is denied an exiting process's files.
        for wrapper in [], ["./subject", "harden", "exec"]:
            report = audit("passed", steps, options=["--interval", "100us"], wrapper=wrapper)
            self.assertGreater(len(report["processes"]), 100)
            first, *children = report["processes"]
            self.assertEqual({child["parent"] for child in children}, {first["pid"]})

    def test_exec_is_not_blamed_for_the_files_that_it_closes(self):
        worker = os.path.abspath(shutil.copy("subject", "worker"))
        roles = {
            "parent": {"name": "subject", "running": {**HARDENED, "open_files": ["/etc/passwd"]}},
            "worker": {"program": worker, "startup": HARDENED, "running": HARDENED},
        }
        steps = f"harden open /etc/passwd {repeat(1000, 'fork [ exec ./worker sleep 1 ] wait')}"
        audit("passed", steps, options=["--interval", "100us"], roles=roles)

    def test_child_is_watched_while_its_parent_execs(self):
        child = "fork [ name subject-child sleep 30000 ]"
        orphan = "fork [ fork [ name subject-orphan sleep 30000 ] ]"

        # A parent is listed again at the end of a sweep, as the orphans are, once it has a child.
        prelude = "harden fork [ sleep 30000 ] sleep 500"
        steps = f"{prelude} {child} {orphan} {repeat(1000, 'exec ./subject')} sleep 30000"
        report = audit("passed", steps, options=["--interval", "1ms", "--duration", "1500ms"])

        # The orphan is younger, and is found without the parent's help.
        samples = {process["name"]: process["samples"] for process in report["processes"]}
        self.assertGreaterEqual(samples["subject-child"], samples["subject-orphan"])


build_subject()
unittest.main()
