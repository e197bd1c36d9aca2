#!/usr/bin/env python3
"""Audits first processes that leave the name that they were launched by, by an exec or a rename."""
import os
import shutil
import unittest
from pathlib import Path

from auditing import ANYTHING, HARDENED, audit, build_subject, finish, start

ROLES = {
    "indexer": {"name": "indexer", "grace_ms": 1500, "running": ANYTHING},
    "decoder": {"name": "dec", "running": ANYTHING},
}

BY_NAME = {"name": "indexer"}
BY_PROGRAM = {"program": os.path.realpath("indexer")}


def script(path, text):
    Path(path).write_text(text)
    Path(path).chmod(0o755)


def periods(launch, steps):
    """Runs often enough that the first sample is almost sure to lose the race at least once."""
    settings = {"launch": launch, "grace_ms": 1000, "roles": ROLES}
    reports = [audit("passed", f"{steps} sleep 150", **settings) for _ in range(25)]
    return {report["processes"][0]["grace_ms"] for report in reports}


def start_slow_indexer(launch, name, match):
    """It takes this name at once, and restricts itself in time for only the indexer's period."""
    roles = {
        "indexer": {**match, "grace_ms": 4500, "running": HARDENED},
        "decoder": {"name": "dec", "running": HARDENED},
    }
    steps = f"name {name} sleep 3000 harden sleep 600"
    return start(steps, launch=launch, grace_ms=600, roles=roles)


class LaunchNames(unittest.TestCase):
    def assert_slow_indexers(self, verdict, period, cases):
        """Runs the audits side by side, since they mostly sleep."""
        auditors = [start_slow_indexer(*case) for case in cases]
        for case, auditor in zip(cases, auditors):
            with self.subTest(case):
                processes = finish(auditor, verdict)["processes"]
                self.assertEqual([process["grace_ms"] for process in processes], [period])

    def test_first_process_gains_no_time_by_leaving_its_links_name(self):
        cases = [(["./dec"], "indexer", BY_NAME), (["./dec"], "worker", BY_PROGRAM)]
        self.assert_slow_indexers("failed", 600, cases)

    def test_first_process_that_is_launched_or_execs_by_a_slow_name(self):
        cases = [
            (["./indexer"], "worker", BY_PROGRAM),
            (["env", "./indexer"], "worker", BY_PROGRAM),
            (["env", "./indexer"], "indexer", BY_NAME),
        ]
        self.assert_slow_indexers("passed", 4500, cases)

    def test_exec_leaves_the_launch_name_behind(self):
        script("wrapper", '#!/bin/sh\nexec ./indexer "$@"\n')
        shell = ["sh", "-c", 'exec ./indexer "$@"', "sh"]
        for launch in ["env", "./indexer"], shell, ["./wrapper"]:
            with self.subTest(launch):
                self.assertEqual(periods(launch, "name indexer"), {1500})

    def test_new_name_or_title_does_not(self):
        for steps in "name indexer", "retitle indexer name indexer":
            with self.subTest(steps):
                self.assertEqual(periods(["./dec"], steps), {1000})

    def test_nor_does_a_scripts_new_name(self):
        os.mkdir("scripts")
        script("scripts/dec", "#!./indexer name\n")
        self.assertEqual(periods(["scripts/dec"], "name indexer"), {1000})


build_subject()
shutil.copy("subject", "indexer")
os.symlink("indexer", "dec")
unittest.main()
