#!/usr/bin/env python3
"""Audits first processes that exec or rename themselves, in a race with the first sample."""
import os
import shutil
import unittest
from pathlib import Path

from auditing import ANYTHING, audit, build_subject

ROLES = {
    "indexer": {"name": "indexer", "grace_ms": 1500, "running": ANYTHING},
    "decoder": {"name": "dec", "running": ANYTHING},
}


def script(path, text):
    Path(path).write_text(text)
    Path(path).chmod(0o755)


def periods(launch, steps):
    """Runs often enough that the first sample is almost sure to lose the race at least once."""
    settings = {"launch": launch, "grace_ms": 1000, "roles": ROLES}
    reports = [audit("passed", f"{steps} sleep 150", **settings) for _ in range(25)]
    return {report["processes"][0]["grace_ms"] for report in reports}


class Launches(unittest.TestCase):
    def test_exec_leaves_the_launch_name_behind(self):
        script("wrapper", '#!/bin/sh\nexec ./indexer "$@"\n')
        shell = ["sh", "-c", 'exec ./indexer "$@"', "sh"]
        for launch in ["env", "./indexer"], shell, ["./wrapper"]:
            with self.subTest(launch):
                self.assertEqual(periods(launch, "name indexer"), {1500})

    def test_new_name_or_title_does_not(self):
        for steps in "name indexer", "retitle indexer name indexer":
            with self.subTest(steps):
                self.assertEqual(periods(["./dec"], steps), {1000})

    def test_nor_does_a_scripts_new_name(self):
        os.mkdir("scripts")
        script("scripts/dec", "#!./indexer name\n")
        self.assertEqual(periods(["scripts/dec"], "name indexer"), {1000})


build_subject()
shutil.copy("subject", "indexer")
os.symlink("indexer", "dec")
unittest.main()
