#!/usr/bin/env python3
"""Runs the auditor as a hardened container would, and from a root shell, to see what it names."""
import json
import os
import re
import subprocess
import unittest
from pathlib import Path

from auditing import assert_launch_fails, audit, build_subject, problems

DEMO = Path(__file__).parent.parent / "demo"
NOTE = "Note: the service inherited these, so the audit can't show that it sets them: "
CONTAINER = "./subject bound 0 hold 0 no-new-privs exec".split()
ONLY_ROOT = {"allow_root_user": True, "allow_root_group": True}
ROLES = {"helper": {"name": "subject", "running": ONLY_ROOT}}
ALL_THREE = ["no_new_privs", "capabilities", "bounding_set"]
SETPCAP_AND_SYS_ADMIN = 1 << 8 | 1 << 21
STATUS = dict(re.findall(r"(\w+):\t(.*)", Path("/proc/self/status").read_text()))

# A root shell hands down nothing, but `stet test` starts its scripts with no_new_privs set.
FROM_SHELL = ["no_new_privs"] if STATUS["NoNewPrivs"] == "1" else []


def is_capable_root():
    is_capable = int(STATUS["CapEff"], 16) & SETPCAP_AND_SYS_ADMIN == SETPCAP_AND_SYS_ADMIN
    return os.getuid() == os.getgid() == 0 and is_capable


def run(wrapper, *arguments):
    command = [*wrapper, os.environ["PROGRAM"], *arguments]
    return subprocess.run(command, capture_output=True, text=True, timeout=50)


class Inherited(unittest.TestCase):
    def test_service_that_only_installs_a_filter(self):
        report = audit("passed", "bare-filter sleep 900", wrapper=CONTAINER, roles=ROLES)
        self.assertEqual(report["inherited"], ALL_THREE)

        report = audit("failed", "bare-filter sleep 900", roles=ROLES)
        self.assertEqual(report["inherited"], FROM_SHELL)
        self.assertEqual("no_new_privs isn't set" in problems(report), not FROM_SHELL)

    def test_what_the_service_sets_itself_is_not_named(self):
        report = audit("passed", "bound 0 harden sleep 900", roles=ROLES)
        self.assertEqual(report["inherited"], FROM_SHELL)

    def test_inconclusive_audit(self):
        report = audit("inconclusive", "sleep 300", wrapper=CONTAINER, roles=ROLES, grace_ms=60_000)
        self.assertEqual(report["inherited"], ALL_THREE)

    def test_demo(self):
        subprocess.run(["cc", "-pthread", DEMO / "helper.c", "-o", "helper"], check=True)
        for wrapper, names in (CONTAINER, ["no_new_privs"]), ([], FROM_SHELL):
            for flags, code in (["--sync"], 0), ([], 1):
                with self.subTest(wrapper=wrapper, flags=flags):
                    arguments = ["--policy", DEMO / "policy.json", "./helper", *flags]
                    as_json, as_text = run(wrapper, "--json", *arguments), run(wrapper, *arguments)
                    self.assertEqual((as_json.returncode, as_text.returncode), (code, code))
                    self.assertEqual(json.loads(as_json.stdout)["inherited"], names)
                    notes = re.findall(r"^(Note: .*)\n(\w+):", as_text.stdout, re.MULTILINE)
                    self.assertEqual(notes, [(NOTE + name, "Processes") for name in names])

    def test_refusal_has_no_note(self):
        policy = {"grace_ms": 300, "roles": {"helper": {"name": "helper", "running": {}}}}
        for options in [], ["--json"]:
            assert_launch_fails(policy, "./no-such-service", options, wrapper=CONTAINER)


if is_capable_root():
    build_subject()
    unittest.main()
else:
    Path(os.environ["SKIP_FILE"]).write_text("needs root, with CAP_SETPCAP and CAP_SYS_ADMIN")
