#!/usr/bin/env python3
"""Launches real services, to see what they start with, and what's said when they can't start."""
import os
import unittest
from pathlib import Path

from auditing import (
    ANYTHING, HARDENED, assert_launch_fails, audit, build_subject, finish, start_ready,
)


def policy(grace_ms, **roles):
    """A role has the strictest rules, unless it gives its own."""
    roles = {title: {"running": {}, **fields} for title, fields in roles.items()}
    return {"grace_ms": grace_ms, "roles": roles}


def write_text_file(path):
    Path(path).parent.mkdir(exist_ok=True)
    Path(path).write_text("not a program\n")


class Launches(unittest.TestCase):
    def test_service_is_out_of_reach_of_the_terminal(self):
        auditor = start_ready("harden say-ready sleep 30000")
        tasks = Path(f"/proc/{auditor.pid}/task")
        (pid,) = "".join(path.read_text() for path in tasks.glob("*/children")).split()
        session, standard_input = os.getsid(int(pid)), os.readlink(f"/proc/{pid}/fd/0")
        auditor.terminate()
        finish(auditor, "passed")
        self.assertEqual((session, standard_input), (int(pid), "/dev/null"))

    def test_service_gets_no_descriptor_above_standard_error(self):
        no_files = {"any": {"name": "*", "running": {**ANYTHING, "open_files": []}}}
        with_descriptor = ["sh", "-c", 'exec "$@" 3</etc/passwd', "sh"]
        audit("passed", "sleep 300", wrapper=with_descriptor, grace_ms=0, roles=no_files)


class FailedLaunches(unittest.TestCase):
    def test_periods_that_are_accepted(self):
        own = policy(
            600,
            supervisor={"program": "/srv/supervisor", "grace_ms": None},
            indexer={"program": "/srv/indexer", "grace_ms": 1500},
            decoder={"program": "/srv/decoder", "grace_ms": 0},
        )
        for accepted in own, policy(300, helper={"name": "helper", "grace_ms": 900}):
            assert_launch_fails(accepted, "./no-such-service")

    def test_counts_that_are_out_of_reach_are_accepted(self):
        supervisor = {"min_seen": 0, "max_running": 1, "may_start": ["supervisor", "decoder"]}
        decoder = {"min_seen": 5, "max_running": 0, "may_start": []}
        accepted = policy(
            1000,
            supervisor={"name": "sup", "running": ANYTHING, **supervisor},
            decoder={"name": "dec", "running": HARDENED, **decoder},
        )
        assert_launch_fails(accepted, "./no-such-service")

    def test_limits_with_no_grace_period_are_accepted(self):
        single = {"grace_ms": 0, "max_running": 1}
        accepted = policy(
            200,
            supervisor={"program": "/srv/sup", "may_start": ["decoder"], **single},
            decoder={"program": "/srv/dec", **single},
        )
        assert_launch_fails(accepted, "./no-such-service", ["--duration", "500ms"])

    def test_option_after_the_program_is_the_services_own(self):
        accepted = policy(200, decoder={"name": "a-very-long-nam*"})
        assert_launch_fails(accepted, "./no-such-service", arguments=["--duration", "0s"])

    def test_path_that_is_not_a_program(self):
        for path in "bin/decoder (deleted)", "helpers/decoder", "dec":
            write_text_file(path)

        by_program = policy(
            200,
            helpers={"program": "/srv/bin/*", "grace_ms": 1500},
            decoder={"program": "/srv/bin/decoder"},
        )
        for program in "./bin/decoder", "./helpers":
            assert_launch_fails(by_program, program)

        indexer = {"name": "indexer", "grace_ms": 1500}
        by_name = policy(200, indexer=indexer, decoder={"name": "dec"})
        assert_launch_fails(by_name, "./dec", ["--json"])


build_subject()
unittest.main()
