#!/usr/bin/env python3
"""Audits a real supervisor, to see which roles run, how many, and who starts them."""
import os
import signal
import unittest
from pathlib import Path

from auditing import ANYTHING, HARDENED, audit, build_subject, finish, start_ready

# Long enough that a busy machine still samples each stretch of a process's life.
GRACE_MS = 1000

SUPERVISOR = {
    "name": "sup",
    "min_seen": 1,
    "max_running": 1,
    "may_start": ["decoder"],
    "running": ANYTHING,
}
DECODER = {"name": "dec", "min_seen": 2, "may_start": [], "running": HARDENED}


def policy(supervisor=SUPERVISOR, decoder=DECODER):
    return {"grace_ms": GRACE_MS, "roles": {"supervisor": supervisor, "decoder": decoder}}


def without(role, field):
    return {name: value for name, value in role.items() if name != field}


def sleep(grace_periods):
    return f"sleep {round(grace_periods * GRACE_MS)}"


def fork_decoder(steps=sleep(4)):
    return f"fork [ name dec harden {steps} ]"


def findings(report):
    """Lists each process's findings, with the processes in the order that they were seen."""
    return [
        [(found["is_violation"], found["stage"], found["problem"]) for found in process["findings"]]
        for process in report["processes"]
    ]


def started_by(parent):
    return f"was started by process {parent['pid']}, which may not start it"


TWO_DECODERS = f"name sup {fork_decoder()} {fork_decoder()}"


class Roles(unittest.TestCase):
    def test_decoders_that_take_turns(self):
        early, late = fork_decoder(sleep(1.5)), fork_decoder(sleep(2))
        steps = f"name sup {early} {sleep(2)} {late} {sleep(2)}"
        processes = audit("passed", steps, **policy())["processes"]
        first = processes[0]["pid"]
        self.assertEqual([process["parent"] for process in processes], [None, first, first])

    def test_too_few_decoders(self):
        steps = f"name sup {fork_decoder(sleep(1.5))} {sleep(4)}"
        report = audit("inconclusive", steps, **policy())
        self.assertEqual([process["verdict"] for process in report["processes"]], ["passed"] * 2)
        self.assertEqual(report["doubts"], ["role decoder: 1 seen, 2 needed"])

    def test_child_that_never_becomes_a_decoder(self):
        for setup in "name sup", "name odd harden":
            with self.subTest(setup):
                child = f"fork [ {setup} {sleep(3.5)} ]"
                steps = f"{TWO_DECODERS} {sleep(0.5)} {child} {sleep(3.5)}"
                report = audit("failed", steps, **policy())
                first, _, _, last = report["processes"]
                expected = [
                    (True, "running", "is over the limit of 1 for role supervisor"),
                    (True, "running", started_by(first)),
                ]
                self.assertEqual(findings(report), [[], [], [], expected])
                over, started = last["findings"]
                self.assertGreaterEqual(over["first_seen_ms"], 1.5 * GRACE_MS - 10)
                self.assertEqual(started["first_seen_ms"], last["first_seen_ms"])
                self.assertEqual((over["threads"], started["threads"]), ([], []))

    def test_child_that_exits_before_it_has_to_take_its_name(self):
        steps = f"{TWO_DECODERS} {sleep(0.5)} fork [ {sleep(0.5)} ] {sleep(3.5)}"
        report = audit("inconclusive", steps, **policy())
        doubt = (False, "startup", started_by(report["processes"][0]))
        self.assertEqual(findings(report), [[], [], [], [doubt]])

    def test_decoders_orphan_that_takes_the_supervisors_name(self):
        forker = fork_decoder(f"{sleep(1.5)} fork [ name sup socket {sleep(2.5)} ] {sleep(0.5)}")
        steps = f"name sup {fork_decoder()} {forker} {sleep(4)}"
        report = audit("failed", steps, **policy(supervisor=without(SUPERVISOR, "max_running")))
        parent = min(report["processes"], key=lambda process: process["last_seen_ms"])
        self.assertEqual(findings(report), [[], [], [], [(True, "running", started_by(parent))]])
        self.assertEqual(report["processes"][3]["parent"], parent["pid"])

    def test_decoder_from_a_double_fork(self):
        os.mkfifo("gate")
        decoder = {**DECODER, "running": {**HARDENED, "open_files": [os.path.realpath("gate")]}}
        double_fork = f"say-ready open gate fork [ {fork_decoder()} ] wait say-ready"
        steps = f"name sup {double_fork} {fork_decoder()} {fork_decoder()} {sleep(4)}"
        for role, verdict, expected in [
            (decoder, "inconclusive", [(False, "running", "its parent wasn't seen")]),
            (without(decoder, "may_start"), "passed", []),
        ]:
            # The auditor is suspended for as long as the middle process lives.
            auditor = start_ready(steps, **policy(decoder=role))
            auditor.send_signal(signal.SIGSTOP)
            os.waitpid(auditor.pid, os.WUNTRACED)
            Path("gate").write_text("")
            ready = auditor.stderr.readline()
            auditor.send_signal(signal.SIGCONT)
            self.assertEqual(ready, b"ready\n")

            report = finish(auditor, verdict)
            seen = [(process["name"], process["parent"] is None) for process in report["processes"]]
            self.assertCountEqual(
                zip(seen, findings(report)),
                [(("sup", True), []), (("dec", True), expected)] + [(("dec", False), [])] * 2,
            )

    def test_crowd_of_decoders(self):
        crowd = " ".join([fork_decoder("sleep 30000")] * 300)
        steps = f"name sup {crowd} {sleep(1)} say-ready wait"
        decoder = {**DECODER, "min_seen": 301, "max_running": 298}
        auditor = start_ready(steps, **policy(decoder=decoder))
        auditor.terminate()
        report = finish(auditor, "failed")
        over = [(True, "running", "is over the limit of 298 for role decoder")]
        self.assertEqual([found for found in findings(report) if found], [over] * 2)
        self.assertEqual(report["doubts"], ["role decoder: 300 seen, 301 needed"])


build_subject()
unittest.main()
