#!/usr/bin/env python3
"""Audits a real supervisor with no grace period, whose children come and go during sweeps."""
import shutil
import unittest

from auditing import ANYTHING, HARDENED, audit, build_subject, role

ROLES = {
    "supervisor": role("subject", ANYTHING, grace_ms=0, max_running=1),
    "decoder": role("decoder", HARDENED),
    "indexer": role("indexer", HARDENED, grace_ms=1500),
}


def children(verdict, steps, roles=ROLES):
    # The policy's period is long enough for a decoder on a busy machine.
    return audit(verdict, steps, grace_ms=600, roles=roles)["processes"][1:]


def indexer(execs_at):
    slowly = f"sleep {1000 - execs_at} harden sleep 700"
    return f"sleep 20 fork [ sleep {execs_at} exec ./indexer {slowly} ] wait"


class Forks(unittest.TestCase):
    def test_sound_decoders_all_pass(self):
        for pause in 0, 3:
            with self.subTest(pause):
                decoder = f"fork [ sleep {pause} exec ./decoder sleep 50 harden sleep 700 ] sleep 7"
                decoders = children("passed", " ".join([decoder] * 200 + ["wait"] * 200))
                self.assertEqual([child["roles"] for child in decoders], [["decoder"]] * 200)

    def test_child_that_execs_promptly(self):
        (child,) = children("passed", indexer(50))
        self.assertEqual((child["roles"], child["grace_ms"]), (["indexer"], 1500))

    def test_new_childs_violation_stands_after_its_exec(self):
        roles = {
            "supervisor": role("subject", {**ANYTHING, "open_files": []}, grace_ms=0),
            "indexer": role("indexer", ANYTHING, grace_ms=1500),
        }
        steps = "fork [ open /etc/passwd sleep 60 exec ./indexer sleep 400 ] wait"
        supervisor, child = audit("failed", steps, grace_ms=0, roles=roles)["processes"]
        self.assertEqual((supervisor["verdict"], child["verdict"]), ("passed", "failed"))
        self.assertEqual((child["roles"], child["grace_ms"]), (["indexer"], 1500))
        (found,) = child["findings"]
        self.assertEqual((found["is_violation"], found["stage"]), (True, "running"))
        self.assertEqual(found["problem"], 'has "/etc/passwd" open')
        self.assertLess(found["last_seen_ms"] - child["first_seen_ms"], 100)

    def test_child_that_execs_late(self):
        (child,) = children("failed", indexer(300))
        self.assertEqual((child["roles"], child["grace_ms"]), (["supervisor", "indexer"], 0))
        over = child["findings"][-1]
        self.assertEqual(over["problem"], "is over the limit of 1 for role supervisor")
        self.assertTrue(110 <= over["first_seen_ms"] < 300, over)

    def test_limit_counts_only_decoders_that_overlap(self):
        roles = {
            "supervisor": role("subject", ANYTHING),
            "decoder": role("decoder", ANYTHING, grace_ms=0, max_running=1),
        }
        idle = "fork [ sleep 4000 ] " * 50
        in_turn = " ".join(["fork [ exec ./decoder sleep 50 ] wait"] * 60)
        children("passed", f"{idle}fork [ {in_turn} ] wait", roles)  # It reaps only decoders.

        together = "fork [ exec ./decoder sleep 500 ] " * 2
        seen = children("failed", f"{idle}{together}wait", roles)
        self.assertEqual([child["verdict"] for child in seen].count("failed"), 1)


build_subject()
for name in "indexer", "decoder":
    shutil.copy("subject", name)
unittest.main()
