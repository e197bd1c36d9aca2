#!/usr/bin/env python3
"""Audits a real supervisor whose roles have grace periods of their own."""
import shutil
import unittest

from auditing import ANYTHING, HARDENED, audit, build_subject, role

# Every time below is stretched by this, so that a busy machine still samples each part of a life.
SCALE = 3

INDEXER = role("indexer", grace_ms=1500 * SCALE)
DECODER = role("decoder", grace_ms=200 * SCALE)


def sleep(ms):
    return f"sleep {ms * SCALE}"


def child(file, restricts_at, first=()):
    steps = [*first, sleep(restricts_at), "harden", sleep(2000 - restricts_at)]
    return f"fork [ exec ./{file} {' '.join(steps)} ]"


def supervise(verdict, children, **changes):
    """Returns the processes in the order of their forks, even if process IDs wrap around."""
    roles = {"supervisor": role("subject", ANYTHING), "indexer": INDEXER, "decoder": DECODER}
    steps = " ".join(children + ["wait"] * len(children))
    report = audit(verdict, steps, grace_ms=600 * SCALE, roles={**roles, **changes})
    first = report["processes"][0]["pid"]
    return sorted(report["processes"], key=lambda process: (process["pid"] - first) % 2**32)


def periods(processes):
    return [process["grace_ms"] / SCALE for process in processes]


def failures(processes):
    return [process["verdict"] == "failed" for process in processes]


class Grace(unittest.TestCase):
    def assert_violations(self, process, start, end):
        self.assertTrue(process["findings"])
        for finding in process["findings"]:
            self.assertEqual((finding["is_violation"], finding["stage"]), (True, "running"))
            self.assertGreaterEqual(finding["first_seen_ms"], start * SCALE - 10)
            self.assertLess(finding["first_seen_ms"], (start + 150) * SCALE)
            self.assertAlmostEqual(finding["last_seen_ms"], end * SCALE, delta=150 * SCALE)

    def test_slow_indexer_passes_only_with_its_own_period(self):
        children = [child("indexer", 1000), child("decoder", 100)]
        self.assertEqual(periods(supervise("passed", children)), [600, 1500, 200])

        processes = supervise("failed", children, indexer=role("indexer"))
        self.assertEqual(failures(processes), [False, True, False])
        self.assert_violations(processes[1], 600, 1000)

    def test_late_decoder_and_early_thread(self):
        early = f"thread [ name early {sleep(9000)} ]"
        children = [child("decoder", 400), child("indexer", 1000, [early])]
        _, decoder, indexer = supervise("failed", children)
        self.assert_violations(decoder, 200, 400)
        self.assert_violations(indexer, 1500, 2000)
        for finding in indexer["findings"]:
            self.assertEqual([thread["name"] for thread in finding["threads"]], ["early"])

    def test_several_roles_or_none(self):
        children = [child("indexer", 1000), child("stranger", 400)]
        processes = supervise("failed", children, index={"name": "index*", "running": HARDENED})
        self.assertEqual(periods(processes), [600, 600, 200])
        self.assertEqual(processes[1]["roles"], ["indexer", "index"])
        self.assert_violations(processes[1], 600, 1000)
        self.assert_violations(processes[2], 200, 400)

    def test_indexer_that_exits_in_its_period(self):
        _, indexer = supervise("inconclusive", [f"fork [ exec ./indexer {sleep(1000)} ]"])
        self.assertEqual((indexer["stage"], indexer["findings"]), ("startup", []))

    def test_second_indexer_is_over_the_limit_after_its_period(self):
        children = [f"{child('indexer', 1000)} sleep 20"] * 2
        processes = supervise("failed", children, indexer={**INDEXER, "max_running": 1})
        self.assertEqual(failures(processes), [False, False, True])
        self.assert_violations(processes[2], 1500, 2000)
        problems = [finding["problem"] for finding in processes[2]["findings"]]
        self.assertEqual(problems, ["is over the limit of 1 for role indexer"])

    def test_slow_roles_name_gains_time_only_as_a_files_name(self):
        slowly = f"{sleep(1000)} harden {sleep(200)}"
        children = [
            f"fork [ exec ./indexer {slowly} ]",
            f"fork [ exec ./stranger name indexer {slowly} ]",
            f"fork [ exec ./stranger {sleep(100)} name indexer {slowly} ]",
        ]
        by_name = {"name": "indexer", "grace_ms": 1500 * SCALE, "running": HARDENED}
        processes = supervise("failed", children, indexer=by_name)
        self.assertEqual([process["roles"] for process in processes[1:]], [["indexer"]] * 3)
        self.assertEqual(periods(processes), [600, 1500, 200, 200])
        self.assertEqual(failures(processes), [False, False, True, True])


build_subject()
for name in "indexer", "decoder", "stranger":
    shutil.copy("subject", name)
unittest.main()
