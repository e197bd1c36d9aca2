#!/usr/bin/env python3
"""Audits real processes whose programs' files are replaced, removed or moved as they run."""
import os
import shutil
import unittest

from auditing import ANYTHING, HARDENED, audit, build_subject, role

BIN = os.path.realpath("bin")
CHANGES = ["move new bin/decoder", "remove bin/decoder", "move bin/decoder bin/other"]

ROLES = {
    "helpers": {
        "program": f"{BIN}/*",
        "grace_ms": 1500,
        "running": {**HARDENED, "open_files": ["*"]},
    },
    "decoder": role("bin/decoder"),
}

DECODER = (f"{BIN}/decoder", ["helpers", "decoder"], 200)


def install():
    shutil.rmtree("bin", ignore_errors=True)
    os.mkdir("bin")
    for name in "new", "bin/decoder", "bin/indexer":
        shutil.copy("subject", name)
    os.link("bin/indexer", "bin/encoder")


def run(verdict, steps, program="bin/decoder", roles=ROLES, **settings):
    install()
    return audit(verdict, steps, launch=[program], grace_ms=200, roles=roles, **settings)


def identities(report):
    return [(seen["program"], seen["roles"], seen["grace_ms"]) for seen in report["processes"]]


class Programs(unittest.TestCase):
    def test_late_decoder_fails_whatever_happens_to_its_file(self):
        for change in CHANGES:
            with self.subTest(change):
                report = run("failed", f"sleep 100 {change} sleep 900 harden sleep 200")
                self.assertEqual(identities(report), [DECODER])

    def test_sound_supervisor_passes_whatever_happens_to_its_file(self):
        roles = {
            "supervisor": role("bin/decoder", ANYTHING),
            "worker": role("bin/indexer"),
        }
        for change in CHANGES:
            with self.subTest(change):
                run("passed", f"sleep 400 {change} sleep 400", roles=roles)

    def test_child_that_is_forked_after_an_upgrade(self):
        child = "fork [ open /etc/passwd sleep 1700 ]"
        report = run("failed", f"harden sleep 400 move new bin/decoder sleep 200 {child} wait")
        self.assertEqual(identities(report), [DECODER] * 2)
        first, second = report["processes"]
        self.assertEqual((first["verdict"], second["verdict"]), ("passed", "failed"))
        (finding,) = second["findings"]
        self.assertTrue(790 <= finding["first_seen_ms"] < 1200, finding)
        self.assertAlmostEqual(finding["last_seen_ms"], 2300, delta=400)

    def test_daemon_that_is_orphaned_before_it_is_seen(self):
        daemon = "fork [ fork [ open /etc/passwd sleep 600 ] ]"
        report = run("failed", f"harden sleep 400 move bin/decoder bin/other {daemon}")
        self.assertEqual(identities(report)[-1], DECODER)

    def test_process_whose_main_thread_has_exited(self):
        thread = "thread [ sleep 400 move new bin/decoder sleep 400 ]"
        report = run("passed", f"harden {thread} sleep 200 exit-thread")
        self.assertEqual(identities(report), [DECODER])

    def test_exec_of_its_own_removed_file(self):
        again = "exec /proc/self/exe open /etc/passwd sleep 600"
        report = run("failed", f"harden sleep 400 move new bin/decoder fork [ {again} ] {again}")
        self.assertEqual(identities(report), [DECODER] * 2)

    def test_exec_gives_a_new_program_even_with_the_same_file(self):
        for before, name in ("", "encoder"), ("move bin/indexer bin/other sleep 100 ", "other"):
            with self.subTest(name):
                steps = f"harden sleep 300 {before}exec bin/{name} sleep 300"
                report = run("passed", steps, "bin/indexer")
                self.assertEqual(report["processes"][0]["program"], f"{BIN}/{name}")

    def test_exec_is_seen_where_addresses_are_not_random(self):
        wrapper = ["./subject", "fixed-addresses", "exec"]

        # The shell's loop gives each the same arguments, and so the same addresses.
        script = 'for name in indexer encoder decoder; do bin/$name "$@" & done; wait'
        roles = {"any": {"name": "*", "running": ANYTHING}}
        install()
        launch, steps = ["sh", "-c", script, "sh"], "sleep 300 fork [ sleep 300 ] wait"
        report = audit("passed", steps, launch=launch, roles=roles, wrapper=wrapper)
        seen = [(process["name"], process["program"]) for process in report["processes"][1:]]
        expected = [(name, f"{BIN}/{name}") for name in ("indexer", "encoder", "decoder")]
        self.assertCountEqual(seen, expected * 2)


build_subject()
unittest.main()
