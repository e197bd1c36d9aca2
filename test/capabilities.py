#!/usr/bin/env python3
"""Audits real threads that keep a capability. Names and numbers come from the kernel's header."""
import os
import re
import subprocess
import unittest
from pathlib import Path

from auditing import HARDENED, audit, build_subject, problems

SETS = ["inheritable", "permitted", "effective", "bounding", "ambient"]


def available_capabilities():
    """Maps the name of each capability that this process can hand down to its mask."""
    header = "#include <linux/capability.h>"
    macros = subprocess.check_output(["cc", "-E", "-dM", "-"], input=header, text=True)
    status = Path("/proc/self/status").read_text()
    permitted, bounding = (int(mask, 16) for mask in re.findall(r"Cap(?:Prm|Bnd):\t(\w+)", status))
    return {
        name.lower(): 1 << int(number)
        for name, number in re.findall(r"#define CAP_(\w+) (\d+)\n", macros)
        if permitted & bounding & 1 << int(number)
    }


MASKS = available_capabilities()


def role(name, capabilities=(), bounding_set=()):
    running = {**HARDENED, "capabilities": capabilities, "bounding_set": bounding_set}
    return {name: {"name": name, "running": running}}


def with_early_thread(steps):
    """The main thread gives up every capability, after starting one that takes these steps."""
    return f"thread [ name early {steps} sleep 9000 ] bound 0 harden sleep 900"


class Capabilities(unittest.TestCase):
    def test_every_thread_gave_them_up(self):
        audit("passed", with_early_thread("bound 0 harden"), roles=role("subject"))

    def test_capability_that_one_thread_kept(self):
        steps = with_early_thread(f"bound {MASKS['net_raw']} hold {MASKS['net_raw']} filter")
        report = audit("failed", steps, roles=role("subject", ["net_admin"], ["net_admin"]))
        expected = {f"has {name} capabilities net_raw": ["early"] for name in SETS}
        self.assertEqual(problems(report), expected)

    def test_bounding_set_that_one_thread_kept(self):
        steps = with_early_thread(f"bound {MASKS['net_raw']} harden")
        report = audit("failed", steps, roles=role("subject", capabilities=["*"]))
        self.assertEqual(problems(report), {"has bounding capabilities net_raw": ["early"]})

    def test_each_name_allows_the_kernels_capability(self):
        roles, children = role("subject"), []
        for name, mask in MASKS.items():
            roles.update(role(str(mask), [name], [name]))
            children.append(f"fork [ name {mask} bound {mask} hold {mask} filter sleep 900 ]")
        report = audit("passed", f"{' '.join(children)} bound 0 harden sleep 900", roles=roles)
        self.assertEqual(len(report["processes"]), len(MASKS) + 1)


if {"setpcap", "net_raw"} <= MASKS.keys():
    build_subject()
    unittest.main()
else:
    Path(os.environ["SKIP_FILE"]).write_text("needs CAP_SETPCAP and CAP_NET_RAW, as root has")
