"""Helpers for the scripts that audit subject.c with the built program."""
import json
import os
import subprocess
from pathlib import Path

EXIT_CODES = {"passed": 0, "failed": 1, "inconclusive": 3}

# What the subject's `harden` step achieves, whichever user runs it.
HARDENED = {"allow_root_user": True, "allow_root_group": True, "bounding_set": ["*"]}

# Coverage depends on the machine's load, so only the test of coverage asks for any.
POLICY = {
    "grace_ms": 500,
    "min_coverage_percent": 0,
    "roles": {
        "helper": {"name": "subject*", "running": {**HARDENED, "open_files": ["socket"]}},
        "trusted": {
            "name": "trusted",
            "running": {**HARDENED, "allow_writable_code": True, "open_files": ["/*"]},
        },
    },
}


def build_subject():
    """Links statically, so that the subject opens no files but those that its steps name."""
    source = Path(__file__).with_name("subject.c")
    subprocess.run(["cc", "-pthread", "-static", source, "-o", "subject"], check=True)


def start(steps, options=(), wrapper=(), **policy):
    Path("policy.json").write_text(json.dumps({**POLICY, **policy}))
    auditor = [*wrapper, os.environ["PROGRAM"], "--json", "--policy", "policy.json", *options]
    command = [*auditor, "./subject", *steps.split(" ")]
    return subprocess.Popen(command, stdout=subprocess.PIPE, stderr=subprocess.PIPE)


def finish(auditor, verdict):
    """Returns the report, after checking its verdict and the exit code."""
    output, errors = auditor.communicate(timeout=50)
    assert errors == b"", errors
    report = json.loads(output)
    notable = [process for process in report["processes"] if process["verdict"] != "passed"]
    assert report["verdict"] == verdict, {**report, "processes": notable[:3]}
    assert auditor.returncode == EXIT_CODES[verdict], auditor.returncode
    return report


def audit(verdict, steps, **settings):
    return finish(start(steps, **settings), verdict)


def problems(report):
    """Maps each problem to the names of the threads that had it."""
    return {
        finding["problem"]: [thread["name"] for thread in finding["threads"]]
        for process in report["processes"]
        for finding in process["findings"]
    }
