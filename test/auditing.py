"""Helpers for the scripts that audit subject.c with the built program."""
import json
import os
import struct
import subprocess
import tempfile
from pathlib import Path

EXIT_CODES = {"passed": 0, "failed": 1, "inconclusive": 3}

# What the subject's `harden` step achieves, whichever user runs it.
HARDENED = {"allow_root_user": True, "allow_root_group": True, "bounding_set": ["*"]}

ANYTHING = {
    **HARDENED,
    "allow_new_privs": True,
    "min_seccomp_filters": 0,
    "capabilities": ["*"],
    "allow_writable_code": True,
    "open_files": ["*"],
}

# Coverage depends on the machine's load, so only the test of coverage asks for any.
POLICY = {
    "grace_ms": 500,
    "min_coverage_percent": 0,
    "roles": {
        "helper": {"name": "subject*", "running": {**HARDENED, "open_files": ["socket"]}},
        "trusted": {
            "name": "trusted",
            "running": {**HARDENED, "allow_writable_code": True, "open_files": ["/*"]},
        },
    },
}


def role(file, running=HARDENED, **fields):
    """Matches the processes that run this file."""
    return {"program": os.path.realpath(file), "running": running, **fields}


def build_subject():
    """Links statically, so that the subject opens no files but those that its steps name."""
    source = Path(__file__).with_name("subject.c")
    subprocess.run(["cc", "-pthread", "-static", source, "-o", "subject"], check=True)


def build_codeless():
    """Makes a program whose code is empty and at address 0. Its ELF interpreter spins forever."""
    command = ["cc", "-nostdlib", "-static", "-xc", "-", "-o", "spin"]
    subprocess.run(command, input=b"void _start(void) { for (;;); }", check=True)
    machine, name = Path("spin").read_bytes()[:24], b"./spin\0"
    header = machine + struct.pack("3QI6H", 0, 64, 0, 0, 64, 56, 2, 0, 0, 0)
    interpreter = struct.pack("2I6Q", 3, 4, 64 + 2 * 56, 0, 0, len(name), len(name), 1)
    code = struct.pack("2I6Q", 1, 5, 0, 0, 0, 0, 0, 1)
    Path("codeless").write_bytes(header + interpreter + code + name)
    Path("codeless").chmod(0o755)


def auditor_command(policy):
    """Each auditor gets a policy file of its own, so that several can run side by side."""
    with tempfile.NamedTemporaryFile("w", suffix=".json", dir=".", delete=False) as file:
        json.dump(policy, file)
    return [os.environ["PROGRAM"], "--policy", os.path.basename(file.name)]


def start(steps, options=(), wrapper=(), launch=("./subject",), **policy):
    auditor = [*wrapper, *auditor_command({**POLICY, **policy}), "--json", *options]
    command = [*auditor, *launch, *steps.split(" ")]
    return subprocess.Popen(command, stdout=subprocess.PIPE, stderr=subprocess.PIPE)


def start_ready(steps, **settings):
    """Returns once the subject has taken its `say-ready` step."""
    auditor = start(steps, **settings)
    line = auditor.stderr.readline()
    assert line == b"ready\n", line
    return auditor


def finish(auditor, verdict):
    """Returns the report, after checking its verdict and the exit code."""
    output, errors = auditor.communicate(timeout=50)
    assert errors == b"", errors
    report = json.loads(output)
    notable = [process for process in report["processes"] if process["verdict"] != "passed"]
    assert report["verdict"] == verdict, {**report, "processes": notable[:3]}
    assert auditor.returncode == EXIT_CODES[verdict], auditor.returncode
    return report


def audit(verdict, steps, **settings):
    return finish(start(steps, **settings), verdict)


def assert_launch_fails(policy, program, options=(), arguments=(), wrapper=()):
    """Checks that the auditor accepts the policy, blames the program, and prints no report."""
    command = [*wrapper, *auditor_command(policy), *options, program, *arguments]
    outcome = subprocess.run(command, capture_output=True, text=True, timeout=50)
    assert (outcome.returncode, outcome.stdout) == (2, ""), outcome
    assert program in outcome.stderr, outcome


def problems(report):
    """Maps each problem to the names of the threads that had it."""
    return {
        finding["problem"]: [thread["name"] for thread in finding["threads"]]
        for process in report["processes"]
        for finding in process["findings"]
    }
