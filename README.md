# Hardened in Every Thread

`hardened` launches a service and checks that it reaches its promised restrictions in every thread and child, and keeps them. It samples each thread's IDs, capabilities, no_new_privs flag, seccomp state and open files, and each process's writable executable mappings. It reports violations, when they were seen, and how much of the run was covered.

It needs Linux 5.9 or later with CONFIG_PROC_CHILDREN, and a C compiler to build. Ship the folder hardened.foreign beside it. Run it as root if the service changes its user or makes itself undumpable.

## Running it

    stet release -o out/hardened
    cc -pthread demo/helper.c -o out/helper
    out/hardened --policy demo/policy.json out/helper          # fails
    out/hardened --policy demo/policy.json out/helper --sync   # passes

The demo starts a thread before it installs its filter, so the first audit says:

    Process 3457 "helper": failed
      program "/srv/hardened/out/helper", role helper
      2 threads in 52 samples, from 1 to 1000 ms
      violation (running): no_new_privs isn't set
        seen from 315 to 1000 ms in thread 3458 "logger"
      violation (running): has too few seccomp filters
        seen from 315 to 1000 ms in thread 3458 "logger"

    Coverage: 100.0% of 1020 ms, in 53 sweeps, longest gap 20 ms
    Processes: 0 passed, 1 failed, 0 inconclusive
    Verdict: failed

The audit ends when all the service's processes have exited, after `--duration 30s`, or at Ctrl-C, and then stops whatever is left. `--interval` sets the time between sweeps (20ms), and `--json` prints the report as JSON. The service's own output goes to standard error.

| Exit code | Meaning |
|-|-|
| 0 | Passed |
| 1 | Failed: a violation was seen |
| 2 | The audit couldn't be run or reported |
| 3 | Inconclusive: something couldn't be read, coverage was too low, or a process was last seen before it had restricted itself |

## The policy

```json
{
  "grace_ms": 500,
  "max_gap_ms": 100,
  "min_coverage_percent": 90,
  "roles": {
    "decoder": {
      "name": "decoder*",
      "program": "/usr/libexec/decoder",
      "running": { "bounding_set": ["*"], "open_files": ["socket", "/var/log/decoder/*"] }
    }
  }
}
```

A role matches by a process's `name`, by its `program`, or by both if it has both. These and `open_files` are exact, unless they end in `*`. A process that matches no role has to meet the rules of every role.

A process is held to its `startup` rules for `grace_ms` from its birth, and then to its `running` rules. If `startup` is left out, anything goes during the grace period. Within a stage, a rule that's left out is strict:

| Rule | Default | Meaning |
|-|-|-|
| `allow_new_privs` | `false` | no_new_privs may be unset |
| `min_seccomp_filters` | `1` | How many filters the service has to add. Strict mode is always enough |
| `allow_root_user` | `false` | The real, effective, saved or file system user may be 0 |
| `allow_root_group` | `false` | The same for groups, including supplementary ones |
| `capabilities` | `[]` | What may be inheritable, permitted, effective or ambient, such as `"net_bind_service"`, or `"*"` |
| `bounding_set` | `[]` | What may be in the bounding set |
| `allow_writable_code` | `false` | A mapping may be both writable and executable |
| `open_files` | `[]` | What may be open: paths, `"socket"`, `"pipe"` or `"anon_inode:*"` |

A sweep is one look at every process. A moment is covered if a sweep ended within `max_gap_ms` after it, and a pass needs `min_coverage_percent`. Both have the defaults shown above. A sweep takes roughly 40 µs for each thread, plus 3 µs for each descriptor in each thread, so a very large service needs a longer gap.

Sampling can miss a thread, a process or a file that comes and goes between two sweeps. /proc shows how many filters a thread has, but not what they allow. So this finds a service's mistakes, and doesn't contain a hostile one.

## What's proved

For any policy, and any samples in order of time:
- A process passes only if every thread in every sample met the rules of its role and stage, and its last sample met its running rules. If they met the rules of all the roles that it was given, it does pass.
- Whether a process is in its grace period depends only on its age, so no new name restarts it. Once it has been sampled after that period, it never loses a role.
- A process that matches no role is held to every role.
- A sample that lacks a status field that's checked, or its program, mappings, open files or children, rules out a pass.
- The service passes only if a process was sampled, all that were sampled passed, none was hidden, and the measured coverage reached the policy's minimum.
- The covered time is never more than the run, nor more than `max_gap_ms` for each sweep, and its share is never rounded up.

## What's only tested

Finding the processes and threads, reading and parsing /proc, reading the policy, matching a name or a path, numbering capabilities, telling failed from inconclusive, the report, the exit code, and starting and stopping the service. The scripts in test/ audit real processes, and need Python 3 and a static C library.

src/links.c reads the links in /proc. It runs in the auditor's own process, so the proofs depend on its behaving.
