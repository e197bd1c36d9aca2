# Hardened in Every Thread

`hardened` launches a service and checks that it reaches its promised restrictions in every thread and child, and keeps them. It samples each thread's IDs, capabilities, no_new_privs flag, seccomp state and open files, and each process's writable executable mappings. It can also check which roles run, how many, and who starts them. It reports violations, when they were seen, and how much of the run was covered.

It needs Linux 5.9 or later with CONFIG_PROC_CHILDREN, and a C compiler to build. Ship the folder hardened.foreign beside it. Run it as root if the service changes its user or makes itself undumpable.

## Running it

    stet release -o out/hardened
    cc -pthread demo/helper.c -o out/helper
    out/hardened --policy demo/policy.json out/helper          # fails
    out/hardened --policy demo/policy.json out/helper --sync   # passes

The demo starts a thread before it installs its filter, so the first audit says:

    Process 3457 "helper": failed
      program "/srv/hardened/out/helper", role helper
      2 threads in 52 samples, from 1 to 1000 ms
      violation (running): no_new_privs isn't set
        seen from 315 to 1000 ms in thread 3458 "logger"
      violation (running): has too few seccomp filters
        seen from 315 to 1000 ms in thread 3458 "logger"

    Coverage: 100.0% of 1020 ms, in 53 sweeps, longest gap 20 ms
    Processes: 0 passed, 1 failed, 0 inconclusive
    Verdict: failed

The audit ends when all the service's processes have exited, after `--duration 30s`, or at Ctrl-C or Ctrl-\\, and then stops whatever is left. SIGINT, SIGQUIT, SIGTERM, SIGHUP, SIGUSR1 and SIGUSR2 all end it in that way, with a report and the verdict's exit code. It doesn't matter who sends them, so the service can end its own audit by signalling the auditor, as a daemon may to say that it's ready. SIGKILL, or another fatal signal, gives no report, and still leaves the service's daemons running.

Each process that's running when the audit ends gets SIGTERM, and then two seconds before SIGKILL, whoever started it. The auditor returns once all have exited. A process that's started during that time may be saving its parent's state, so it gets SIGTERM only if it's orphaned, and is killed when the others' time is up.

`--interval` sets the time between sweeps (20ms), and `--json` prints the report as JSON. The service's own output goes to standard error, and it gets no descriptors above 2, even if the auditor was given some.

| Exit code | Meaning |
|-|-|
| 0 | Passed |
| 1 | Failed: a violation was seen |
| 2 | The audit couldn't be run or reported |
| 3 | Inconclusive: something couldn't be read, coverage was too low, or a process was last seen before it had restricted itself |

## Inherited restrictions

The service starts with the auditor's own restrictions, and /proc can't show who set them. So in a hardened container, a service can pass without setting them itself, and then run unrestricted somewhere else. They still count, but every report names them, whatever its verdict:

    Note: the service inherited these, so the audit can't show that it sets them: no_new_privs, bounding_set

The names are `no_new_privs`, `user`, `group`, `capabilities` and `bounding_set`. One is listed if some role's `running` rules restrict it, and the auditor already met that role's rule at the launch. A rule restricts unless it's `true` or its list has `"*"`. The JSON report always has the list, as `"inherited"`. Seccomp filters are never listed, since inherited ones earn no credit.

The note assumes an auditor with no file capabilities or set-ID bits. It goes by what the auditor itself holds, and the service may not inherit what those give.

For an audit with no note, run the auditor from an ordinary root shell: as user and group 0, with no_new_privs unset, and with its capabilities and bounding set intact. In a container, that means running as root, without options such as `no-new-privileges` or `--cap-drop`, and with some capability that each role's list leaves out.

## The policy

```json
{
  "grace_ms": 500,
  "max_gap_ms": 100,
  "min_coverage_percent": 90,
  "roles": {
    "decoder": {
      "name": "decoder*",
      "program": "/usr/libexec/decoder",
      "running": { "bounding_set": ["*"], "open_files": ["socket", "/var/log/decoder/*"] }
    }
  }
}
```

A role matches by a process's `name`, by its `program`, or by both if it has both. These and `open_files` are exact, unless they end in `*`. A process that matches no role has to meet the rules of every role.

Only an exec gives a process a new program. Until then it keeps the path that it was first seen with, as do the children that it forks, even if the file is replaced, removed or moved.

A process is held to its `startup` rules for its grace period, which is `grace_ms` from its birth, and then to its `running` rules. If `startup` is left out, anything goes during the grace period. Within a stage, a rule that's left out is strict:

| Rule | Default | Meaning |
|-|-|-|
| `allow_new_privs` | `false` | no_new_privs may be unset |
| `min_seccomp_filters` | `1` | How many filters the service has to add. Strict mode is always enough |
| `allow_root_user` | `false` | The real, effective, saved or file system user may be 0 |
| `allow_root_group` | `false` | The same for groups, including supplementary ones |
| `capabilities` | `[]` | What may be inheritable, permitted, effective or ambient, such as `"net_bind_service"`, or `"*"` |
| `bounding_set` | `[]` | What may be in the bounding set |
| `allow_writable_code` | `false` | A mapping may be both writable and executable |
| `open_files` | `[]` | What may be open: paths, `"socket"`, `"pipe"` or `"anon_inode:*"` |

A sweep is one look at every process. A moment is covered if a sweep ended within `max_gap_ms` after it, and a pass needs `min_coverage_percent`. Both have the defaults shown above. A sweep takes roughly 120 µs for each process, 40 µs for each further thread and 3 µs for each descriptor, and about a tenth more if any role has a `max_running`. So a very large service needs a longer gap. Where the kcmp system call is refused, as in some containers, the descriptors are read again for each thread.

Sampling can miss a thread, a process or a file that comes and goes between two sweeps, and a sweep can miss a thread or a process while those around it keep exiting. A file that a process has mapped and then closed isn't judged as an open file. /proc shows how many filters a thread has, but not what they allow. So this finds a service's mistakes, and doesn't contain a hostile one.

## A role with its own grace period

Here the indexer has 1500 ms to load its data, while the decoder has the policy's 200:

```json
{
  "grace_ms": 200,
  "roles": {
    "indexer": {
      "program": "/srv/indexer",
      "grace_ms": 1500,
      "running": { "bounding_set": ["*"], "open_files": ["/srv/index/*"] }
    },
    "decoder": {
      "program": "/srv/decoder",
      "running": { "bounding_set": ["*"], "open_files": ["pipe"] }
    }
  }
}
```

A role's `grace_ms` may be longer or shorter than the policy's, or 0. If it's left out or null, the role has the policy's, which is always required. A period always counts from the process's birth.

| A process that | Gets |
|-|-|
| Has one role | That role's period |
| Has several roles | The shortest of theirs |
| Matches no role | The shortest of all the roles' |
| Execs another program, and hasn't been seen past its period | The period that goes with the new program |
| Is a new child, and shows a new program in its next sample | That program's roles and period alone |
| Has been seen past its period, and isn't a new child | No more time, whatever it becomes |
| Renames itself | Its new roles' period if that's shorter, and never a longer one |

A new child is one that's in its first 100 ms, and has yet to exec. It's judged like any other process, usually under its parent's role, and its violations stand. But it counts toward no `max_running`, and it can leave that role behind by its exec. A child that's slower to exec, or a wrapper script, needs a period that covers it. If it's seen past its period first, it keeps those roles and gets no more time.

**Match a slow role by `program` alone.** A name alone never earns a longer period. A process can rename itself before it's first sampled, so it never gets longer than it would under the name of its program's file. Until it execs, the first process also gets no longer than it would under the name that it was launched by.

The cost is that a process that names itself may get the shortest period of any role, even of one that it has nothing to do with. That happens whenever it would have no role under the name that it takes, the name of its file, or the name that it was launched by. If the slow role had `"name": "indexer"` in place of its program, a file called indexer would get 1500 ms. But a process that only took that name would get 200, and so would a script or a link called indexer, whose program is another file.

A process's own period decides its stage, the doubt if it ends early, `max_running` and `may_start`. The JSON report gives each process's `"grace_ms"`: the period that it was held to at its last sample, rounded down to a whole millisecond.

## Which roles run, how many, and who starts them

This policy is for one trusted supervisor, which has to start at least two confined decoders, and nothing else:

```json
{
  "grace_ms": 200,
  "roles": {
    "supervisor": {
      "name": "sup",
      "min_seen": 1,
      "max_running": 1,
      "may_start": ["decoder"],
      "running": {
        "allow_new_privs": true,
        "min_seccomp_filters": 0,
        "allow_root_user": true,
        "allow_root_group": true,
        "capabilities": ["*"],
        "bounding_set": ["*"],
        "open_files": ["*"]
      }
    },
    "decoder": {
      "name": "dec",
      "min_seen": 2,
      "may_start": [],
      "running": { "bounding_set": ["*"], "open_files": ["pipe"] }
    }
  }
}
```

| Field | Default | Meaning |
|-|-|-|
| `min_seen` | `0` | Over the audit, at least this many processes have the role at their last samples, in either stage |
| `max_running` | No limit | At any one moment, at most this many have the role and are past their grace periods, not counting new children |
| `may_start` | Any role | The exact titles of the roles that this role's children may have. `[]` allows none |

A process's roles are those that it's held to, so an unknown process has them all, though it counts toward no minimum. A policy is refused if a count is negative or isn't whole, or if `may_start` lists a title that no role has.

| The report says | When |
|-|-|
| `role decoder: 1 seen, 2 needed` | Too few were seen. It's a doubt about the service |
| `is over the limit of 1 for role supervisor` | Too many ran. The oldest are within the limit, with ties going to the lower process ID, and each of the rest has this violation |
| `was started by process 3457, which may not start it` | At their last samples, some role of the parent doesn't allow some role of the child. It's a violation if both were past their grace periods, and otherwise a doubt |
| `its parent wasn't seen` | The process was orphaned before it was sampled, or its parent never was sampled, and not every role may start it. It's a doubt |

Processes count together only if they're known to have existed at the same moment. Those that run together through a whole sweep always count, but a shorter overlap can be missed.

A process's parent is the one whose child it was when first sampled, even after that one exits. The first process has none, and is exempt. The JSON report gives each process's `"parent"`, as a process ID or null.

Audit daemons in the foreground, since one that forks into the background is no longer the first process, and may lose its parent before it's sampled. A process that adopts orphans, as a subreaper does, can be taken for their parent. So can one whose child starts a sibling, with CLONE_PARENT.

## What's proved

For any policy, and any sweeps in order of time:
- Every sweep is judged, and each sample goes into the history of its own process and no other.
- A process passes exactly when every thread in every sample met the rules of its roles and stage, its last sample met its running rules, it was never over a limit, and its parent may start it. Who is over a limit, and whom a parent may start, are as described above, even if the parent has exited or was never sampled.
- In each sample, a process is in its grace period exactly if its age is less than the period that it has then. No process passes that broke its running rules in a sample after that.
- That period follows the table above, for the names and programs that were sampled. It never grows while the program stays the same. Nor does it once it has been seen to end, unless the process was a new child then.
- When a new program is seen during startup, the period is no longer than the name of its file would give. If the first process's first sample has a launch name, its period is no longer than that name would give either.
- If no role has its own `grace_ms`, every process has the policy's in every sample.
- A process is held to the roles that it matches, or to every role if it matches none. It also keeps those that it had in any sample after its grace period, unless it left them behind as a new child, and has no others.
- A pattern matches just as described above, and a list of capabilities allows just those that it names.
- A status field has a value only if the status has exactly one line for it.
- A sample that has no threads, or lacks its program, mappings, children, an open file or a status field, rules out a pass. The fields are Name, Uid, Gid, Groups, the five capability sets, NoNewPrivs, Seccomp and Seccomp_filters.
- The covered time is exactly the moments that a sweep ended within `max_gap_ms` after, so quick sweeps can't pay for a stall. Its share is rounded down to 0.1%, and no gap is longer than the longest one recorded.
- The report's verdict is "passed" exactly when a process was sampled, all that were sampled passed, each role reached its `min_seen`, /proc hid no process, and coverage reached the policy's minimum. No other verdict has exit code 0.
- A process is over a limit only if more than that many of the role's processes are known to have existed at one moment. A service never passes if more than that many, past their grace periods and not new children, were found still running at the end of the sweep that sampled them.
- `min_seen`, `max_running` and `may_start` excuse nothing: a process that fails its own rules still fails, and so does its service. If no role has the last two, each process's verdict comes from its own samples alone.
- The report lists a restriction as inherited exactly when some role's running rules restrict it, and the auditor's own status shows that it meets that rule. The list has no effect on the verdict.

These rules go by the name and the program's path in each sample, which leaves two ways for a process to pass when it shouldn't:
- **A later process's first name may never be seen.** So a child that's run through a link of another name can gain time by renaming itself at once, up to what the name of its program's file would give. So can the first process, once it has exec'd, or if it forges a new command line before it's first sampled.
- **A file that changes before it's seen has only its new path.** If no earlier path was seen, a process has the one that /proc shows, which ends in " (deleted)" if the file was replaced or removed. It then misses a role that has the exact path. If a role such as `"/srv/bin/*"` still matches, it gets that role's rules and period alone.

## What's only tested

The proofs take a sweep's contents and times as given, and stop at the verdict and the list of inherited restrictions. So these are only tested:
- Finding every process and thread, reading /proc and the clock, and telling what has exited from what can't be read.
- Telling which processes were still running at the end of a sweep.
- Finding whose child each process is, and which one is the first.
- Telling an exec from a change to a program's file, and so which path each sample has, and whether the first process still has its launch name.
- Which looks become samples, when an exit, an exec, a rename or a failed read cuts across them.
- Parsing /proc, including the value in a status line, the name that a program's file gives a process, and that an exec leaves a process's time of birth alone.
- Which open files are left out as the auditor's own, and how many filters are.
- Reading the auditor's own status before the launch, that the service starts with the same restrictions, and the order of their names.
- Reading the policy, and that the capabilities' names and numbers are the kernel's.
- Telling failed from inconclusive, a finding's threads and times, the rest of the report, printing it, and returning the exit code.
- Starting and stopping the service, signals, and carrying on after the auditor is suspended.

That sweeps come in order of time is checked on every sweep, as the program runs.

The scripts in test/ audit real processes, and need Python 3.9 and a static C library. test/capabilities.py also needs CAP_SETPCAP and CAP_NET_RAW, and test/inherited.py needs root with CAP_SETPCAP and CAP_SYS_ADMIN. Each is skipped without them. `stet test` gives its scripts no_new_privs, so test/inherited.py only sees a report with no note when it's run by hand. No script changes the user of the service or the auditor, or has a /proc with hidepid.

src/links.c reads the links in /proc, identifies a program's file, and calls kcmp. It runs in the auditor's own process, so the proofs depend on its behaving.
