# Hardened in Every Thread

A service's helpers are meant to restrict themselves once they have started up, but a thread that began early can miss the change. `hardened` finds such mistakes on Linux. It launches the service, keeps sampling every thread of every process, and checks their privileges, seccomp filters, open files and writable code against a policy. It reports each violation, when it was seen, and how much of the run was covered.

## Running an audit

You need Linux 5.9 or later with CONFIG_PROC_CHILDREN, and a C compiler. These commands build the auditor and a small demo service, and then audit the demo:

    stet release -o out/hardened
    cc -pthread demo/helper.c -o out/helper
    out/hardened --policy demo/policy.json out/helper

The demo starts a logger thread before it installs its filter, so the audit fails. Your times, IDs and path will differ, and there may be a note about [inherited restrictions](#inherited-restrictions).

    Launched at 2027-01-08T14:24:11.797680Z. The service ran to its end. The first process exited with 0.

    Process 21695 "helper": failed
      program "/srv/hardened/out/helper", role helper
      2 threads in 50 samples, from 2 to 991 ms
      violation (running): no_new_privs isn't set
        seen from 303 to 991 ms in thread 21696 "logger"
      violation (running): has too few seccomp filters
        seen from 303 to 991 ms in thread 21696 "logger"

    Coverage: 100.0% of 1011 ms, in 51 sweeps, longest gap 24 ms
    Processes: 0 passed, 1 failed, 0 inconclusive
    Verdict: failed

With `--sync`, the demo gives the filter to every thread, and the audit passes:

    out/hardened --policy demo/policy.json out/helper --sync

The auditor's own options go before the program. `--json` prints the report as JSON, `--duration 30s` sets a time limit, and `--interval` changes the 20 ms between sweeps. A sweep is one look at every process. The service's output goes to standard error.

| Exit code | Meaning |
|-|-|
| 0 | The service passed. |
| 1 | It failed, because a violation was seen. |
| 2 | The audit couldn't be run or reported. |
| 3 | The audit was inconclusive. The report names each doubt, such as low coverage or something that couldn't be read. |

The audit ends when the whole service has exited, at the time limit, or when you press Ctrl-C. Each process that's left gets SIGTERM, and then two seconds before SIGKILL.

Run the auditor as root if the service changes its user or makes itself undumpable. If you move it, keep the folder hardened.foreign beside it.

## Writing a policy

This is the demo's policy:

```json
{
  "grace_ms": 300,
  "roles": {
    "helper": {
      "name": "helper",
      "running": {
        "allow_root_user": true,
        "allow_root_group": true,
        "capabilities": ["*"],
        "bounding_set": ["*"]
      }
    }
  }
}
```

It has one role, for processes that are named "helper". Each has a grace period of 300 ms from its birth, and after that every thread has to meet the `running` rules. These let it stay root and keep its capabilities. A rule that's left out is strict, so it still has to set no_new_privs, add a filter, and have no open files or writable code.

| Rule | Default | Meaning |
|-|-|-|
| `allow_new_privs` | `false` | no_new_privs may be unset. |
| `min_seccomp_filters` | `1` | The service has to add this many filters. Strict mode is always enough. |
| `allow_root_user` | `false` | The real, effective, saved or file system user may be 0. |
| `allow_root_group` | `false` | The same goes for groups, including supplementary ones. |
| `capabilities` | `[]` | These may be inheritable, permitted, effective or ambient, as in `"net_bind_service"` or `"*"`. |
| `bounding_set` | `[]` | These may be in the bounding set. |
| `allow_writable_code` | `false` | A mapping may be both writable and executable. |
| `open_files` | `[]` | These may be open: paths, `"socket"`, `"pipe"` or `"anon_inode:*"`. |

Anything goes during the grace period, unless the role has `startup` rules, which take the same form.

A role matches by a process's `name`, by the path of its `program`, or by both if it has both. These and `open_files` are exact, unless they end in `*`. A process has to meet the rules of each role that it matches, or of every role if it matches none. After its grace period, a new name or program can add to its roles, but it keeps the old ones.

A pass also needs enough coverage. A moment is covered if a sweep ended within the policy's `max_gap_ms` after it, and `min_coverage_percent` of the run has to be. They default to 100 and 90.

### A role with its own grace period

A role's own `"grace_ms"` replaces the policy's, and may be longer, shorter or 0. It still counts from the process's birth. Match a slow role by `program` alone, since a name alone never earns a longer period.

| A process that | Gets |
|-|-|
| Has several roles | The shortest of their periods |
| Matches no role | The shortest of all the roles' periods |
| Renames itself | Its new roles' period if that's shorter, and never a longer one |
| Execs another program, and hasn't been seen past its period | The period that goes with the new program |
| Is a new child, and shows a new program in its next sample | That program's roles and period alone |
| Has been seen past its period, and isn't a new child | No more time, whatever it becomes |

A new child is one that's in its first 100 ms and has yet to exec. It's judged like any other process, and its violations stand after its exec.

A process can rename itself before it's first sampled, so it never gets longer than it would under the name of its program's file. Until it execs, the first process also gets no longer than it would under the name that it was launched by.

### Which roles run, how many, and who starts them

A role may have these fields too. For example, a supervisor's might be `"max_running": 1, "may_start": ["decoder"]`.

| Field | Default | Meaning |
|-|-|-|
| `min_seen` | `0` | At least this many processes have the role at their last samples, in either stage. Those that match no role don't count. Having too few is a doubt. |
| `max_running` | No limit | At most this many have the role and are past their grace periods at one moment. New children don't count. The youngest are the ones in violation, and in a tie, those with higher process IDs. |
| `may_start` | Any role | This role's children may have only the roles with these exact titles. |

A process's parent is the one whose child it was when first sampled. The first process has none, and is exempt. At their last samples, each role of the parent has to allow each role of the child. If not, that's a violation when both were past their grace periods, and otherwise a doubt. A parent that was never seen is a doubt too, unless every role may start the child.

### Inherited restrictions

The service starts with the auditor's own restrictions. Its seccomp filters earn the service no credit, but `no_new_privs`, `user`, `group`, `capabilities` and `bounding_set` do. So the report names each of those that some role's `running` rules restrict, if the auditor already met that rule at the launch:

    Note: the service inherited these, so the audit can't show that it sets them: no_new_privs, bounding_set

For an audit with no note, run the auditor as user and group 0, with no_new_privs unset and its capabilities and bounding set intact. In a container, leave out options such as `no-new-privileges` and `--cap-drop`, and keep some capability that each role's list leaves out.

## Limits

The auditor finds a service's mistakes, and doesn't contain a hostile one.

**A service can pass when it shouldn't.**
- Sampling can miss a thread, process or file that comes and goes between sweeps, or a thread or process whose neighbors keep exiting. A child that keeps handing over to a new one within a millisecond can go unseen.
- `max_running` can miss an overlap that doesn't last through a whole sweep.
- /proc shows how many filters a thread has, but not what they allow.
- A file that's mapped and then closed isn't judged as open. Two mappings of one file, one writable and one executable, aren't judged as writable code.
- /proc can't show who set a restriction, so a service can pass in a hardened container and run unrestricted elsewhere. The note about that assumes an auditor with no file capabilities or set-ID bits.
- The service can end its own audit by signalling the auditor, as a daemon may to say that it's ready.
- During its grace period, a child can name itself into a more trusted role, unless that role has a `program` or `may_start` forbids it.
- A child that's run through a link of another name can gain time by renaming itself at once, up to what its file's name would give. So can the first process, once it has exec'd, or if it forges its command line before it's first sampled.
- If a program's file changes before it's seen, the process has only the new path, which ends in " (deleted)" if the file was replaced or removed. It then misses a role with the exact path, and if one such as `"/srv/bin/*"` still matches, it gets that role alone.
- Where addresses aren't random, an exec after a process's first can be missed, if it's of the same file by another path, with arguments of the same length.

**A sound service can fail, or be inconclusive.**
- A child that takes over 100 ms to exec, or a wrapper script, needs a period that covers the wait.
- A process gets the shortest period of any role if it would match none under the name that it takes, its file's name or its launch name. So a slow role that matches `"name": "indexer"` doesn't help a script or a link called indexer, or a process that only takes that name.
- A very large service needs a longer `max_gap_ms`. A sweep takes roughly 120 µs for each process, 40 µs for each further thread and 3 µs for each descriptor, and a tenth more under a `max_running`. Where the kcmp system call is refused, as in some containers, the descriptors are read again for each thread.
- Threads that share open files cost their product, which those figures don't predict. An audit of 1,000 threads with 5,000 files is inconclusive, with about 30% coverage, and has taken from 210 to 560 MB of memory.
- A process that execs over and over without a pause can disturb every look at it in one sweep, which makes the audit inconclusive.
- If a process's own filter kills it and it dumps core, its Seccomp field is reported as "missing or malformed", and the audit is inconclusive.

**Some services have to be run differently.**
- Audit a daemon in the foreground. One that forks into the background is no longer the first process, and may lose its parent before it's sampled.
- A subreaper that adopts an orphan can be taken for its parent. So can a process whose child starts a sibling with CLONE_PARENT.
- The service gets no descriptors above 2, even if the auditor was given some.
- SIGINT, SIGQUIT, SIGTERM, SIGHUP, SIGUSR1 and SIGUSR2 end an audit with a report. Any other fatal signal, such as SIGKILL, gives none. The first process then dies with the auditor, but the others may run on.

## What's proved

These hold for any policy, and for any sweeps that come in order of time. That order is checked on every sweep, as the program runs.
- The verdict is "passed" exactly when a process was sampled, all that were sampled passed, each role reached its `min_seen`, /proc hid no process, and coverage reached the policy's minimum. No other verdict has exit code 0.
- A process passes exactly when every thread in every sample met the rules of its roles and stage, its last sample met its running rules, it was never over a limit, and its parent may start it. Limits and parents work as described above, even if the parent has exited or was never sampled.
- Every sweep is judged, and each sample goes into the history of its own process and no other.
- A process is held to the roles that it matches, or to every role if it matches none. It also keeps those that it had after its grace period, unless it left them behind as a new child, and it has no others.
- In each sample, a process is in its grace period exactly if it's younger than the period that it has then. No process passes that broke its running rules after that.
- That period follows the table above, for the names and programs that were sampled. It never grows while the program stays the same. Nor does it once it has been seen to end, unless the process was a new child then. If no role has its own `grace_ms`, it's always the policy's.
- When a new program is seen during startup, the period is no longer than its file's name would give. If the first process's first sample has a launch name, it's no longer than that name would give either.
- A pattern matches just as described above, and a list of capabilities allows just those that it names.
- A sample rules out a pass if it has no threads, or lacks its program, mappings, children, an open file or a status field. Those fields are Name, Uid, Gid, Groups, the five capability sets, NoNewPrivs, Seccomp and Seccomp_filters. One has a value only if the status has exactly one line for it.
- The covered time is exactly the moments that a sweep ended within `max_gap_ms` after, so quick sweeps can't pay for a stall. Its share is rounded down to 0.1%, and no gap is longer than the longest one recorded.
- A process is over a limit only if more than that many of the role's processes are known to have existed at one moment. A service never passes if more than that many, past their grace periods and not new children, were still running at the end of the sweep that sampled them.
- `min_seen`, `max_running` and `may_start` excuse nothing, so a process that fails its own rules still fails its service. If no role has the last two, each process's verdict comes from its own samples alone.
- The report lists a restriction as inherited exactly when some role's running rules restrict it, and the auditor's own status shows that it meets that rule. The list has no effect on the verdict.

## What's only tested

The proofs take a sweep's contents and times as given, and stop at the verdict and the list of inherited restrictions. They also trust src/links.c, which reads the links in /proc from inside the auditor's process. The rest is only tested:
- The tests check that the auditor finds every process and thread, and each one's parent. They check that it tells which is the first, which have exited or can't be read, and which were still running at the end of a sweep.
- They check how it reads and parses /proc and the clock, and which looks become samples when an exit, an exec, a rename or a failed read cuts across them.
- They check how it tells an exec from a change to a program's file, which path and launch name each sample has, what name a file gives, and that an exec leaves a process's time of birth alone.
- They check which open files and filters are left out as the auditor's own, how it reads its own status, and that the service starts with the same restrictions.
- They check how the policy is read, and that the capabilities' names and numbers are the kernel's.
- They check the difference between failed and inconclusive, a finding's threads and times, the rest of the report and its order, its printing and the exit code.
- They check how the service is started and stopped, the signals, and that the auditor carries on after it's suspended.

`stet test --scripts` also audits real processes, which takes Python 3.9 and a static C library. test/capabilities.py is skipped without CAP_SETPCAP and CAP_NET_RAW, and test/inherited.py without root, CAP_SETPCAP and CAP_SYS_ADMIN. The latter only sees a report with no note when it's run by hand, since `stet test` sets no_new_privs. No script changes the user of the service or the auditor, or has a /proc with hidepid.
