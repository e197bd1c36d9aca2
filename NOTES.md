# Notes

## Open questions about the spec
None.

## Rules that must always hold
1. A process passes only if every thread that was observed met its policy every time, with the running rules after its own grace period. The service passes only if every process that was observed passes.
2. A process never gets more startup time by renaming itself. Where its first name can't be seen, the name of its program's file stands in for it.
3. A process that matches no role gets away with nothing that any role forbids.
4. A missing status field, or anything else that couldn't be read, never counts as a pass.
5. The report never claims more of the run than was watched, and a run that was hardly watched doesn't pass.
6. A report names every inherited restriction that a role demands, and none that the service wasn't handed. Naming them never changes a verdict.
7. A service never passes with fewer processes seen in a role than its `min_seen`, or with more than its `max_running` running through a whole sweep, not counting new children. Processes that never existed together never break a limit together.
8. No process passes in a role that its parent may not start, even if that parent has exited or was never seen.
9. `min_seen`, `max_running` and `may_start` never excuse anything.
10. What happens to a program's file never changes the roles or the period of a process already seen running it.
11. Whichever of SIGINT, SIGTERM, SIGHUP, SIGQUIT, SIGUSR1 and SIGUSR2 ends an audit, its report is printed and the service is stopped. No process that's running when an audit ends is killed without SIGTERM and two seconds to act on it.

## Other rules
**The policy**
- The policy's `grace_ms` is always required. In a role, a null `grace_ms`, `max_running` or `may_start` is the same as leaving it out.
- A policy is refused if a count is negative or has a point or an exponent, as 2.0 does, or if `may_start` lists a title that no role has.

**Names, programs and periods**
- A process's name is its main thread's. The launch name is the last part of the PROGRAM argument, cut to 15 bytes.
- An exec before the first process's first sample is known by a new command line. The launch name stays if one of that line's first three words still gives it, as a script's does, or if the line could be a title written over the old one.
- Only an exec gives a process a new program, and one that can't be read isn't new. Until then a process keeps the path that it was first seen with, as do the children that it forks. An exec gives the path that its file has then, or for a removed one, as /proc/self/exe may be, the path that it was seen with before, if any.
- Paths have their links resolved. An open file's is compared as /proc shows it at the time, with " (deleted)" after one that's been removed.
- A child's grace period begins at its fork. An exec doesn't restart it, and a new thread gets none. The kernel rounds a birth down to 10 ms, so a period, or a new child's 100 ms, can end that much early, and two births can tie.
- Each sample is judged by the period that the process had then, so a later change neither excuses nor condemns it.

**Sampling**
- A process that exits before it can be sampled raises no doubt. One that's last seen in its grace period, and not yet meeting its running rules, does.
- What's missing or unreadable is a doubt even if the policy wouldn't have restricted it. A violation outranks any doubt.
- A thread that's exiting, or partway through an exec, isn't observed, but its children are. One that exits while it's being read is judged by its status, and its unread files and children raise no doubt.
- A look that overlaps the process's exit isn't a sample. One that overlaps an exec, a rename or a failed read is taken up to three times, and the last one stands.
- But any such look stands if it shows a new violation that no name could excuse. It has to break a role that the process was seen with after its grace period, or until then, every role, each at the stage that its own period gives. It's every role for a new child too, if it may have exec'd since.

**Limits and parents**
- A process counts toward the minimum and the limit of each of its roles, and has a violation for each limit that it's over. One that matches no role has them all, for limits and for `may_start`.
- A sweep counts only the processes that it sampled. Each is counted with the older ones that are known to have existed at the end of the sweep, or if it has exited by then, at its sample.
- A parent counts as seen if any sweep sampled it, even a later one. The first process is the one that was launched, even if it was never sampled. A process that reuses its ID, or a parent's, isn't taken for it.

**The report**
- A finding gives the first and last times that it was seen, and needn't have held all the time between them.
- The run lasts until the sweep that finds the service gone. If the auditor is suspended, the service runs on, and the stall counts against coverage.
- The service's exit status is reported, but doesn't affect the verdict.
- An inherited restriction is named even if its role never appeared, but not if the auditor can't read it in full. A rule restricts unless it's `true` or its list has `"*"`.
- The JSON report always has the list `"inherited"`. Each process has its `"parent"`, as a process ID or null, and its `"grace_ms"` at its last sample, rounded down.

**Starting and stopping**
- The service runs in a session of its own, with /dev/null as its input. It may always have /dev/null and the auditor's standard error open, under whatever name that has at the time.
- Children that the auditor had before the launch, such as a shell's `> >(tee report)`, aren't audited or stopped. Any orphans that they leave are.
- The shutdown isn't audited, and the auditor returns once all have exited. SIGCONT follows each SIGTERM, so that a stopped process can act on it.
- A process that's started during the shutdown gets SIGTERM only if it's orphaned, and is killed when the others' time is up. One whose parent /proc hides gets its SIGTERM, and its two seconds, once that parent has exited.
- SIGHUP is ignored under nohup. Further signals don't cut the shutdown short. While the report is being printed, SIGQUIT, SIGUSR1 and SIGUSR2 are ignored, but a fresh SIGINT, SIGTERM or SIGHUP can end an auditor whose reader is stuck.
