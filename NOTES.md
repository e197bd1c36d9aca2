# Notes

## Open questions about the spec
None.

## Rules that must always hold
1. A process passes only if every thread that was observed met its policy, every time.
2. A process never gets more startup time by renaming itself. The limit is that a later process's first name may never be seen, and nor may the name that an exec gives the first process. There, the name of the program's file stands in for it.
3. A process that matches no role gets away with nothing that any role forbids.
4. A status field that's missing, or anything else that couldn't be read, never counts as a pass.
5. The service passes only if every process that was observed passes, however it's descended from the service.
6. The report never claims more of the run than was watched, and a run that was hardly watched doesn't pass.
7. A report never leaves out an inherited restriction that a role demands, and never names one that the service wasn't handed. That covers no_new_privs, the user, the group, the capabilities and the bounding set, and assumes an auditor with no file capabilities or set-ID bits.
8. Naming them never changes a verdict.
9. Whichever of SIGINT, SIGTERM, SIGHUP, SIGQUIT, SIGUSR1 and SIGUSR2 ends an audit, its report is printed and the service is stopped.
10. A service never passes with fewer processes seen in a role, or more running in it, than the policy allows. Those that run together through a whole sweep always count, except that a child in its first 100 ms that has yet to exec counts toward no limit.
11. No process passes in a role that its parent may not start, even if that parent has exited or was never seen.
12. `min_seen`, `max_running` and `may_start` never excuse anything, and a policy without them is judged by the other rules alone.
13. No process passes that was seen breaking its running rules after its own grace period.
14. If no role has its own `grace_ms`, every process has the policy's, whatever its names and programs.
15. No process that's running when an audit ends is killed without SIGTERM and two seconds to act on it.
16. What happens to a program's file never changes the roles or the period of a process already seen running it.
17. Processes that never existed together never break a `max_running` together.

## Other rules
- A process has the shortest of its roles' grace periods, and no longer than it would have under the name of its program's file. A role's null `grace_ms` is the same as leaving it out.
- The first process's launch name is the last part of the PROGRAM argument, cut to 15 bytes. An exec before its first sample is known by a new command line. It goes unnoticed, and the launch name stays, if one of that line's first three words still gives that name, as a script's does, or if the line could be a title that was written over the old one.
- A period can shrink at any sample. It only grows when the process shows a new program, and was still in its grace period, or a new child, at the sample before. A program that can't be read isn't a new one.
- Each sample is judged by the period that the process had then, so a later change neither excuses nor condemns it.
- A process of unknown role has to meet the rules of all the roles at once.
- A process that ends during its grace period passes only if it met its running rules when it was last seen. Otherwise the audit is inconclusive.
- A process that exits before it can be sampled raises no doubt. So an unrestricted child that keeps handing over to a new one, within a millisecond, can go unseen.
- During its own grace period, a child may take a more trusted role than its parent's. A new name is enough, if the role doesn't list a program.
- Seccomp filters that the auditor itself runs under earn the service no credit, and are never named as inherited. The other five restrictions count for it, and every report names them.
- A restriction is named exactly when some role's running rules restrict it, and the auditor meets that role's rule for it at the launch. The role needn't have appeared. One that the auditor can't read in full of itself isn't named.
- Each child has its own grace period, from its fork. An exec doesn't restart it, and a new thread gets none. The kernel rounds a birth down to 10 ms, so the period, and a new child's 100 ms, can end that much early.
- A process's name is its main thread's. One that matches several roles is held to them all.
- After its grace period, a process that changes its name or program is held to its old roles as well as its new ones, unless it's a new child that execs another program.
- A process with several roles counts toward the minimum and the limit of each, and has a violation for each limit that it's over.
- A count is written without a point or an exponent, so 2.0 is refused. A null `max_running` or `may_start` is the same as leaving it out.
- A sweep counts only the processes that it sampled toward a limit. Each is counted with the older ones that are known to have existed at the end of the sweep, or if it has exited by then, at its sample. Their ages go by the kernel's times of birth, so two that were born in the same 10 ms tie.
- A process's parent is the one that /proc listed it under, in the sweep that first sampled it. That parent counts as seen if any sweep sampled it, even a later one.
- The first process is the one that the auditor launched, even if it was never sampled. A process that reuses its ID, or a parent's, isn't taken for it.
- The service runs in a session of its own, with /dev/null as its input. It may always have /dev/null and the auditor's standard error open, under whatever name that has at the time.
- Children that the auditor had before the launch, such as a shell's `> >(tee report)`, aren't audited or stopped. Any orphans that they leave are.
- Paths have their links resolved. An open file's is compared as /proc shows it at the time, with " (deleted)" after one that's been removed.
- An exec gives the path that its file has then. If the file has been removed, as /proc/self/exe may have, it gives the path that the file was seen with before, if any.
- Where addresses aren't random, an exec can be missed if it's of the same file by another path, with arguments of the same length, and isn't the process's first.
- A mapping counts as writable and executable only if it's both at once. Two mappings of one file, with one permission each, don't.
- What's missing or unreadable makes the audit inconclusive, even if the policy wouldn't have restricted it. A violation outranks that.
- A thread that's exiting, or partway through an exec, isn't observed, but its children are.
- A look that overlaps the process's exit isn't a sample, and one that overlaps an exec, a rename or a failed read is taken again, up to three times in all, and the last one stands. But any such look stands if it shows a new violation that no name could excuse. That's one of the `startup` or `running` rules of a role that the process has been seen with after its grace period, or until then, of every role, each at the stage that its own period gives. It's every role for a new child too, if it may have exec'd since.
- A thread that exits while it's being read is judged by its status. Its unread files and children raise no doubt.
- A finding gives the first and last times that it was seen. It needn't have held all the time between them.
- The run lasts until the sweep that finds the service gone, which can be an interval after its exit.
- If the auditor is suspended, the service runs on, and the stall counts against coverage.
- The service's exit status is reported, but doesn't affect the verdict.
- The shutdown isn't audited. SIGCONT follows each SIGTERM, so that a stopped process can act on it.
- A process whose parent /proc hides gets its SIGTERM, and its two seconds, once that parent has exited.
- SIGHUP is ignored under nohup.
- Further signals don't cut the shutdown short. While the report is being printed, SIGQUIT, SIGUSR1 and SIGUSR2 are ignored, but a fresh SIGINT, SIGTERM or SIGHUP can end an auditor whose reader is stuck.
- SIGKILL, or any fatal signal but the six above, ends the auditor with no report. The first process dies with it, but the others may run on.
