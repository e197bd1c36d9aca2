# Notes

## Open questions about the spec
- **Is the grace period one length, or one for each role?** It's one length for the whole policy. With one for each role, a process could gain time by taking another role's name.
- **What is "the strictest policy" if no role is stricter than the rest in every respect?** A process of unknown role has to meet the rules of all the roles at once.
- **Does a process pass if it ends during its grace period?** Only if it met its running rules when it was last seen. Otherwise the audit is inconclusive.

## Rules that must always hold
1. A process passes only if every thread that was observed met its policy, every time.
2. A process never gets more startup time by renaming itself.
3. A process that matches no role gets away with nothing that any role forbids.
4. A status field that's missing, or anything else that couldn't be read, never counts as a pass.
5. The service passes only if every process that was observed passes, however it's descended from the service.
6. The report never claims more of the run than was watched, and a run that was hardly watched doesn't pass.

## Other rules
- Each child has its own grace period, from its fork. An exec doesn't restart it, and a new thread gets none. The kernel rounds a birth down to 10 ms, so the period can end that much early.
- A process's name is its main thread's. One that matches several roles is held to them all.
- After its grace period, a process that changes its name or program is held to its old roles as well as its new ones.
- Seccomp filters that the auditor itself runs under, such as a container's, don't count for the service. Other inherited restrictions, such as no_new_privs, do.
- The service runs in a session of its own, with /dev/null as its input. It may always have /dev/null and the auditor's standard error open.
- Paths are compared as /proc shows them: with links resolved, and with " (deleted)" after a file that's been removed.
- A mapping counts as writable and executable only if it's both at once. Two mappings of one file, with one permission each, don't.
- What's missing or unreadable makes the audit inconclusive, even if the policy wouldn't have restricted it. A violation outranks that.
- A thread that's exiting, or partway through an exec, isn't observed, but its children are. A look that overlaps the process's exit isn't a sample, and one that overlaps an exec, a rename or a failed read is taken again, up to three times in all, and the last one stands.
- A thread that exits while it's being read is judged by its status. Its unread files and children raise no doubt.
- A finding gives the first and last times that it was seen. It needn't have held all the time between them.
- If the auditor is suspended, the service runs on, and the stall counts against coverage.
- The service's exit status is reported, but doesn't affect the verdict.
- SIGINT, SIGTERM and SIGHUP end the audit, with a report, though SIGHUP is ignored under nohup. What's left of the service then gets SIGTERM, and SIGKILL within a few seconds. That shutdown isn't audited.
