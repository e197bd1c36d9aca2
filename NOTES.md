# Notes

## Open questions about the spec
- **Is the grace period one length, or one for each role?** It's one length for the whole policy. With one for each role, a process could gain time by taking another role's name.
- **What is "the strictest policy" if no role is stricter than the rest in every respect?** A process of unknown role has to meet the rules of all the roles at once.
- **Does a process pass if it ends during its grace period?** Only if it met its running rules when it was last seen. Otherwise the audit is inconclusive.
- **Should a process that exits before it can be sampled raise a doubt?** It doesn't, so an unrestricted child that keeps handing over to a new one, within a millisecond, can go unseen. If it did, no service with very brief children could pass.
- **May a child take a more trusted role than its parent's?** It may, during its own grace period, and a new name is enough if the role doesn't list a program. Otherwise a child would have to keep its parent's roles.
- **Do inherited restrictions count for the service?** Seccomp filters that the auditor itself runs under, such as a container's, don't. The others, such as no_new_privs, do, since /proc can't show who set them. The auditor could warn when it has them itself.
- **Is a file that's mapped twice, once writable and once executable, a violation?** No, a mapping has to be both at once. Counting such pairs would fail the JIT compilers that use them.
- **Should the service outlive an auditor that's killed?** SIGKILL, SIGQUIT and the other signals that aren't listed below end the auditor with no report. The first process dies with it, but the others may run on. Stopping them all would take a control group or a second process.

## Rules that must always hold
1. A process passes only if every thread that was observed met its policy, every time.
2. A process never gets more startup time by renaming itself.
3. A process that matches no role gets away with nothing that any role forbids.
4. A status field that's missing, or anything else that couldn't be read, never counts as a pass.
5. The service passes only if every process that was observed passes, however it's descended from the service.
6. The report never claims more of the run than was watched, and a run that was hardly watched doesn't pass.

## Other rules
- Each child has its own grace period, from its fork. An exec doesn't restart it, and a new thread gets none. The kernel rounds a birth down to 10 ms, so the period can end that much early.
- A process's name is its main thread's. One that matches several roles is held to them all.
- After its grace period, a process that changes its name or program is held to its old roles as well as its new ones.
- The service runs in a session of its own, with /dev/null as its input. It may always have /dev/null and the auditor's standard error open, under whatever name that has at the time.
- Children that the auditor had before the launch, such as a shell's `> >(tee report)`, aren't audited or stopped. Any orphans that they leave are.
- Paths are compared as /proc shows them: with links resolved, and with " (deleted)" after a file that's been removed.
- A mapping counts as writable and executable only if it's both at once. Two mappings of one file, with one permission each, don't.
- What's missing or unreadable makes the audit inconclusive, even if the policy wouldn't have restricted it. A violation outranks that.
- A thread that's exiting, or partway through an exec, isn't observed, but its children are.
- A look that overlaps the process's exit isn't a sample, and one that overlaps an exec, a rename or a failed read is taken again, up to three times in all, and the last one stands. But any such look stands if it shows a new violation that no name could excuse. That's one of a role that the process has been seen with after its grace period, or until then, of every role.
- A thread that exits while it's being read is judged by its status. Its unread files and children raise no doubt.
- A finding gives the first and last times that it was seen. It needn't have held all the time between them.
- The run lasts until the sweep that finds the service gone, which can be an interval after its exit.
- If the auditor is suspended, the service runs on, and the stall counts against coverage.
- The service's exit status is reported, but doesn't affect the verdict.
- SIGINT, SIGTERM and SIGHUP end the audit, with a report, though SIGHUP is ignored under nohup. What's left of the service then gets SIGTERM, and SIGKILL within a few seconds. That shutdown isn't audited.
