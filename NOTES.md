# Notes

## Open questions about the spec
- **Is the grace period one length, or one for each role?** It's one length for the whole policy. With one for each role, a process could gain time by taking another role's name.
- **What is "the strictest policy" if no role is stricter than the rest in every respect?** A process of unknown role has to meet the rules of all the roles at once.
- **Does a process pass if it ends during its grace period?** Only if it met its running rules when it was last seen. Otherwise the audit is inconclusive.

## Rules that must always hold
1. A process passes only if every thread that was observed met its policy, every time.
2. A process never gets more startup time by renaming itself.
3. A process that matches no role gets away with nothing that any role forbids.
4. A status field that's missing, or anything else that couldn't be read, never counts as a pass.
5. The service passes only if every process that was observed passes, however it's descended from the service.
6. The report never claims more of the run than was watched, and a run that was hardly watched doesn't pass.
