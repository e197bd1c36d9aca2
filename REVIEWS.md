# Reviews

## 2027-01-08, after a role got its own grace period

Tried on the built program, as root:
- The ticket's four audits, odd and huge values of `grace_ms`, `--interval` and `--duration`, repeated keys, and a policy that's cut short, behind a link or in a pipe.
- Names and paths that resemble /proc's own text, a main thread that exits, a thread with its own files, an exec from a thread, a daemon, and thousands of short processes and threads.
- Programs that are run through a link or a script, or replaced during the audit.
- The six signals when plain, ignored or blocked, a service that ignores SIGTERM, closed and full outputs, an audit of 100 s, and the auditor auditing itself.
- 60,000 mappings, 5,000 threads and 5,000 open files.

Not tried: another user, hidepid or namespaces.

Below, each program is a copy of test/subject.c, built with `cc -pthread -static`. `DIR` is the current folder, and `CONFINED` is `{"allow_root_user": true, "allow_root_group": true, "bounding_set": ["*"]}`.

### Bug 1: a decoder that breaks its rules passes if its file is replaced

    {"grace_ms": 200, "roles": {
      "helpers": {"program": "DIR/bin/*", "grace_ms": 1500, "running": CONFINED},
      "decoder": {"program": "DIR/bin/decoder", "running": CONFINED}}}

    cp bin/decoder bin/new
    (sleep 0.1; mv bin/new bin/decoder) &
    hardened --json -p policy.json bin/decoder sleep 1000 harden sleep 700

**Right answer:** exit code 1, with violations from about 200 to 1000 ms, as it gives without the `mv`. The process neither execs nor renames itself, so README.md's table gives it 200 ms, and rule 13 forbids a pass. An upgrade or a rebuild replaces a file in just this way.

**It did:** exit code 0, with no doubt, `"roles": ["helpers"]` and `"grace_ms": 1500`, in 3 runs of 3. NOTES.md says that paths are compared with " (deleted)" after them, but not that this can excuse a process.

It isn't only a matter of startup. Add `"open_files": ["*"]` to the helpers' rules, run `bin/decoder harden sleep 600 fork [ open /etc/passwd sleep 1700 ] wait`, and replace the file at 400 ms. The child should fail for having /etc/passwd open, and does without the `mv`. With it, the child isn't held to the decoder's rules, and the exit code is 0.

### Bug 2: a process that's run through a link gains time by renaming itself

    {"grace_ms": 200, "roles": {
      "indexer": {"name": "indexer", "grace_ms": 1500, "running": CONFINED},
      "decoder": {"name": "dec", "running": CONFINED}}}

    ln -s indexer dec
    hardened --json -p policy.json ./dec name indexer sleep 1000 harden sleep 600

**Right answer:** `"grace_ms": 200` and exit code 1, by rule 2 and README.md's "never a longer one". That's what it gives without `name indexer`, or with `sleep 60` before it.

**It did:** `"grace_ms": 1500` and exit code 0, in 5 runs of 5. README.md's advice to match the slow role by `program` alone doesn't help: with `"program": "DIR/indexer"` in place of that role's name, `./dec name worker sleep 1000 harden sleep 600` passes too, and fails without the rename.

### Bug 3, minor: a sweep of many threads with many files is far slower than README.md says

The input is one process that opens 5,000 different files, starts 1,000 idle threads that share them, and sleeps for 5 s. Its role allows all that it does, with `"open_files": ["DIR/data/*"]`, and the gap and coverage are the defaults.

**Right answer:** a pass. README.md's figures come to 55 ms a sweep. The threads alone took about 40 ms here and the files alone 26 ms, and each passed in 13 MB.

**It did:** exit code 3, with about 400 ms a sweep, 23% coverage and 560 MB, in 3 runs of 3. With 500 threads and 2,000 files, it took about 100 ms, for README.md's 26, and was inconclusive too.

### For the owner to decide

Each of these follows README.md or NOTES.md, but could hurt a user. The first three use the ticket's policy.
- **Should a child that hasn't yet exec'd be able to use up its grace period?** With `"grace_ms": 0` for the supervisor, `./supervisor fork [ sleep 30 exec ./indexer sleep 1000 harden sleep 600 ] wait` fails: the indexer gets 0 ms and not 1500. With an exec straight after the fork, it's rare and random: 1 audit in 80, with a supervisor's period of 0 or 5 ms.
- **Should a wrapper script cost the same?** With `"grace_ms": 0` for the decoder, an indexer that's launched by a shell script's `exec` failed in 6 runs of 6. The shell matches no role, so it has the shortest period.
- **Should replacing a file fail a sound service?** A supervisor whose file is replaced at 1000 ms becomes unknown, and fails the other roles' rules from then on. This is the other side of bug 1.
- **Should a child be able to name itself into a trusted role?** With roles that match by name, a confined "dec" forks a child that calls itself "sup" and opens /etc/passwd, and the audit passes. `may_start` and `program` guard against this, but neither is required.
