# Reviews

## 2027-01-08, after a role got its own grace period

Tried on the built program, as root:
- The ticket's four audits, odd and huge values of `grace_ms`, `--interval` and `--duration`, repeated keys, and a policy that's cut short, behind a link or in a pipe.
- Names and paths that resemble /proc's own text, a main thread that exits, a thread with its own files, an exec from a thread, a daemon, and thousands of short processes and threads.
- Programs that are run through a link or a script, or replaced during the audit.
- The six signals when plain, ignored or blocked, a service that ignores SIGTERM, closed and full outputs, an audit of 100 s, and the auditor auditing itself.
- 60,000 mappings, 5,000 threads and 5,000 open files.

Not tried: another user, hidepid or namespaces.

Below, each program is a copy of test/subject.c, built with `cc -pthread -static`. `DIR` is the current folder, and `CONFINED` is `{"allow_root_user": true, "allow_root_group": true, "bounding_set": ["*"]}`.

### Bug 1: a decoder that breaks its rules passes if its file is replaced

    {"grace_ms": 200, "roles": {
      "helpers": {"program": "DIR/bin/*", "grace_ms": 1500, "running": CONFINED},
      "decoder": {"program": "DIR/bin/decoder", "running": CONFINED}}}

    cp bin/decoder bin/new
    (sleep 0.1; mv bin/new bin/decoder) &
    hardened --json -p policy.json bin/decoder sleep 1000 harden sleep 700

**Right answer:** exit code 1, with violations from about 200 to 1000 ms, as it gives without the `mv`. The process neither execs nor renames itself, so README.md's table gives it 200 ms, and rule 13 forbids a pass. An upgrade or a rebuild replaces a file in just this way.

**It did:** exit code 0, with no doubt, `"roles": ["helpers"]` and `"grace_ms": 1500`, in 3 runs of 3. NOTES.md says that paths are compared with " (deleted)" after them, but not that this can excuse a process.

It isn't only a matter of startup. Add `"open_files": ["*"]` to the helpers' rules, run `bin/decoder harden sleep 600 fork [ open /etc/passwd sleep 1700 ] wait`, and replace the file at 400 ms. The child should fail for having /etc/passwd open, and does without the `mv`. With it, the child isn't held to the decoder's rules, and the exit code is 0.

### Bug 2: a process that's run through a link gains time by renaming itself

    {"grace_ms": 200, "roles": {
      "indexer": {"name": "indexer", "grace_ms": 1500, "running": CONFINED},
      "decoder": {"name": "dec", "running": CONFINED}}}

    ln -s indexer dec
    hardened --json -p policy.json ./dec name indexer sleep 1000 harden sleep 600

**Right answer:** `"grace_ms": 200` and exit code 1, by rule 2 and README.md's "never a longer one". That's what it gives without `name indexer`, or with `sleep 60` before it.

**It did:** `"grace_ms": 1500` and exit code 0, in 5 runs of 5. README.md's advice to match the slow role by `program` alone doesn't help: with `"program": "DIR/indexer"` in place of that role's name, `./dec name worker sleep 1000 harden sleep 600` passes too, and fails without the rename.

### Bug 3, minor: a sweep of many threads with many files is far slower than README.md says

The input is one process that opens 5,000 different files, starts 1,000 idle threads that share them, and sleeps for 5 s. Its role allows all that it does, with `"open_files": ["DIR/data/*"]`, and the gap and coverage are the defaults.

**Right answer:** a pass. README.md's figures come to 55 ms a sweep. The threads alone took about 40 ms here and the files alone 26 ms, and each passed in 13 MB.

**It did:** exit code 3, with about 400 ms a sweep, 23% coverage and 560 MB, in 3 runs of 3. With 500 threads and 2,000 files, it took about 100 ms, for README.md's 26, and was inconclusive too.

### For the owner to decide

Each of these follows README.md or NOTES.md, but could hurt a user. The first three use the ticket's policy.
- **Should a child that hasn't yet exec'd be able to use up its grace period?** With `"grace_ms": 0` for the supervisor, `./supervisor fork [ sleep 30 exec ./indexer sleep 1000 harden sleep 600 ] wait` fails: the indexer gets 0 ms and not 1500. With an exec straight after the fork, it's rare and random: 1 audit in 80, with a supervisor's period of 0 or 5 ms.
- **Should a wrapper script cost the same?** With `"grace_ms": 0` for the decoder, an indexer that's launched by a shell script's `exec` failed in 6 runs of 6. The shell matches no role, so it has the shortest period.
- **Should replacing a file fail a sound service?** A supervisor whose file is replaced at 1000 ms becomes unknown, and fails the other roles' rules from then on. This is the other side of bug 1.
- **Should a child be able to name itself into a trusted role?** With roles that match by name, a confined "dec" forks a child that calls itself "sup" and opens /etc/passwd, and the audit passes. `may_start` and `program` guard against this, but neither is required.

## 2027-01-08, a second review of the same code

This looked where the first didn't, and doesn't repeat its bugs. Tried on the built program, as root:
- What the service is handed: odd arguments, its environment, limits, signals and descriptors, and a standard error that's a file, a slow pipe, a socket or a terminal. An auditor that starts with SIGCHLD ignored.
- The shutdown of a service that saves its state, behind a script or a supervisor, and of a chain of 100 sessions.
- Workers that run one after another under `max_running`, a process that keeps exec'ing itself, and one that crashes or is killed by its filter.
- Nulls, wrong types and extreme numbers in the policy's other fields, 3,000 exact `open_files`, and 98,000 processes in 60 s (110 MB, full coverage).
- The gaps that README.md and NOTES.md name, as listed for the owner below.

Not tried: another user, hidepid or namespaces.

Below, `sup` and `dec` are copies of test/subject.c, and `DIR` and `CONFINED` are as above. `ANY` is the supervisor's `running` rules in README.md.

### Bug 4: the end of an audit kills a worker before it can save its state

    {"grace_ms": 200, "roles": {"any": {"name": "*", "running": ANY}}}

    cat >worker <<'END'
    #!/bin/sh
    trap 'echo begin >state; sleep 0.05; echo end >>state; exit' TERM
    sleep 30 & wait
    END
    chmod +x worker; echo old >state
    hardened -p policy.json --duration 500ms sh -c './worker; true'

**Right answer:** `state` holds "begin" and "end", as it does when `./worker` is launched directly. NOTES.md says that what's left of the service gets SIGTERM, and SIGKILL within a few seconds. This worker needs only 50 ms of them.

**It did:** `state` was empty, with the old contents lost too, in 5 runs of 5. The exit code was 0, with no warning. The same happens under a supervisor that exits at SIGTERM, `./sup fork [ exec ./worker ] wait`, though not with `setsid` before the `exec`. A worker in C lost its file in the same way, at the time limit and when the auditor got SIGTERM.

### Bug 5: workers that never overlap fail `max_running`

    {"grace_ms": 200, "roles": {
      "sup": {"program": "DIR/sup", "running": ANY},
      "dec": {"program": "DIR/dec", "grace_ms": 0, "max_running": 1, "running": ANY}}}

    set -f
    hardened -p policy.json ./sup $(printf 'fork [ sleep 4000 ] %.0s' {1..50}) \
      $(printf 'fork [ exec ./dec sleep 50 ] wait %.0s' {1..60})

**Right answer:** a pass, as it gives without the 50 idle children. The supervisor reaps each decoder before it forks the next, so two never exist at once. README.md counts by the sweep, but it says that this violation means "Too many ran", and idle processes of another role shouldn't change the verdict.

**It did:** exit code 1 in 5 runs of 5, with 7 to 11 decoders "over the limit of 1 for role dec". A like service failed in 4 runs of 5 with 20 idle processes, and in 2 of 5 with only 5. With 100 of them, a `grace_ms` of 20 passed.

### Bug 6, minor: a process that its own filter kills has a "missing or malformed" field

The input is a program that touches 100 MB, installs a filter that answers getppid with SECCOMP_RET_KILL_PROCESS, sleeps for 600 ms and calls getppid. Its role has `CONFINED` with `"capabilities": ["*"]`, `grace_ms` is 400, and the audit runs under `ulimit -c unlimited`.

**Right answer:** a pass, as it gives under `ulimit -c 0`, or if the program dumps core by `abort`. It was confined throughout, and NOTES.md says that how a service exits doesn't affect the verdict. The field is there: the kernel shows `Seccomp: 3` during the dump.

**It did:** exit code 3, with "the status field Seccomp is missing or malformed", in 3 runs of 3.

### For the owner to decide

An owner could have wanted each of these, but each gave exit code 0 where a user might not expect it.
- **Should the service be able to end its own audit?** A confined service sends its parent SIGUSR1 at 100 ms, as some daemons do to say that they're ready, and opens /etc/passwd at 500 ms. With `--duration 30s`, the audit passes after 101 ms, and says only that it "was interrupted".
- **Should the service get the descriptors that its launcher passes?** It gets none above 2, and no page says so. `hardened -p policy.json ./dec harden sleep 500 3</etc/passwd` passes under `CONFINED`, though without the auditor, the decoder keeps that file open. A service that's given `<(…)` can't open it.
- **Should mappings of a closed file count?** With no `open_files` and no writable code allowed, a process passes that maps one memfd twice, writable and executable, and closes it. So does one that keeps a shared, writable mapping of a forbidden file. NOTES.md names only the first.
- **Should a subreaper be trusted as a parent?** A decoder with `"may_start": []` forks twice, and the middle process exits at once. That's inconclusive, but if the supervisor is a subreaper that may start decoders, it passes. README.md names this gap.
- **Should processes that are listed but never sampled raise a doubt?** Under `CONFINED`, `./dec fork [ relay 3 ] harden sleep 3000` has an unrestricted child for 2 s or more. It passed in 1 run of 5, with 100% coverage, and was inconclusive in the rest. NOTES.md names this gap.
