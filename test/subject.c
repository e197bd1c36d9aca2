// A service for the scripts to audit. Its arguments are steps, which it takes in order.
// `thread [ ... ]` and `fork [ ... ]` take the steps in brackets in a new thread or process.
#define _GNU_SOURCE
#include <err.h>
#include <errno.h>
#include <fcntl.h>
#include <linux/capability.h>
#include <linux/filter.h>
#include <linux/seccomp.h>
#include <pthread.h>
#include <sched.h>
#include <signal.h>
#include <stddef.h>
#include <stdint.h>
#include <stdio.h>
#include <stdlib.h>
#include <string.h>
#include <sys/mman.h>
#include <sys/personality.h>
#include <sys/prctl.h>
#include <sys/socket.h>
#include <sys/stat.h>
#include <sys/syscall.h>
#include <sys/wait.h>
#include <time.h>
#include <unistd.h>

#define CHECK(call) ((long)(call) == -1 ? err(90, #call) : (void)0)

// These restrict only the calling thread, and what it starts later.
static void forbid_new_privs(void) { CHECK(prctl(PR_SET_NO_NEW_PRIVS, 1, 0, 0, 0)); }

// Needs no_new_privs or CAP_SYS_ADMIN.
static void add_bare_filter(void) {
  struct sock_filter allow = BPF_STMT(BPF_RET | BPF_K, SECCOMP_RET_ALLOW);
  struct sock_fprog filter = {1, &allow};
  CHECK(syscall(SYS_seccomp, SECCOMP_SET_MODE_FILTER, 0, &filter));
}

static void add_filter(void) {
  forbid_new_privs();
  add_bare_filter();
}

// As a container's filter does.
static void refuse_kcmp(void) {
  struct sock_filter rules[] = {
    BPF_STMT(BPF_LD | BPF_W | BPF_ABS, offsetof(struct seccomp_data, nr)),
    BPF_JUMP(BPF_JMP | BPF_JEQ | BPF_K, SYS_kcmp, 0, 1),
    BPF_STMT(BPF_RET | BPF_K, SECCOMP_RET_ERRNO | EPERM),
    BPF_STMT(BPF_RET | BPF_K, SECCOMP_RET_ALLOW),
  };
  struct sock_fprog filter = {sizeof rules / sizeof *rules, rules};
  forbid_new_privs();
  CHECK(syscall(SYS_seccomp, SECCOMP_SET_MODE_FILTER, 0, &filter));
}

// Leaves just these capabilities effective, permitted, inheritable and ambient.
static void hold(uint64_t mask) {
  struct __user_cap_header_struct header = {_LINUX_CAPABILITY_VERSION_3, 0};
  uint32_t low = mask, high = mask >> 32;
  struct __user_cap_data_struct sets[2] = {{low, low, low}, {high, high, high}};
  CHECK(syscall(SYS_capset, &header, sets));
  for (int number = 0; number < 64; number++) {
    if (mask >> number & 1) CHECK(prctl(PR_CAP_AMBIENT, PR_CAP_AMBIENT_RAISE, number, 0, 0));
  }
}

// Leaves just these capabilities in the bounding set.
static void bound(uint64_t mask) {
  for (int number = 0; prctl(PR_CAPBSET_READ, number) >= 0; number++) {
    if (!(mask >> number & 1)) CHECK(prctl(PR_CAPBSET_DROP, number));
  }
}

static void harden(void) {
  hold(0);
  add_filter();
}

// Overwrites the start of the command line, with as much as fits.
static void retitle(const char *title) {
  strncpy(program_invocation_name, title, strlen(program_invocation_name));
}

// Never repeats a name, and never returns.
static void keep_renaming(void) {
  for (unsigned count = 0;; count++) {
    char name[16];
    snprintf(name, sizeof name, "subject%x", count);
    CHECK(prctl(PR_SET_NAME, name));
  }
}

// Keeps handing over to a new child. Only the last one returns.
static void relay(int seconds) {
  for (time_t end = time(NULL) + seconds; time(NULL) < end;) {
    pid_t child = fork();
    CHECK(child);
    if (child != 0) _exit(0);
  }
}

static void say_stopped(int signal) { _exit(write(1, "stopped\n", 8) != 8); }

// Waits for SIGTERM, takes this long to write the file, and exits. A second SIGTERM ruins the file.
static void save_at_term(const char *path, int ms) {
  sigset_t term;
  sigemptyset(&term);
  sigaddset(&term, SIGTERM);
  CHECK(sigprocmask(SIG_BLOCK, &term, NULL));
  while (sigwaitinfo(&term, NULL) != SIGTERM) {}
  CHECK(sigprocmask(SIG_UNBLOCK, &term, NULL));

  int file = creat(path, 0600);
  CHECK(write(file, "begin\n", 6));
  usleep(ms * 1000);
  _exit(write(file, "end\n", 4) != 4);
}

static char **closing_bracket(char **step) {
  for (int depth = 0;; step++) {
    depth += (**step == '[') - (**step == ']');
    if (depth == 0) return step;
  }
}

static void *run(void *steps) {
  for (char **step = steps; *step && **step != ']'; step++) {
    if (!strcmp(*step, "harden")) harden();
    else if (!strcmp(*step, "filter")) add_filter();
    else if (!strcmp(*step, "no-new-privs")) forbid_new_privs();
    else if (!strcmp(*step, "bare-filter")) add_bare_filter();
    else if (!strcmp(*step, "hold")) hold(atoll(*++step));
    else if (!strcmp(*step, "bound")) bound(atoll(*++step));
    else if (!strcmp(*step, "sleep")) usleep(atoi(*++step) * 1000);
    else if (!strcmp(*step, "name")) CHECK(prctl(PR_SET_NAME, *++step));
    else if (!strcmp(*step, "retitle")) retitle(*++step);
    else if (!strcmp(*step, "keep-renaming")) keep_renaming();
    else if (!strcmp(*step, "relay")) relay(atoi(*++step));
    else if (!strcmp(*step, "open")) CHECK(open(*++step, O_RDONLY | O_CLOEXEC));
    else if (!strcmp(*step, "remove")) CHECK(unlink(*++step));
    else if (!strcmp(*step, "fixed-addresses")) CHECK(personality(ADDR_NO_RANDOMIZE));
    else if (!strcmp(*step, "descend")) CHECK(mkdir(*++step, 0700)), CHECK(chdir(*step));
    else if (!strcmp(*step, "socket")) CHECK(socket(AF_UNIX, SOCK_STREAM, 0));
    else if (!strcmp(*step, "pipe")) CHECK(pipe2((int[2]){0}, O_CLOEXEC));
    else if (!strcmp(*step, "own-files")) CHECK(unshare(CLONE_FILES));
    else if (!strcmp(*step, "try-kcmp")) CHECK(syscall(SYS_kcmp, getpid(), getpid(), 0, 1, 1));
    else if (!strcmp(*step, "refuse-kcmp")) refuse_kcmp();
    else if (!strcmp(*step, "undumpable")) CHECK(prctl(PR_SET_DUMPABLE, 0));
    else if (!strcmp(*step, "ignore-term")) signal(SIGTERM, SIG_IGN);
    else if (!strcmp(*step, "report-term")) signal(SIGTERM, say_stopped);
    else if (!strcmp(*step, "save-at-term")) save_at_term(step[1], atoi(step[2]));
    else if (!strcmp(*step, "signal-parent")) CHECK(kill(getppid(), SIGUSR1));
    else if (!strcmp(*step, "stop")) raise(SIGSTOP);
    else if (!strcmp(*step, "setsid")) CHECK(setsid());
    else if (!strcmp(*step, "wait")) CHECK(wait(NULL));
    else if (!strcmp(*step, "say-ready")) CHECK(write(1, "ready\n", 6));
    else if (!strcmp(*step, "exit")) _exit(atoi(*++step));
    else if (!strcmp(*step, "exit-thread")) syscall(SYS_exit, 0);
    else if (!strcmp(*step, "exec")) CHECK(execv(step[1], step + 1));
    else if (!strcmp(*step, "map-rwx")) {
      CHECK(mmap(NULL, 4096, PROT_WRITE | PROT_EXEC, MAP_PRIVATE | MAP_ANONYMOUS, -1, 0));
    } else if (!strcmp(*step, "move")) {
      CHECK(rename(step[1], step[2]));
      step += 2;
    } else if (!strcmp(*step, "thread")) {
      pthread_t thread;
      if (pthread_create(&thread, NULL, run, step + 2)) errx(90, "can't start a thread");
      pthread_detach(thread);
      step = closing_bracket(step + 1);
    } else if (!strcmp(*step, "fork")) {
      pid_t child = fork();
      CHECK(child);
      if (child == 0) {
        run(step + 2);
        _exit(0);
      }
      step = closing_bracket(step + 1);
    } else errx(90, "unknown step %s", *step);
  }
  return NULL;
}

int main(int argc, char **argv) { run(argv + 1); }
