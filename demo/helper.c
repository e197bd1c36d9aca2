// A helper with the bug that the auditor is for. Its logger thread starts before the seccomp filter
// is installed, and so never gets it. With --sync, the filter goes to every thread.
#define _GNU_SOURCE
#include <err.h>
#include <linux/filter.h>
#include <linux/seccomp.h>
#include <pthread.h>
#include <string.h>
#include <sys/prctl.h>
#include <sys/syscall.h>
#include <unistd.h>

static void *logger(void *unused) {
  prctl(PR_SET_NAME, "logger");
  pause();
  return unused;
}

int main(int argc, char **argv) {
  pthread_t thread;
  if (pthread_create(&thread, NULL, logger, NULL)) errx(1, "can't start the logger");

  int flags = argc > 1 && strcmp(argv[1], "--sync") == 0 ? SECCOMP_FILTER_FLAG_TSYNC : 0;
  struct sock_filter allow = BPF_STMT(BPF_RET | BPF_K, SECCOMP_RET_ALLOW);
  struct sock_fprog filter = {1, &allow};
  if (prctl(PR_SET_NO_NEW_PRIVS, 1, 0, 0, 0)) err(1, "no_new_privs");
  if (syscall(SYS_seccomp, SECCOMP_SET_MODE_FILTER, flags, &filter)) err(1, "seccomp");
  sleep(1);
}
