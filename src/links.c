// The C side of links.stet.
#include "stet.h"
#include <errno.h>
#include <inttypes.h>
#include <linux/kcmp.h>
#include <linux/limits.h>
#include <stdio.h>
#include <sys/syscall.h>
#include <unistd.h>

#define THREAD_FOLDER "/proc/%" PRId64 "/task/%" PRId64

static StetOutcome read_link(const char *path, StetOutcome ok(Bytes result)) {
  char target[PATH_MAX];
  ssize_t size = readlink(path, target, sizeof target);
  if (size < 0 && errno == ENOENT) return fail_with_LinkError(LinkError_missing);

  // A target that fills the buffer may have been cut short.
  if (size < 0 || size == sizeof target) return fail_with_LinkError(LinkError_unreadable);
  return ok(stet_bytes(target, size));
}

static StetOutcome links_program(int64_t pid, int64_t thread, StetOutcome ok(Bytes result)) {
  char path[128];
  snprintf(path, sizeof path, THREAD_FOLDER "/exe", pid, thread);
  return read_link(path, ok);
}

static StetOutcome links_descriptor(int64_t pid, int64_t thread, int64_t number,
                                    StetOutcome ok(Bytes result)) {
  char path[128];
  snprintf(path, sizeof path, THREAD_FOLDER "/fd/%" PRId64, pid, thread, number);
  return read_link(path, ok);
}

static bool links_share_descriptors(int64_t thread, int64_t other) {
  return syscall(SYS_kcmp, thread, other, KCMP_FILES, 0L, 0L) == 0;
}
