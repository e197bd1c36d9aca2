// The C side of links.stet.
#include "stet.h"
#include <errno.h>
#include <fcntl.h>
#include <inttypes.h>
#include <linux/kcmp.h>
#include <linux/limits.h>
#include <stdio.h>
#include <sys/stat.h>
#include <sys/syscall.h>
#include <sys/sysmacros.h>
#include <unistd.h>

#define THREAD_FOLDER "/proc/%" PRId64 "/task/%" PRId64

static StetOutcome read_link(const char *path, StetOutcome ok(Bytes result)) {
  char target[PATH_MAX];
  ssize_t size = readlink(path, target, sizeof target);
  if (size < 0 && errno == ENOENT) return fail_with_LinkError(LinkError_missing);

  // A target that fills the buffer may have been cut short.
  if (size < 0 || size == sizeof target) return fail_with_LinkError(LinkError_unreadable);
  return ok(stet_bytes(target, size));
}

static StetOutcome links_program(int64_t pid, int64_t thread, StetOutcome ok(Bytes result)) {
  char path[128];
  snprintf(path, sizeof path, THREAD_FOLDER "/exe", pid, thread);
  return read_link(path, ok);
}

// Doesn't ask a remote file system, which could stall, or say that a removed file is stale.
static StetOutcome links_program_file(int64_t pid, int64_t thread, StetOutcome ok(FileId result)) {
  char path[128];
  snprintf(path, sizeof path, THREAD_FOLDER "/exe", pid, thread);
  struct statx file;
  if (statx(AT_FDCWD, path, AT_STATX_DONT_SYNC, STATX_INO, &file) != 0) {
    return fail_with_LinkError(errno == ENOENT ? LinkError_missing : LinkError_unreadable);
  }
  uint64_t device = makedev(file.stx_dev_major, file.stx_dev_minor);
  return ok((FileId){.device = device, .inode = file.stx_ino});
}

static StetOutcome links_descriptor(int64_t pid, int64_t thread, int64_t number,
                                    StetOutcome ok(Bytes result)) {
  char path[128];
  snprintf(path, sizeof path, THREAD_FOLDER "/fd/%" PRId64, pid, thread, number);
  return read_link(path, ok);
}

static bool links_share_descriptors(int64_t thread, int64_t other) {
  return syscall(SYS_kcmp, thread, other, KCMP_FILES, 0L, 0L) == 0;
}
