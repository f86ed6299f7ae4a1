// small_disk FOLDER SIZE_FILE PROGRAM ARGS...
//
// Runs a program as if FOLDER were alone on a disk with as many bytes as SIZE_FILE says, counted in
// blocks of 4 KB. It passes SIGTERM on, and turns SIGUSR1 into SIGKILL. It's for Linux on x86-64.
#define _GNU_SOURCE
#include <dirent.h>
#include <errno.h>
#include <signal.h>
#include <stddef.h>
#include <stdio.h>
#include <string.h>
#include <sys/ptrace.h>
#include <sys/stat.h>
#include <sys/statfs.h>
#include <sys/syscall.h>
#include <sys/user.h>
#include <sys/wait.h>
#include <unistd.h>

enum { BLOCK = 4096 };

static const char *folder, *size_file;
static pid_t program;

static long blocks(long bytes) { return (bytes + BLOCK - 1) / BLOCK; }

static long free_blocks(void) {
  long size = 0;
  FILE *file = fopen(size_file, "r");
  if (!file || fscanf(file, "%ld", &size) != 1) _exit(99);
  fclose(file);

  long left = size / BLOCK;
  DIR *names = opendir(folder);
  struct stat info;
  for (struct dirent *entry; (entry = readdir(names));) {
    if (!fstatat(dirfd(names), entry->d_name, &info, 0) && S_ISREG(info.st_mode)) {
      left -= blocks(info.st_size);
    }
  }

  closedir(names);
  return left > 0 ? left : 0;
}

// Returns the size of a thread's open file, or -1 if that's not in the folder.
static long size_of(pid_t thread, int descriptor) {
  char link[64], path[4096] = "";
  struct stat info;
  sprintf(link, "/proc/%d/fd/%d", thread, descriptor);
  if (readlink(link, path, sizeof path - 1) < 0 || stat(link, &info)) return -1;
  return strncmp(path, folder, strlen(folder)) ? -1 : info.st_size;
}

// This is called as each system call begins, and again as it ends.
static void limit(pid_t thread) {
  struct user_regs_struct call;
  ptrace(PTRACE_GETREGS, thread, 0, &call);
  long number = call.orig_rax, has_ended = (long)call.rax != -ENOSYS, end;
  if (number == SYS_fstatfs && has_ended && size_of(thread, call.rdi) >= 0) {
    ptrace(PTRACE_POKEDATA, thread, call.rsi + offsetof(struct statfs, f_bavail), free_blocks());
  }

  if (has_ended) return;
  switch (number) {
    case SYS_pwrite64:
    case SYS_fallocate: end = call.r10 + call.rdx; break;
    case SYS_ftruncate: end = call.rsi; break;
    default: return;
  }

  long size = size_of(thread, call.rdi);
  if (size < 0) return;
  long most = (blocks(size) + free_blocks()) * BLOCK;
  if (end <= most) return;
  if (number == SYS_pwrite64 && (long)call.r10 < most) {
    call.rdx = most - call.r10;  // It writes what fits.
  } else {
    call.orig_rax = -1;
    call.rax = -ENOSPC;
  }

  ptrace(PTRACE_SETREGS, thread, 0, &call);
}

static void pass_on(int number) { kill(program, number == SIGUSR1 ? SIGKILL : number); }

int main(int, char **args) {
  folder = args[1];
  size_file = args[2];
  if (!(program = fork())) {
    ptrace(PTRACE_TRACEME, 0, 0, 0);
    execv(args[3], args + 3);
    _exit(99);
  }

  signal(SIGTERM, pass_on);
  signal(SIGUSR1, pass_on);
  int status;
  waitpid(program, &status, 0);
  long options = PTRACE_O_TRACESYSGOOD | PTRACE_O_TRACECLONE | PTRACE_O_EXITKILL;
  ptrace(PTRACE_SETOPTIONS, program, 0, options);
  ptrace(PTRACE_SYSCALL, program, 0, 0);
  for (pid_t thread; (thread = waitpid(-1, &status, __WALL)) > 0;) {
    if (!WIFSTOPPED(status)) continue;
    long stop = WSTOPSIG(status);
    if (stop == (SIGTRAP | 0x80)) limit(thread);
    ptrace(PTRACE_SYSCALL, thread, 0, (stop & 0x7f) == SIGTRAP || stop == SIGSTOP ? 0 : stop);
  }
}
