// A stand-in for a game, whose use of memory is known exactly. It plays whichever scene was last
// named on standard input, and prints each name once it has switched.
//
// It keeps two files in the current folder loaded, and two blocks of its own:
//   level.pak   16 MiB   forest reads all of it, and other scenes the first 2 MiB
//   movies.pak  32 MiB   never used
//   world       64 MiB   forest writes the first 48 MiB
//   frame      256 KiB   written all the time, and small enough to stay in the TLB
#define _GNU_SOURCE
#include <fcntl.h>
#include <poll.h>
#include <stdio.h>
#include <stdlib.h>
#include <string.h>
#include <sys/mman.h>
#include <unistd.h>

enum { KIB = 1 << 10, MIB = 1 << 20, PAGE = 4096 };

static void check(int ok, const char *what) {
  if (!ok) {
    perror(what);
    exit(1);
  }
}

static char *load_file(const char *name, size_t size) {
  static char block[MIB];
  int fd = open(name, O_RDWR | O_CREAT | O_TRUNC, 0644);
  check(fd >= 0, name);
  for (size_t at = 0; at < size; at += MIB) check(write(fd, block, MIB) == MIB, name);
  check(fsync(fd) == 0, name);
  char *bytes = mmap(NULL, size, PROT_READ, MAP_SHARED | MAP_POPULATE, fd, 0);
  check(bytes != MAP_FAILED, name);
  close(fd);
  return bytes;
}

// The address is fixed so that a test knows the region's name.
static char *allocate(size_t address, size_t size) {
  int flags = MAP_PRIVATE | MAP_ANONYMOUS | MAP_POPULATE | MAP_FIXED_NOREPLACE;
  char *bytes = mmap((void *)address, size, PROT_READ | PROT_WRITE, flags, -1, 0);
  check(bytes != MAP_FAILED, "mmap");
  return bytes;
}

static void read_pages(volatile char *bytes, size_t size) {
  for (size_t at = 0; at < size; at += PAGE) (void)bytes[at];
}

static void write_pages(volatile char *bytes, size_t size) {
  for (size_t at = 0; at < size; at += PAGE) bytes[at]++;
}

int main(void) {
  char *level = load_file("level.pak", 16 * MIB);
  load_file("movies.pak", 32 * MIB);
  char *world = allocate(0x100000000, 64 * MIB);
  char *frame = allocate(0x200000000, 256 * KIB);

  char scene[64] = "menu\n";
  setvbuf(stdin, NULL, _IONBF, 0);
  setvbuf(stdout, NULL, _IONBF, 0);
  fputs(scene, stdout);
  for (;;) {
    int is_forest = strcmp(scene, "forest\n") == 0;
    read_pages(level, (is_forest ? 16 : 2) * MIB);
    if (is_forest) write_pages(world, 48 * MIB);
    write_pages(frame, 256 * KIB);

    // It never sleeps, since that could flush the TLB.
    struct pollfd input = {.fd = 0, .events = POLLIN};
    if (poll(&input, 1, 0) <= 0) continue;
    if (!fgets(scene, sizeof scene, stdin)) return 0;
    fputs(scene, stdout);
  }
}
