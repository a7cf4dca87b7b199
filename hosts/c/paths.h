// Checks that a run uses no file for two things.
#ifndef PATHS_H
#define PATHS_H

#include "failure.h"

#include <sys/stat.h>
#include <unistd.h>

typedef struct {
  const char *recording, *stimulus, *table;
} Paths;

// One thing that a run reads or writes.
typedef struct {
  const char *name;
  bool is_exclusive;  // It exists, and nothing else may use it.
  struct stat found;
} Use;

// A recording's pipe may be used again, since it's read to its end first.
static Use use_as_recording(const char *path) {
  Use use = {.name = path};
  use.is_exclusive = !stat(path, &use.found) && S_ISREG(use.found.st_mode);
  return use;
}

// What's written may share a character device, such as a terminal or /dev/null, but not a file or a pipe.
static Use use_as_output(const char *path) {
  Use use = {.name = path};
  use.is_exclusive = !stat(path, &use.found) && !S_ISCHR(use.found.st_mode);
  return use;
}

static Use use_as_report(void) {
  Use use = {.name = "standard output"};
  use.is_exclusive = !fstat(STDOUT_FILENO, &use.found) && !S_ISCHR(use.found.st_mode);
  return use;
}

static bool uses_clash(const Use *first, const Use *second) {
  return first->is_exclusive && second->is_exclusive && first->found.st_dev == second->found.st_dev &&
         first->found.st_ino == second->found.st_ino;
}

// Fails if two of the report, the recording and the outputs share what they may not, by any names.
static bool check_files_differ(Paths paths, Failure *failure) {
  Use uses[] = {use_as_report(), use_as_recording(paths.recording), use_as_output(paths.stimulus),
                use_as_output(paths.table)};
  for (const Use *later = uses; later < uses + sizeof uses / sizeof *uses; later++) {
    for (const Use *earlier = uses; earlier < later; earlier++) {
      if (!uses_clash(earlier, later)) continue;
      *failure = (Failure){.subject = earlier->name, .other_subject = later->name, .reason = "are the same file"};
      return false;
    }
  }
  return true;
}

#endif
