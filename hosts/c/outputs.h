// Writes the stimulus and its table as a pair, so that a failure never leaves one beside another run's.
//
// Nothing here exits. A step that fails returns false and says why in *failure, so every failure comes
// back through write_pair, which discards what was done.
#ifndef OUTPUTS_H
#define OUTPUTS_H

#include "failure.h"
#include "paths.h"
#include "table.h"
#include "wav.h"

#include <fcntl.h>
#include <sys/stat.h>
#include <unistd.h>

typedef struct {
  const char *path;
  FILE *file;               // This is NULL unless it's open.
  bool is_new, is_emptied;  // What this run has done to an ordinary file.
} Output;

typedef struct {
  Output stimulus, table;
} Pair;

static bool fail_on(const Output *output, Failure *failure) {
  *failure = system_failure(output->path);
  return false;
}

// Opens an output, or makes it if it's missing. An old file's contents stay as they are.
static bool open_output(Output *output, Failure *failure) {
  bool is_missing = access(output->path, F_OK) && errno == ENOENT;
  int descriptor = open(output->path, O_WRONLY | O_CREAT, 0666);
  if (descriptor < 0) return fail_on(output, failure);

  output->is_new = is_missing;
  output->file = fdopen(descriptor, "wb");
  if (!output->file) return fail_on(output, failure);
  return true;
}

// Opens an output, unless it's a pipe, which is only checked until its turn. Opening a pipe waits for a
// reader, who may be waiting for the output before it to end.
static bool reserve_output(Output *output, Failure *failure) {
  struct stat found;
  bool is_pipe = !stat(output->path, &found) && S_ISFIFO(found.st_mode);
  if (!is_pipe) return open_output(output, failure);
  if (access(output->path, W_OK)) return fail_on(output, failure);
  return true;
}

static bool is_waiting_pipe(const Output *reserved) { return !reserved->file; }

// Only an ordinary file has anything to empty.
static bool empty_output(Output *output, Failure *failure) {
  if (is_waiting_pipe(output)) return true;

  struct stat found;
  if (fstat(fileno(output->file), &found)) return fail_on(output, failure);
  if (!S_ISREG(found.st_mode)) return true;
  if (ftruncate(fileno(output->file), 0)) return fail_on(output, failure);
  output->is_emptied = true;
  return true;
}

static bool close_output(Output *output, Failure *failure) {
  FILE *file = output->file;
  output->file = NULL;
  if (!close_file(file)) return fail_on(output, failure);
  return true;
}

// Changes no old file, and writes nothing.
static bool reserve_pair(Pair *pair, Paths paths, Failure *failure) {
  // If an output is a new file, it's only once it's made that the other's path can be seen to lead to it.
  return reserve_output(&pair->stimulus, failure) && reserve_output(&pair->table, failure) &&
         check_files_differ(paths, failure);
}

static bool fill_pair(Pair *pair, Sound stimulus, Table table, Failure *failure) {
  if (is_waiting_pipe(&pair->stimulus) && !open_output(&pair->stimulus, failure)) return false;

  // Both are emptied before either is written, so even a run that's killed mixes no old with new.
  if (!empty_output(&pair->stimulus, failure) || !empty_output(&pair->table, failure)) return false;

  write_wav(pair->stimulus.file, stimulus);
  if (!close_output(&pair->stimulus, failure)) return false;

  if (is_waiting_pipe(&pair->table) && !open_output(&pair->table, failure)) return false;
  write_table(pair->table.file, table);
  return close_output(&pair->table, failure);
}

// If the path is a symbolic link, this keeps it and removes what it leads to.
static bool remove_file(const char *path) {
  struct stat found;
  if (lstat(path, &found)) return false;
  if (!S_ISLNK(found.st_mode)) return !unlink(path);

  char *target = realpath(path, NULL);
  bool is_removed = target && !unlink(target);
  free(target);
  return is_removed;
}

// Removes a closed output if this run made it, and otherwise empties it if its old contents are lost.
static void discard_output(const Output *output) {
  bool is_left = output->is_emptied && truncate(output->path, 0);
  if (output->is_new) is_left = !remove_file(output->path);
  if (is_left) {
    print_failure((Failure){.subject = output->path, .reason = "it's unfinished, and couldn't be discarded"});
  }
}

static void discard_pair(Pair *pair) {
  // Both are closed before anything is printed, since an output takes standard error's number if that
  // was closed.
  if (pair->stimulus.file) fclose(pair->stimulus.file);
  if (pair->table.file) fclose(pair->table.file);
  discard_output(&pair->stimulus);
  discard_output(&pair->table);
}

// Writes both outputs whole. If it fails it leaves no new file, and the old ones are either all as they
// were or all empty.
static bool write_pair(Paths paths, Sound stimulus, Table table, Failure *failure) {
  Pair pair = {.stimulus = {.path = paths.stimulus}, .table = {.path = paths.table}};
  if (reserve_pair(&pair, paths, failure) && fill_pair(&pair, stimulus, table, failure)) return true;

  discard_pair(&pair);
  return false;
}

#endif
