// Says why a run of the caller failed, and ends it.
#ifndef FAILURE_H
#define FAILURE_H

#include <errno.h>
#include <stdbool.h>
#include <stdio.h>
#include <stdlib.h>
#include <string.h>

// It's printed as "SUBJECT: REASON", or with two subjects as "SUBJECT and OTHER_SUBJECT REASON".
typedef struct {
  const char *subject, *other_subject, *reason;
} Failure;

// Describes the system call that has just failed.
static Failure system_failure(const char *subject) { return (Failure){.subject = subject, .reason = strerror(errno)}; }

static void print_failure(Failure failure) {
  if (failure.other_subject) {
    fprintf(stderr, "make_stimulus: %s and %s %s\n", failure.subject, failure.other_subject, failure.reason);
  } else {
    fprintf(stderr, "make_stimulus: %s: %s\n", failure.subject, failure.reason);
  }
}

// Every failure but bad usage ends here.
static _Noreturn void stop(Failure failure) {
  print_failure(failure);
  exit(1);
}

static void *allocate_or_stop(size_t count, size_t item_size) {
  void *items = calloc(count + 1, item_size);
  if (!items) stop(system_failure("memory"));
  return items;
}

// Returns false if closing the file fails, or any use of it did.
static bool close_file(FILE *file) {
  bool has_failed = ferror(file);
  return !fclose(file) && !has_failed;
}

#endif
