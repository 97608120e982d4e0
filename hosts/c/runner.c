// A small runner. It launches a student's program and pushes its output into the checker,
// printing each hint as it arrives. It exits with 0 if the output passes, 1 if it doesn't, and 2 if
// it couldn't be checked.
#define _POSIX_C_SOURCE 200809L
#include <errno.h>
#include <signal.h>
#include <spawn.h>
#include <stdio.h>
#include <stdlib.h>
#include <string.h>
#include <sys/wait.h>
#include <unistd.h>
#include "checker.h"

extern char **environ;

enum { PASSED, FAILED, TROUBLE };

static void die(const char *what, int error) {
  fprintf(stderr, "runner: %s: %s\n", what, strerror(error));
  exit(TROUBLE);
}

static uint8_t *read_file(const char *path, size_t *size) {
  FILE *file = fopen(path, "rb");
  if (!file) die(path, errno);

  uint8_t *bytes = NULL;
  *size = 0;
  for (size_t capacity = 4096; !feof(file); capacity *= 2) {
    bytes = realloc(bytes, capacity);
    if (!bytes) die(path, ENOMEM);
    *size += fread(bytes + *size, 1, capacity - *size, file);
    if (ferror(file)) die(path, errno);
  }
  fclose(file);
  return bytes;
}

// Starts the program, and returns a pipe from its standard output.
static int launch(char **command, pid_t *student) {
  int ends[2];
  if (pipe(ends) != 0) die("pipe", errno);

  posix_spawn_file_actions_t actions;
  int error = posix_spawn_file_actions_init(&actions);
  if (!error) error = posix_spawn_file_actions_adddup2(&actions, ends[1], STDOUT_FILENO);
  if (!error) error = posix_spawn_file_actions_addclose(&actions, ends[0]);
  if (!error) error = posix_spawn_file_actions_addclose(&actions, ends[1]);
  if (!error) error = posix_spawnp(student, command[0], &actions, NULL, command, environ);
  if (error) die(command[0], error);

  posix_spawn_file_actions_destroy(&actions);
  close(ends[1]);
  return ends[0];
}

// Prints the hints that come after the first `*shown`, and counts them.
static void show_new_hints(const checker_Hint *hints, size_t count, size_t *shown) {
  for (; *shown < count; ++*shown) {
    checker_Text message = checker_Hint_message(&hints[*shown]);
    printf("%.*s\n", (int)message.size, message.data);
    checker_drop_Text(&message);
  }
  fflush(stdout);
}

int main(int argc, char **argv) {
  checker_Allowances allowances = {
    .arabic_indic_digits = argc > 1 && strcmp(argv[1], "--arabic-digits") == 0,
  };
  int first = allowances.arabic_indic_digits ? 2 : 1;
  if (argc < first + 2) {
    fputs("usage: runner [--arabic-digits] EXPECTED_FILE PROGRAM [ARGUMENT...]\n", stderr);
    return TROUBLE;
  }

  size_t expected_size;
  uint8_t *expected = read_file(argv[first], &expected_size);
  checker_Checker checker;
  checker_Checker_new((checker_Bytes){expected, expected_size}, &allowances,
                      checker_usual_spare_bytes, &checker);
  free(expected);

  pid_t student;
  int output = launch(argv + first + 1, &student);
  size_t shown = 0;
  for (;;) {
    uint8_t chunk[4096];
    ssize_t size = read(output, chunk, sizeof chunk);
    if (size == 0) break;
    if (size < 0) die("reading the program's output", errno);

    checker_Signal signal = checker_Checker_push(&checker, (checker_Bytes){chunk, (size_t)size});
    if (signal != checker_Signal_keep_going) {
      kill(student, SIGKILL);
      break;
    }
    checker_HintSlice hints = checker_Checker_hints(&checker);
    show_new_hints(hints.data, hints.size, &shown);
  }
  close(output);
  waitpid(student, NULL, 0);

  checker_Report report = checker_Checker_finish((checker_CheckerTaken){&checker});
  show_new_hints(report.hints.data, report.hints.size, &shown);
  if (report.signal == checker_Signal_repeating) puts("Stopped: the output keeps repeating.");
  if (report.signal == checker_Signal_too_long) puts("Stopped: the output is far too long.");
  puts(report.passed ? "Passed." : "Not passed.");

  int status = report.passed ? PASSED : FAILED;
  checker_drop_Report(&report);
  return status;
}
