// A small runner. It launches a student's program and pushes its output into the checker,
// printing each hint as it arrives, until the program ends or its time is up. It exits with 0 if the
// output passes, 1 if it doesn't, and 2 if it couldn't be checked.
#define _GNU_SOURCE  // For POSIX_SPAWN_SETSID
#include <errno.h>
#include <fcntl.h>
#include <poll.h>
#include <signal.h>
#include <spawn.h>
#include <stdio.h>
#include <stdlib.h>
#include <string.h>
#include <sys/wait.h>
#include <time.h>
#include <unistd.h>
#include "checker.h"

extern char **environ;

enum { PASSED, FAILED, TROUBLE };
enum { USUAL_SECONDS = 10, MOST_SECONDS = 3600 };

// The student's program. It leads a process group, so that what it starts can be stopped with it.
static pid_t student;

static void die_of_usage(void) {
  fputs("usage: runner [--arabic-digits] [--line-ends] [--spacing] [--case] [--arabic-writing] "
        "[--empty-lines] [--seconds N] EXPECTED_FILE PROGRAM [ARGUMENT...]\n", stderr);
  exit(TROUBLE);
}

static int parse_seconds(const char *text) {
  long seconds = strtol(text, NULL, 10);
  if (text[strspn(text, "0123456789")] != '\0' || seconds < 1 || seconds > MOST_SECONDS) die_of_usage();
  return (int)seconds;
}

typedef struct {
  checker_Allowances allowances;
  int seconds;
  const char *expected_path;
  char **command;
} Options;

// The options end at the expected file, so any after it belong to the program.
static Options parse_options(int argc, char **argv) {
  checker_Allowances allowances = {0};
  int seconds = USUAL_SECONDS, first = 1;
  for (; first + 1 < argc; first++) {
    if (strcmp(argv[first], "--arabic-digits") == 0) allowances.arabic_indic_digits = true;
    else if (strcmp(argv[first], "--line-ends") == 0) allowances.line_ends = true;
    else if (strcmp(argv[first], "--spacing") == 0) allowances.spacing = true;
    else if (strcmp(argv[first], "--case") == 0) allowances.letter_case = true;
    else if (strcmp(argv[first], "--arabic-writing") == 0) allowances.arabic_writing = true;
    else if (strcmp(argv[first], "--empty-lines") == 0) allowances.empty_lines = true;
    else if (strcmp(argv[first], "--seconds") == 0) seconds = parse_seconds(argv[++first]);
    else break;
  }
  if (argc < first + 2) die_of_usage();
  return (Options){allowances, seconds, .expected_path = argv[first], .command = argv + first + 1};
}

static void die(const char *what, int error) {
  fprintf(stderr, "runner: %s: %s\n", what, strerror(error));
  exit(TROUBLE);
}

static uint8_t *read_file(const char *path, size_t *size) {
  FILE *file = fopen(path, "rb");
  if (!file) die(path, errno);

  uint8_t *bytes = NULL;
  *size = 0;
  for (size_t capacity = 4096; !feof(file); capacity *= 2) {
    bytes = realloc(bytes, capacity);
    if (!bytes) die(path, ENOMEM);
    *size += fread(bytes + *size, 1, capacity - *size, file);
    if (ferror(file)) die(path, errno);
  }
  fclose(file);
  return bytes;
}

static void stop_student(void) { kill(-student, SIGKILL); }

static void stop_both(int number) {
  stop_student();
  signal(number, SIG_DFL);
  raise(number);
}

// Has this signal stop the program as well as the runner. If the runner was started with it ignored,
// as by nohup, it stays ignored. signal() only tells that by replacing the handler, so it's put back.
static void stop_both_on(int number) {
  if (signal(number, stop_both) == SIG_IGN) signal(number, SIG_IGN);
}

// Opens /dev/null as each standard stream that's closed. Otherwise the program's pipe would take that
// stream's number, and a program that used the stream would get an error.
static void fill_closed_streams(void) {
  for (int stream = STDIN_FILENO; stream <= STDERR_FILENO; stream++) {
    if (fcntl(stream, F_GETFD) < 0 && open("/dev/null", O_RDWR) < 0) die("/dev/null", errno);
  }
}

// Starts the program, and returns a pipe from its standard output.
static int launch(char **command) {
  fill_closed_streams();
  int ends[2];
  if (pipe(ends) != 0) die("pipe", errno);

  posix_spawn_file_actions_t actions;
  int error = posix_spawn_file_actions_init(&actions);
  if (!error) error = posix_spawn_file_actions_adddup2(&actions, ends[1], STDOUT_FILENO);
  if (!error) error = posix_spawn_file_actions_addclose(&actions, ends[0]);
  if (!error) error = posix_spawn_file_actions_addclose(&actions, ends[1]);

  // It gets a whole session, since a second group in this one couldn't read the keyboard.
  posix_spawnattr_t attributes;
  if (!error) error = posix_spawnattr_init(&attributes);
  if (!error) error = posix_spawnattr_setflags(&attributes, POSIX_SPAWN_SETSID);
  if (!error) error = posix_spawnp(&student, command[0], &actions, &attributes, command, environ);
  if (error) die(command[0], error);

  // Ctrl-C doesn't reach that session, so whatever ends the runner has to stop the program first.
  const int endings[] = {SIGHUP, SIGINT, SIGQUIT, SIGPIPE, SIGTERM};
  for (size_t i = 0; i < sizeof endings / sizeof *endings; i++) stop_both_on(endings[i]);

  posix_spawnattr_destroy(&attributes);
  posix_spawn_file_actions_destroy(&actions);
  close(ends[1]);
  return ends[0];
}

// Prints the hints that come after the first `*shown`, and counts them.
static void show_new_hints(const checker_Hint *hints, size_t count, size_t *shown) {
  for (; *shown < count; ++*shown) {
    checker_Text message = checker_Hint_message(&hints[*shown]);
    printf("%.*s\n", (int)message.size, message.data);
    checker_drop_Text(&message);
  }
  fflush(stdout);
}

static int64_t now_ms(void) {
  struct timespec now;
  clock_gettime(CLOCK_MONOTONIC, &now);
  return (int64_t)now.tv_sec * 1000 + now.tv_nsec / 1000000;
}

// The program's time is charged in laps. The runner can't tell when a pause began, so it never waits
// for more than a tick, and a lap that had a pause in it counts as one tick at most. It knows of a
// pause by SIGCONT, or else by the lap's length, since a debugger or a frozen container sends none.
enum { TICK_MS = 1, LONGEST_LAP_MS = 250 };
typedef struct { int64_t ms_left, lap_start; } Clock;

// This isn't in the Clock, since a signal handler sets it.
static volatile sig_atomic_t was_resumed;

static void note_resumption(int number) { (void)number, was_resumed = true; }

static Clock start_clock(int seconds) {
  signal(SIGCONT, note_resumption);
  return (Clock){.ms_left = 1000 * seconds, .lap_start = now_ms()};
}

static void charge_lap(Clock *clock) {
  int64_t lap = now_ms() - clock->lap_start;
  clock->lap_start += lap;
  bool was_paused = was_resumed || lap > LONGEST_LAP_MS;
  was_resumed = false;
  clock->ms_left -= was_paused && lap > TICK_MS ? TICK_MS : lap;
}

// Ends a lap that the program isn't charged for.
static void forgive_lap(Clock *clock) { clock->lap_start = now_ms(); }

static bool has_time_left(const Clock *clock) { return clock->ms_left > 0; }

// Waits for more output or for its end, and returns false if the program's time runs out first.
static bool can_read_in_time(int output, Clock *clock) {
  for (;;) {
    charge_lap(clock);
    int wait_ms = has_time_left(clock) ? TICK_MS : 0;
    int ready = poll(&(struct pollfd){.fd = output, .events = POLLIN}, 1, wait_ms);
    if (ready < 0 && errno != EINTR) die("waiting for the program's output", errno);
    if (ready > 0 || !has_time_left(clock)) return ready > 0;
  }
}

typedef enum { OUTPUT_ENDED, CUT_OFF, OUT_OF_TIME } Outcome;

// Pushes the program's output into the checker, and prints the hints that it gives.
static Outcome check_output(int output, Clock *clock, checker_Checker *checker, size_t *shown) {
  while (can_read_in_time(output, clock)) {
    uint8_t chunk[4096];
    ssize_t size = read(output, chunk, sizeof chunk);
    if (size == 0) return OUTPUT_ENDED;
    if (size < 0) die("reading the program's output", errno);

    checker_Signal signal = checker_Checker_push(checker, (checker_Bytes){chunk, (size_t)size});
    if (signal != checker_Signal_keep_going) return CUT_OFF;

    // Printing has a lap of its own, since it may have to wait for the reader.
    charge_lap(clock);
    checker_HintSlice hints = checker_Checker_hints(checker);
    show_new_hints(hints.data, hints.size, shown);
    forgive_lap(clock);
  }
  return OUT_OF_TIME;
}

// Waits for the program to end, and returns false if its time runs out first.
static bool ends_in_time(Clock *clock, int *status) {
  while (waitpid(student, status, WNOHANG) == 0) {
    if (!has_time_left(clock)) return false;
    nanosleep(&(struct timespec){.tv_nsec = TICK_MS * 1000000}, NULL);
    charge_lap(clock);
  }
  return true;
}

typedef struct {
  int crash_signal;  // This is 0 if it didn't crash.
  bool ran_out_of_time;
} Ending;

// Sees that the program is over, once its output has been read with this outcome.
static Ending end_student(Outcome outcome, Clock *clock) {
  // The status is only taken before the runner stops anything, so a signal in it is a crash.
  int status = 0;
  if (outcome != CUT_OFF && !ends_in_time(clock, &status)) outcome = OUT_OF_TIME;
  if (outcome != OUTPUT_ENDED) {
    stop_student();
    waitpid(student, NULL, 0);
  }
  return (Ending){.crash_signal = WIFSIGNALED(status) ? WTERMSIG(status) : 0,
                  .ran_out_of_time = outcome == OUT_OF_TIME};
}

static void show_verdict(const checker_Report *report, Ending ending) {
  if (report->signal == checker_Signal_repeating) puts("Stopped: the output keeps repeating.");
  if (report->signal == checker_Signal_too_long) puts("Stopped: the output is far too long.");
  if (ending.crash_signal) printf("The program crashed (signal %d).\n", ending.crash_signal);
  else if (ending.ran_out_of_time) puts("Stopped: the program ran out of time.");
  puts(report->passed ? "Passed." : "Not passed.");
}

int main(int argc, char **argv) {
  Options options = parse_options(argc, argv);

  size_t expected_size;
  uint8_t *expected = read_file(options.expected_path, &expected_size);
  checker_Checker checker;
  checker_Checker_new((checker_Bytes){expected, expected_size}, &options.allowances,
                      checker_usual_spare_bytes, &checker);
  free(expected);

  int output = launch(options.command);
  Clock clock = start_clock(options.seconds);
  size_t shown = 0;
  Outcome outcome = check_output(output, &clock, &checker, &shown);
  Ending ending = end_student(outcome, &clock);
  close(output);

  // The program is over, so the exit code can give the verdict even if nobody reads the rest.
  signal(SIGPIPE, SIG_IGN);

  checker_Report report = checker_Checker_finish((checker_CheckerTaken){&checker});
  show_new_hints(report.hints.data, report.hints.size, &shown);
  show_verdict(&report, ending);

  int status = report.passed ? PASSED : FAILED;
  checker_drop_Report(&report);
  return status;
}
