// Pushes endless and very large output into the built library, and counts the memory that it uses.
#include <stdio.h>
#include <stdlib.h>
#include <string.h>
#include <time.h>
#include "checker.h"

// Callers may have stored these numbers, so a new kind of slip goes last.
_Static_assert(checker_Slip_missing == 0 && checker_Slip_extra == 1 && checker_Slip_swapped == 2 &&
               checker_Slip_misspelled == 3 && checker_Slip_missing_newline == 4 &&
               checker_Slip_extra_newline == 5 && checker_Slip_too_many_ignored == 6 &&
               checker_Slip_too_many_empty_lines == 7, "each kind of slip keeps its number");

static void expect(bool is_true, const char *test, const char *what) {
  if (is_true) return;
  printf("FAILED: %s: %s\n", test, what);
  exit(1);
}

// ---- An allocator that keeps each block's size in front of it ----

typedef union { size_t size; max_align_t alignment; } Header;
static size_t in_use, peak;

static void *resize(void *block, size_t size) {
  Header *header = block ? (Header *)block - 1 : NULL;
  if (header) in_use -= header->size;
  header = realloc(header, sizeof(Header) + size);
  expect(header, "allocator", "there's memory left");
  header->size = size;
  in_use += size;
  if (in_use > peak) peak = in_use;
  return header + 1;
}

static void *allocate(size_t size) { return resize(NULL, size); }
static void *allocate_zeros(size_t size) { return memset(allocate(size), 0, size); }

static void release(void *block) {
  if (!block) return;
  Header *header = (Header *)block - 1;
  in_use -= header->size;
  free(header);
}

static const checker_Allocator counting = {allocate, allocate_zeros, resize, release};

// ---- Students' programs. Each writes its nth piece of output, and returns the size. ----

enum { PIECE_SIZE = 64, LARGE = 100000 };
typedef int Program(char *piece, long n);

static int same_line(char *piece, long n) { return (void)n, sprintf(piece, "Enter a number:\n"); }
static int same_word(char *piece, long n) { return (void)n, sprintf(piece, "ha"); }
static int counter(char *piece, long n) { return sprintf(piece, "%ld\n", n); }
static int one_long_line(char *piece, long n) { return sprintf(piece, "%ld ", n); }
static int tiny_lines(char *piece, long n) { return (void)n, sprintf(piece, rand() % 20 ? "\n" : "x"); }
static int table(char *piece, long n) { return sprintf(piece, "7 x %ld = %ld\n", n, 7 * n); }
static int one_missing(char *piece, long n) { return n == LARGE / 2 ? 0 : table(piece, n); }
static int half_missing(char *piece, long n) { return n < LARGE / 2 ? 0 : table(piece, n); }
static int two_long_gaps(char *piece, long n) { return n % (LARGE / 2) < LARGE / 5 ? 0 : table(piece, n); }
static int every_tenth_missing(char *piece, long n) { return n % 10 ? table(piece, n) : 0; }
static int only_every_tenth(char *piece, long n) { return n % 10 ? 0 : table(piece, n); }
static int two_in_ten(char *piece, long n) { return n % 10 < 2 ? table(piece, n) : 0; }
static int all_wrong(char *piece, long n) { return sprintf(piece, "7 x %ld = %ld\n", n, 7 * n + 1); }
static int lone_wrong(char *piece, long n) {
  return n % 15 < 2 ? table(piece, n) : n % 15 == 5 ? all_wrong(piece, n) : 0;
}
static int next_row(char *piece, long n) { return table(piece, n % 3 ? n : n + 1); }
static int starts_again(char *piece, long n) {
  long row = n % (LARGE / 10);
  return table(piece, row < 2 ? row : LARGE - LARGE / 10 + row);
}
static int gaps_twice(char *piece, long n) { return n % 10 < 6 ? 0 : table(piece, LARGE / 2 + n % (LARGE / 2)); }
static int backward(char *piece, long n) { return table(piece, LARGE - 1 - n); }

#define MENU "1. Add\n2. List\n3. Quit\nChoice:\n"
static int menus(char *piece, long n) { return n % 5 ? 0 : sprintf(piece, MENU "%ld\n", n); }
static int menus_twice(char *piece, long n) { return n % 5 == 4 ? sprintf(piece, MENU) : menus(piece, n); }

// With every answer the same, an extra line could be the start of a longer run until the very end.
static int same_answers(char *piece, long n) { return n % 5 ? 0 : sprintf(piece, MENU "Added\n"); }
static int stray_line(char *piece, long n) { return n == 1 ? sprintf(piece, "?\n") : same_answers(piece, n); }

// These only print what's ignored if everything is allowed.
static int spaces(char *piece, long n) { return sprintf(piece, n ? " \t" : "7 x"); }
static int marks(char *piece, long n) { return (void)n, sprintf(piece, "\u064E\u200F"); }
static int untidy(char *piece, long n) { return sprintf(piece, "7  X %ld =\t%ld\u200F \r\n", n, 7 * n); }
static int untidy_wrong(char *piece, long n) { return sprintf(piece, "7  X %ld = %ld \r\n", n, 7 * n + 1); }

static int newlines(char *piece, long n) { return (void)n, sprintf(piece, "\n"); }
static int double_spaced(char *piece, long n) { return sprintf(piece, "7 x %ld = %ld\n\n", n, 7 * n); }
static int spaced_wrong(char *piece, long n) { return sprintf(piece, "7 x %ld = %ld\n\n", n, 7 * n + 1); }
static int spaced_missing(char *piece, long n) { return n % 10 ? double_spaced(piece, n) : 0; }

static checker_Allowances allowances = {.arabic_indic_digits = true};

// Makes a checker that expects this many pieces of a right program's output.
static void begin(checker_Checker *checker, Program *right, long pieces) {
  char *text = malloc((size_t)pieces * PIECE_SIZE);
  expect(text, "begin", "there's memory left");
  size_t size = 0;
  for (long n = 0; n < pieces; n++) size += (size_t)right(text + size, n);

  peak = 0;
  checker_Checker_new((checker_Bytes){(uint8_t *)text, size}, &allowances, checker_usual_spare_bytes,
                      checker);
  free(text);
}

static checker_Signal push(checker_Checker *checker, Program *program, long n) {
  char piece[PIECE_SIZE];
  size_t size = (size_t)program(piece, n);
  return checker_Checker_push(checker, (checker_Bytes){(uint8_t *)piece, size});
}

// Returns the number of hints.
static size_t end(checker_Checker *checker, const char *test, bool should_pass) {
  checker_Report report = checker_Checker_finish((checker_CheckerTaken){checker});
  size_t hints = report.hints.size;
  expect(report.passed == should_pass, test, "the verdict is right");
  expect((hints == 0) == should_pass, test, "there are hints only for a failure");
  checker_drop_Report(&report);
  expect(in_use == 0, test, "all memory is freed");
  return hints;
}

// The runner here ignores the signal, and goes on pushing.
static void test_endless(const char *test, Program *program, checker_Signal wanted) {
  checker_Checker checker;
  begin(&checker, table, 10);
  long n = 0;
  while (n < 100000 && push(&checker, program, n) == checker_Signal_keep_going) n++;

  size_t at_cut = in_use, peak_at_cut = peak;
  for (; n < 3000000; n++) expect(push(&checker, program, n) == wanted, test, "it's cut off");
  expect(in_use == at_cut && peak == peak_at_cut, test, "memory doesn't grow after the cut");

  end(&checker, test, false);
  printf("%-20s peak %6zu KB\n", test, peak / 1000);
  expect(peak < 8000000, test, "it needs under 8 MB");
}

static size_t test_large(const char *test, Program *right, Program *program, bool should_pass) {
  clock_t start = clock();
  checker_Checker checker;
  begin(&checker, right, LARGE);
  for (long n = 0; n < LARGE; n++) {
    expect(push(&checker, program, n) == checker_Signal_keep_going, test, "it isn't cut off");
  }

  size_t hints = end(&checker, test, should_pass);
  printf("%-20s peak %6zu KB, %6zu hints, %.2f s\n", test, peak / 1000, hints,
         (double)(clock() - start) / CLOCKS_PER_SEC);
  return hints;
}

// The program never gets to any of a large exercise's lines.
static void test_large_cut(const char *test, Program *program) {
  clock_t start = clock();
  checker_Checker checker;
  begin(&checker, table, LARGE);
  for (long n = 0; push(&checker, program, n) == checker_Signal_keep_going; n++) {}

  expect(end(&checker, test, false) == 1, test, "one hint");
  printf("%-20s peak %6zu KB, %.2f s\n", test, peak / 1000, (double)(clock() - start) / CLOCKS_PER_SEC);
}

int main(void) {
  checker_use_allocator(&counting);

  test_endless("same line", same_line, checker_Signal_repeating);
  test_endless("same word", same_word, checker_Signal_repeating);
  test_endless("counter", counter, checker_Signal_too_long);
  test_endless("one long line", one_long_line, checker_Signal_too_long);
  test_endless("tiny lines", tiny_lines, checker_Signal_too_long);

  test_large("correct", table, table, true);
  test_large("backward", table, backward, false);
  expect(test_large("one missing", table, one_missing, false) == 1, "one missing", "one hint");
  expect(test_large("half missing", table, half_missing, false) == 1, "half missing", "one hint");
  expect(test_large("two long gaps", table, two_long_gaps, false) == 2, "two long gaps", "two hints");
  expect(test_large("every tenth missing", table, every_tenth_missing, false) == LARGE / 10,
         "every tenth", "a hint for each");
  expect(test_large("only every tenth", table, only_every_tenth, false) == LARGE / 10,
         "only every tenth", "a hint for each gap");
  expect(test_large("two in ten", table, two_in_ten, false) == LARGE / 10, "two in ten",
         "a hint for each gap");
  expect(test_large("all wrong", table, all_wrong, false) == LARGE, "all wrong", "a hint for each");
  expect(test_large("lone wrong lines", table, lone_wrong, false) == (LARGE / 15 + 1) * 3,
         "lone wrong lines", "three hints for each");
  expect(test_large("next row", table, next_row, false) == LARGE / 3 + 1, "next row", "a hint for each");
  expect(test_large("starts again", table, starts_again, false) == 2, "starts again", "two hints");
  expect(test_large("gaps twice", table, gaps_twice, false) == LARGE / 20 + 1, "gaps twice",
         "a hint for each gap, and one more");
  expect(test_large("menus twice", menus, menus_twice, false) == LARGE / 5, "menus twice",
         "a hint for each");
  expect(test_large("stray line", same_answers, stray_line, false) == 1, "stray line", "one hint");
  test_large_cut("large, same line", same_line);
  test_large_cut("large, counter", counter);

  allowances.line_ends = allowances.spacing = allowances.letter_case = allowances.arabic_writing = true;
  test_endless("allowed, same line", same_line, checker_Signal_repeating);
  test_endless("allowed, tiny lines", tiny_lines, checker_Signal_too_long);
  test_endless("spaces", spaces, checker_Signal_too_long);
  test_endless("marks", marks, checker_Signal_too_long);
  test_large("untidy", table, untidy, true);
  expect(test_large("untidy and wrong", table, untidy_wrong, false) == LARGE, "untidy", "a hint for each");
  test_large_cut("large, spaces", spaces);
  test_large_cut("large, marks", marks);

  allowances = (checker_Allowances){.empty_lines = true};
  test_endless("empty lines", newlines, checker_Signal_too_long);
  test_endless("empty and tiny lines", tiny_lines, checker_Signal_too_long);
  test_large("double-spaced", table, double_spaced, true);
  test_large("single-spaced", double_spaced, table, true);
  expect(test_large("spaced and wrong", table, spaced_wrong, false) == LARGE, "spaced", "a hint for each");
  expect(test_large("spaced and missing", double_spaced, spaced_missing, false) == LARGE / 10, "spaced",
         "a hint for each gap");
  test_large_cut("large, empty lines", newlines);
}
