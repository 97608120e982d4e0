# Beginner Output Checker
A library for C that compares a student program's output with the expected text as it runs. It
regains its place after a mistake, gives a located hint for each missing, extra, swapped or
misspelled line, and signals when endless output should be cut off. A teacher can allow Arabic-Indic
digits in place of Western ones. It uses no files and no network.

## Try it
Build the library and the small runner in hosts/c/, and mark a sample student's program.
```sh
stet release checker.stet --lib c -o dist/c
cc -O2 -iquote dist/c hosts/c/runner.c dist/c/checker_rt.c dist/c/libchecker.a -pthread -o dist/runner
dist/runner --arabic-digits examples/times_table.txt sh examples/student.sh
```
```text
Line 2: missing line "7 x 1 = 7" (line 2 of the expected text)
Line 6: swapped with line 7, so "7 x 7 = 49" comes before "7 x 6 = 42"
Line 8: extra line "debug"
Line 12, column 2: misspelled, "Dne" should be "Done"
Not passed.
```
The runner exits with 0 for a pass, 1 for a failure, and 2 if it couldn't check. It marks only
standard output. It has no time limit, so a program that hangs in silence will keep it waiting.

## Call it from C
Compile this as you did runner.c. The header, dist/c/checker.h, describes each call and field.
```c
#include <stdio.h>
#include <string.h>
#include "checker.h"

static checker_Bytes bytes(const char *text) {
  return (checker_Bytes){(const uint8_t *)text, strlen(text)};
}

int main(void) {
  checker_Allowances allowances = {.arabic_indic_digits = true};
  checker_Checker checker;
  checker_Checker_new(bytes("1\n2\n3\n"), &allowances, checker_usual_spare_bytes, &checker);

  // Push each chunk as it's read, and stop the program on any signal but keep_going.
  const char *chunks[] = {"١\n", "٣\n"};
  for (int i = 0; i < 2; i++) {
    if (checker_Checker_push(&checker, bytes(chunks[i])) != checker_Signal_keep_going) break;
  }

  // This frees the checker.
  checker_Report report = checker_Checker_finish((checker_CheckerTaken){&checker});
  for (size_t i = 0; i < report.hints.size; i++) {
    checker_Text message = checker_Hint_message(&report.hints.data[i]);
    printf("%.*s\n", (int)message.size, message.data);  // Line 2: missing line "2" (line 2 of …
    checker_drop_Text(&message);
  }
  puts(report.passed ? "Passed." : "Not passed.");
  checker_drop_Report(&report);
}
```
- `checker_Checker_hints` gives the hints so far, while the program is still running.
- Messages are in English. To word them in Arabic, use a hint's fields, which have the kind of slip,
  the line number in each text, and the two lines.
- Output is cut off as `too_long` once it exceeds twice the expected text's size plus `spare_bytes`,
  which is usually 65,536. If it's going round in a cycle, it's cut off sooner, as `repeating`.

## How far to trust a hint
- If the only slip is one run of 1 to 12 added or missing lines, there's exactly one hint, however
  much the expected lines repeat. It counts the whole run, and starts at the first line where the
  texts differ. Output that was cut off is exempt.
- With several slips or a longer run, hints among repeating lines are a best guess, and may blame
  lines that are right. The common case of several menus that are each printed twice gets a hint for
  each, if the menu has 3 to 12 lines and the answers differ.
- Among distinct lines, the hint for one missing, extra or misspelled line, or one swap, has come
  once 16 right lines have followed it. After a long run of slips it can take more, and among
  repeating lines a hint may have to wait for the end.

## What's proved
For any expected text and any output, in any chunks:
- Output passes exactly when it's the same as the expected text, byte for byte, apart from
  Arabic-Indic digits if those are allowed.
- Output that exceeds the limit above is always cut off. Output that could still turn out to be
  correct never is.
- The part that stores lines and hints is given at most one byte more than that limit, and nothing
  is stored after the cut. So endless output can't make memory keep growing, even if the runner
  ignores the signal.
- A hint, once given, is never changed or withdrawn, and the report begins with those hints.

And for any list of lines:
- Adding or leaving out one run of 1 to 12 produces exactly one hint. It says extra or missing,
  counts the whole run, and gives the number of the first line where the lists differ.
- If the lines are distinct, leaving one out produces exactly one hint, which gives its number.

The way from bytes to those lines, the text that a hint quotes, and the hint about a last newline are
only tested.

## What's only tested
- All other hints: their kinds, places and wording, that following them gives the expected text,
  that chunk sizes don't change them, and that there's one at least exactly when the output fails.
- How soon hints arrive.
- Telling `repeating` from `too_long`, and the runner.
- The amount of memory. On a ten-line exercise, five kinds of endless output took from 13 KB to
  3.3 MB. An exercise of 100,000 lines with every line wrong took 49 MB and 0.3 seconds.
- That no output crashes the library. Some indexes and sums are checked at run time, and a failed
  check or a lack of memory aborts the process, unless the call is inside `checker_TRY`.

test/hosts.sh builds the library and runs the tests that call it from C.
