# Beginner Output Checker
This library marks programming exercises by what they print. It compares a student program's output
with the expected text while the program runs, and says whether it passes. If it doesn't, the student
gets a hint for each missing, extra, swapped or misspelled line, which says where that line is. The
library also signals when endless output should be cut off.

A teacher can allow differences in digits, line ends, spacing, case, Arabic writing and empty lines.
The library is called from C, and uses no files and no network. It needs a 64-bit processor, and on
x86-64 one that has SSE4.1.

## Mark a program
The runner in hosts/c/ is a small program that launches a student's program and has the library mark
it. Build them both, from this folder.
```sh
stet release checker.stet --lib c -o dist/c
cc -O2 -iquote dist/c hosts/c/runner.c dist/c/checker_rt.c dist/c/libchecker.a -pthread -o dist/runner
```
Give the runner any options, then the file with the expected text, and then the student's command. This
marks a sample attempt at the seven times table, and accepts Arabic-Indic digits.
```sh
dist/runner --arabic-digits examples/times_table.txt sh examples/student.sh
```
The attempt has four slips, so the runner prints this.
```text
Line 2: missing line "7 x 1 = 7" (line 2 of the expected text)
Line 6: swapped with line 7, so "7 x 7 = 49" comes before "7 x 6 = 42"
Line 8: extra line "debug"
Line 12, column 2: misspelled, "Dne" should be "Done"
Not passed.
```
The runner marks only standard output. It exits with 0 for a pass, 1 for a failure, and 2 if it couldn't
check.

## What a teacher can allow
Each allowance is off unless you ask for it, applies to both texts, and combines with the others. The
runner takes its options in any order, before the expected file.

| Option, and field in C | What it allows | Exercises that it doesn't suit |
|-|-|-|
| `--arabic-digits`, `arabic_indic_digits` | The digits ٠ to ٩ equal 0 to 9. | Converting one kind of digit to the other. |
| `--line-ends`, `line_ends` | Spaces, tabs and CRs at the end of a line are ignored, and it doesn't matter whether the last line has a newline. | Padding lines to a fixed width, trimming text, or leaving the cursor after a prompt. |
| `--spacing`, `spacing` | Any run of spaces and tabs counts as one space, even at a line's start or end. That space still has to be there. | A pyramid of stars, columns that have to line up, or indenting. |
| `--case`, `letter_case` | A to Z equal a to z. No other letter changes, so "é" isn't "É". | Changing a word's case, capitalizing names, or ciphers that keep case. |
| `--arabic-writing`, `arabic_writing` | "أ", "إ" and "آ" equal "ا". The Arabic comma, semicolon, question mark and decimal mark equal `,`, `;`, `?` and `.`. The marks U+064B to U+0655, the tatweel and the invisible U+200E, U+200F and U+FEFF are ignored, before spaces are judged. "ة" and "ه" still differ, and so do "ى" and "ي". | Spelling the hamza, adding or removing vowel marks, or telling apart words that differ only in those. |
| `--empty-lines`, `empty_lines` | Empty lines are ignored wherever they are, however many there are. Lines are never joined or split. | A gap between paragraphs, double spacing, removing empty lines from a text, or a shape that has an empty row. |

A line is empty if it has no character that counts. So a line of spaces, or a lone CR, is only empty if
line ends are allowed, and one with only U+200F if Arabic writing is. Unless empty lines are allowed,
it's still a line. Unless line ends are allowed, it matters whether the last line that counts has its
newline.

Hints treat lines that differ only in allowed ways as the same. They quote lines as they were written,
less any spaces, tabs and CRs that are ignored at their end, and a column includes ignored characters.
Likewise, line numbers include empty lines that are allowed, so they're the ones that an editor shows.
But no hint calls such a line wrong, or counts it among those that are missing or extra.

## When a program is stopped
Output has a size limit, which in the runner is twice the expected text's size plus 65,536 bytes.
Output past it is cut off, and fails. Output that has gone wrong and is going round in a cycle is cut
off sooner.

Ignored characters, which include empty lines that are allowed, count toward the size limit. If nothing
else is wrong, the hint is like `Line 1: too many spaces or marks`, and names the line that the cut came
in. But if the 100 lines before that one are all empty lines that are allowed, it's like `Line 4: too
many empty lines`, and names the first line of that whole run. That's a kind of slip of its own.

The runner also stops a program that's still running after 10 seconds, and prints `Stopped: the program
ran out of time.` `--seconds N`, anywhere among the options, sets another limit, from 1 to 3600. If a
signal that the runner didn't cause ends the program, it prints a line such as `The program crashed
(signal 11).` Either way, the output so far is checked as if it had ended there, and alone decides the
verdict.

Time that the runner spends paused, or waiting for its hints to be read, doesn't count toward the limit.
If any of its own standard streams is closed, it uses /dev/null in that one's place.

The runner has some limits.
- What a program still had in its own buffer when it crashed or was stopped was never printed, so those
  lines are called missing.
- It stops the program's process group. A process that has left that group, as one that's started by
  `timeout` or by another runner may have, keeps running.
- The program shares the runner's standard input, standard error and files. So it can use up a script's
  input, fill a log or overwrite the expected file. Time that the program itself spends waiting for its
  standard error to be read does count toward the limit.

## Call it from C
To write a runner of your own, start from this, and compile it as you did runner.c. The header,
dist/c/checker.h, describes each call and field.
```c
#include <stdio.h>
#include <string.h>
#include "checker.h"

static checker_Bytes bytes(const char *text) {
  return (checker_Bytes){(const uint8_t *)text, strlen(text)};
}

int main(void) {
  checker_Allowances allowances = {.arabic_indic_digits = true};
  checker_Checker checker;
  checker_Checker_new(bytes("1\n2\n3\n"), &allowances, checker_usual_spare_bytes, &checker);

  // Push each chunk as it's read, and stop the program on any signal but keep_going.
  const char *chunks[] = {"١\n", "٣\n"};
  for (int i = 0; i < 2; i++) {
    if (checker_Checker_push(&checker, bytes(chunks[i])) != checker_Signal_keep_going) break;
  }

  // This frees the checker.
  checker_Report report = checker_Checker_finish((checker_CheckerTaken){&checker});
  for (size_t i = 0; i < report.hints.size; i++) {
    checker_Text message = checker_Hint_message(&report.hints.data[i]);
    printf("%.*s\n", (int)message.size, message.data);  // Line 2: missing line "2" (line 2 of …
    checker_drop_Text(&message);
  }
  puts(report.passed ? "Passed." : "Not passed.");
  checker_drop_Report(&report);
}
```
- `checker_Checker_hints` gives the hints so far, while the program is still running.
- Messages are in English. To word them in Arabic, use a hint's fields, which have the kind of slip,
  the line number in each text, and the two lines. A misspelling has the printed line's column, and
  `expected_column` has the expected line's, which ignored characters can make another number.
- Lines that only look the same fail. So both quotes of a misspelled line spell out any combining mark
  or Arabic presentation form at the column, and the run of marks straight after it, as in `\u{0654}`.
  Marks elsewhere are quoted as they are, and so are other look-alike letters, such as a Persian "ک"
  for an Arabic "ك".
- The size limit is twice the expected text's size plus `spare_bytes`, which is usually 65,536. The
  signal is `too_long` for output that's past it, and `repeating` for a cycle that's cut off sooner.

## How far to trust a hint
One short run of added or missing lines gets the right hint, as "What's proved" says below. The rules
here are for other slips, and are tested. Some hints are only a best guess, and a hint never says that
it is one. Empty lines that are allowed aren't among the lines that are counted here.
- If the only slip is one wrong line or one swap, there's exactly one hint, however much the expected
  lines repeat, unless ignored characters get the output cut off. Among repeating lines, if the wrong
  line is so long that a later one is cut off, that one may get a second hint. Two lines only count as
  swapped if they're at most four apart.
- Among distinct lines, slips with two or more right lines between them get their own hints. One right
  line is enough if lines were only left out, or only added, but otherwise that line may be blamed.
  Such a slip may be a wrong line that equals another expected line. It's still one misspelling, unless
  another reading needs no more hints.
- That has two limits. If a block has moved and there's another slip shortly before it, the lines that it
  moved past may be called missing and extra in its place, however many they are. And extra lines that
  are copies of expected ones may be taken for the right ones, so that lines near them are blamed.
- Among distinct lines, a program may leave out one run, with two or more right lines after it, and
  then print the same again, once or for ever. It gets two hints. One is for the missing run, and the
  other for the extra lines from where it started again.
- Among distinct lines, one printed line may stand in for 2 to 13 expected ones, or 2 to 13 printed
  lines for one expected, with none of them right. If each end of that stretch has two or more right
  lines, or the text's start or end, the lone line is paired with the likest of those that it
  resembles, or the earliest in a tie. The others are missing or extra, with one hint for those before
  it and one for those after. In a longer stretch, or one with several lines on both sides, or with
  fewer right lines beside it, the pairing is a best guess.
- With several slips or a run of more than 12 lines, hints among repeating lines are a best guess, and
  may blame lines that are right. The common case of several menus that are each printed twice gets a
  hint for each, if the menu has 3 to 12 lines and the answers differ.
- If output is cut off, the lines that the program never got to aren't called missing, though those
  that it skipped before later right ones are. A line that the cut interrupts isn't blamed if it could
  still have become the next expected line, except as above. If the piece of it that was printed equals
  a later expected line, it may be taken for that one, and the lines before that called missing.
- Among distinct lines, the hint for one missing, extra or misspelled line, or one swap, has come
  once 16 right lines have followed it. After a long run of slips it can take more, and among
  repeating lines a hint may have to wait for the end.

## What's proved
These hold for any expected text and any output, in any chunks. The claims are in checker.stet and
allowances.stet.

**The verdict**
- Output passes exactly when it's within the size limit, and differs from the expected text only in
  ways that were allowed. With nothing allowed, that means byte for byte. Only ignored characters can
  take correct output past the limit.
- Allowing more never fails output that passed, and no allowance passes a line that has a wrong,
  missing or extra digit.
- Allowing empty lines never lets another line be added or left out. If nothing else is allowed, the
  other lines have to be the same, byte for byte and in order, and so does the newline after the last.

**Hints.** That a hint blames the line where the student really slipped is only proved for one missing
line or one short run, as below. For other slips it's only tested, and right lines can be blamed, as
"How far to trust a hint" says. Empty lines that are allowed aren't counted as lines here, except in
line numbers.
- A student who fails gets at least one hint, and one who passes gets none.
- If the only slip is one missing line, and the expected lines all differ, there's exactly one hint,
  which gives that line's number. Lines that differ only in allowed ways count as the same. Output that
  ignored characters get cut off is exempt.
- If the only slip is one run of 1 to 12 added or missing lines, there's exactly one hint, however much
  the expected lines repeat. It says extra or missing, counts the whole run, and gives the number of the
  first line where the texts differ. Output that the added lines or ignored characters get cut off is
  exempt.
- A wrong last newline is a second slip, so those two rules don't cover it, unless the added or missing
  lines end the text.
- A line that's called missing is in the expected text, and one that's called extra was printed. A
  misspelled line differs from the expected one that it's paired with, and two swapped lines are each
  what was expected in the other's place. None of them is an empty line that's allowed.
- If output was cut off, no hint calls lines missing right up to the end of the expected text.
- A hint about the size limit is only given if output was cut off, and line ends, spacing, Arabic
  writing or empty lines are allowed. It says too many empty lines exactly when the 100 lines before the
  one that the cut came in are all empty lines that are allowed, and then names the first of that whole
  run. Otherwise it names the line that the cut came in. That nothing else was wrong is only tested.
- A hint, once given, is never changed or withdrawn, and the report begins with those hints.

**Cutting off.** The library signals a cut, and it's up to the runner to stop the program.
- Output past the size limit is always cut off, and output that was cut off fails.
- Output that could still turn out to be correct is never called repeating, and is never cut off
  within the limit.
- Once a push has signaled a cut, every later one gives the same signal. The report has the last
  push's signal, or `keep_going` if there was no push.
- The checker takes in at most one byte past the limit, and nothing in it changes after a cut, or for
  an empty chunk. So endless output can't make memory keep growing, even if the runner ignores the
  signal.

Every call ends, and no index, sum or division in the library can fail.

The proofs are of the Stet source, and stop at the C interface. They suppose that the caller keeps to
checker.h, and that there's enough memory. Running out of it, or passing `checker_Hint_message` a hint
with a field out of range, aborts the process, unless the call is inside `checker_TRY`.

## What's only tested
- The tests check which hints any other slips get, such as one wrong line, one swap, several slips or
  starting again. That includes whether they spare the right lines, which line a wrong one is paired
  with, and that following them gives the expected text.
- After a cut, lines are only missing before a later one that matches. An interrupted line is spared if
  it could have become the next, or an empty one that's allowed.
- The tests check the text that a hint quotes, its two columns and its wording, and the hint about a
  last newline.
- Allowed differences don't change how alike two lines are.
- Empty lines that are allowed change nothing in the hints but their line numbers, unless they get the
  output cut off.
- Chunk sizes don't change the hints or the place of the cut.
- The tests check how soon hints arrive, and print how long large exercises take.
- Wrong output within the limit is cut off if it repeats, and only then.
- The amount of memory is only measured. On a ten-line exercise, the kinds of endless output that are
  tested took from 5 KB to 3.7 MB. An exercise of 100,000 lines with every line wrong took 56 MB and
  0.3 seconds.
- Nothing is proved of the runner. Its tests include that closed streams, pauses and slow readers don't
  change its verdict.

`stet prove` proves the claims, and `stet test --scripts` runs the tests. Those include test/hosts.sh,
which builds the library and calls it from C.
