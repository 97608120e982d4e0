# Reviews
Nothing below is still open. Bugs 1 to 3 of the first review and bug 1 of the second are fixed, and endless
empty lines have their own hint. The owner settled the rest as the program behaves, and README.md gives
the limits.

## 2027-01-07, of a74808d
I built the library and the runner as README.md says, and called the library from a throwaway caller.
I found five bugs. Four are misleading hints, and one is a wrong exit code from the runner. The library's
verdict was never wrong.

### What I tried
- About 650,000 random pairs of texts, with any mix of allowances and with invalid UTF-8, against a model
  written from README.md. Every verdict agreed, and the chunk size changed no report, even with a cut.
- About 325,000 rounds of slips with known answers: runs, wrong lines, swaps, moved and doubled lines,
  menus, cuts, and how soon a hint comes. Only the cases below broke a rule.
- 38 shapes of large or endless output, for exercises of 10,000 and 40,000 lines. Time grew in step with
  size, and none took over half a second.
- The runner, with crashes, silent loops, random bytes, closed streams, bad options and itself as the
  student. Both of README.md's examples print what it says.

### Bugs, worst first
`table` has the ten lines from "7 x 1 = 7" to "7 x 10 = 70". In 1 and 2 the expected lines are distinct,
and the output repeats some of them.

1. **A program that skips rows and then starts again is told that its right rows are misspelled.**
   - Input: `runner table sh -c 'while :; do sed -n "1,2p;8,10p" table; done'`
   - Right: five lines are missing at line 3, and the lines from 6 on are extra. README.md says that after
     a cut, lines that were skipped before later right ones are called missing, and that slips with two or
     more right lines between them get their own hints. Rows 8 to 10 are right.
   - Got: no hint about missing lines. There are five like `Line 3, column 5: misspelled, "7 x 8 = 56"
     should be "7 x 3 = 21"`, and then `Line 11: 197 extra lines`.
   - With `1,2p;9,10p` it calls the right row 10 extra. That skip gets wrong hints with no cut too, if the
     rows are printed just twice. Printed once, or followed by endless "here", it gets the right hint.
2. **A wrong line that equals another expected line gets right lines blamed, if a second slip follows.**
   - Input: Sunday to Saturday are expected, one on each line. The program prints Sunday, Monday,
     Wednesday, Wednesday, Thursday and Saturday.
   - Right: line 3 is misspelled, and Friday is missing. Two right lines lie between the slips, so by
     README.md each gets its own hint. With Friday printed, line 3 does get that hint.
   - Got: `Line 3: missing line "Tuesday"`, `Line 4: extra line "Wednesday"`, and the hint about Friday.
   - With Thursday as line 3, it says that Tuesday is missing, that lines 3 and 4 are swapped, and that the
     right line 5, "Thursday", should be "Friday".
3. **If the runner's own standard output is closed, it marks the program as if it had printed nothing.**
   - Input: `runner table cat table >&-`, as from a script that wants only the exit code.
   - Right: 0, since correct output always passes, or else 2 for "couldn't check".
   - Got: 1. With an empty expected file, `runner empty echo wrong >&-` exits with 0, so wrong output
     passes. `>/dev/null` is the usual way to silence it, so this should be rare.
4. **The piece of a line that a cut leaves can pass for a right line, so earlier ones are called missing.**
   - Input: "Countdown", "3", "2", "1" and "Go" are expected, and the program is `yes '3 seconds left'`.
   - Right: one hint, about extra lines, as there is if the last expected line is "Go!". NOTES.md says
     that after a cut, lines are only missing before a later right line, and the program prints none.
   - Got: `Line 1: 139 extra lines`, and `Line 140: missing line "Countdown"`. The cut fell just after a "3".
5. **After one very long wrong line, a right line that the cut interrupts is called extra.**
   - Input: "Hi", "Hi" and "Bye" are expected, and the program is
     `sh -c 'seq -s "" 20000 | head -c 65551; printf "\nHi\nBye\n"'`.
   - Right: one hint, about line 1. README.md promises exactly one for one wrong line, unless ignored
     characters caused the cut, and spares a line that could still have become the next expected one.
   - Got: that line as extra, and also `Line 3: extra line "By"`. The cut has to fall in just that line.

### For the owner to decide
README.md or NOTES.md allows each of these, but they could hurt a student or a teacher.
- **Should a program pass if it crashes or never ends?** One that prints the table and then loops gets
  `Stopped: the program ran out of time.`, `Passed.` and exit code 0. A crash passes likewise. A script that
  reads only the exit code can't tell.
- **Should lines be called missing after a crash or the time limit?** With "Hi" and "Bye" expected, a C
  program that calls `puts("Hi")` and then crashes or loops gets `Line 1: 2 missing lines, starting with
  "Hi"`. Its line was still in its own buffer, so the hint sends a beginner to code that's right.
- **Should endless empty lines get their own words?** With `--empty-lines`, `yes ''` gets `Line 65551: too
  many spaces or marks`, though it printed neither. This is NOTES.md's open question.
- **Should a slip on every line be paired better?** Rows 6 to 10 of the table, each with a space or a CR
  at its end, get eight hints such as `"7 x 6 = 42 " should be "7 x 2 = 14"`. Their columns point at
  digits that are right, and not at the space.
- **Should one right line between two slips be spared?** Row 1, five "debug" lines, row 2 and rows 8 to
  10 get six misspellings, of which one says that the right row 2 should be row 7.
- **Should look-alike letters be spelled out?** A Persian kaf gets `"کتاب" should be "كتاب"`, and Persian
  digits fail too, with every allowance on. The student may see no difference.
- **Should lines that are five or more apart count as swapped?** Exchanging rows 2 and 7 gets two
  misspellings. README.md promises one hint for one swap, and only NOTES.md gives the limit of four.

## 2027-01-07, second review, of cbec3de
The code is the same as in the review above, so its bugs are still open. I looked where it didn't, and
found three more. Two are in the runner, and one is a misleading hint. The first can fail correct output.

### What I tried
- Hints with known answers, which were all right: 1.5 million single wrong lines and swaps among repeating
  lines, 400,000 texts that mix a line standing in for 2 to 13 others with runs and swaps, and 71,000 with
  doubled menus, with or without borders and empty lines.
- 600,000 texts with a moved block, many with debugging lines too. That found bug 2.
- 775,000 random pairs, with any allowances and often with 0 to 5 spare bytes. Both columns, the order of
  the hints, and the hints about a last newline or too many spaces all agreed with a model.
- Every Unicode character in a message, and about 40 beginners' slips, such as a loop that's off by one.
- 25 shapes that might be slow, such as long lines that begin alike. Time grew in step with size, and the
  worst took 1.5 seconds for 8 MB.
- From C: four threads, null pointers with no bytes, and dropping an unfinished checker. Valgrind found no
  fault or leak.
- The runner when it's paused, read slowly or limited to 8 MB, and with programs that start others.

### Bugs, worst first
`upto16` and `upto30000` hold what `seq 16` and `seq 30000` print.

1. **Time that the runner spends paused is charged to the program, so correct output can fail.** It takes
   more output than a pipe holds, which is 64 KB here.
   - Input: `runner upto30000 python3 -c 'import time; time.sleep(1); [print(i) for i in range(1,30001)]'`.
     Press Ctrl-Z in the first second, wait 11 seconds, and type `fg`.
   - Right: `Passed.`, as it is with no pause. Correct output always passes, and the program was only
     waiting for the runner to read it.
   - Got: `Line 13684: 16317 missing lines`, `Stopped: the program ran out of time.` and exit code 1.
   - Reading the hints slowly, as in a pager, does the same. This program needs 0.3 seconds, and only
     adds a space to every tenth line: `runner upto30000 python3 -c 'for i in range(1,30001): print(i if
     i%10 else f"{i} ")' | { sleep 11; tail -3; }`. All five runs said that it ran out of time, and three
     called thousands of lines missing. A C program that prints the same was fast enough to escape.
2. **A debugging line shortly before a moved block gets the lines that didn't move blamed.** No line
   repeats in either text.
   - Input: `runner upto16 sh -c 'echo debug; seq 3; seq 13 16; seq 4 12'`
   - Right: "debug" is extra, and the four lines from "13" are extra in one place and missing in another,
     which is what it says without "debug". Three right lines lie between the slips, so by README.md each
     gets its own hints. NOTES.md trusts matching lines "unless more are in another order", and nine are.
   - Got: the hint about "debug", `Line 5: 9 missing lines, starting with "4"` and `Line 9: 9 extra lines,
     starting with "4"`. Following those does mend the output, but they point at the wrong part.
   - More debugging makes it worse. With `seq 60` expected, `yes debug | head -30; seq 3; seq 57 60; seq 4
     56` gets 53 right lines called both missing and extra.
3. **The runner says that it stopped a program that's still running, if that was started by `timeout`.**
   - Input: `runner --seconds 1 upto16 sh -c 'echo 7 | timeout 5 sh -c "while :; do :; done"'`, as from a
     script that gives the student's program its input.
   - Right: the loop ends after one second. It holds the output open, and NOTES.md says that the runner
     "stops those processes with it".
   - Got: `Stopped: the program ran out of time.`, but `ps` showed the loop still running after the runner
     had ended. So does the program in `runner --seconds 1 upto16 runner upto16 sleep 30`, and there
     no time limit is left to end it.

### For the owner to decide
- **How old are the laptops?** The x86-64 library that README.md's command builds uses SSE4.1
  instructions without checking for them, even on a short ASCII line. So it should crash on a processor
  that lacks them, such as an early Core 2 or Atom. I saw that in the machine code, and had no such
  processor to try. Stet also has no 32-bit target. README.md mentions neither.
- **Should the runner shield the marking from the program?** The program gets the runner's input, error
  stream and files, and README.md doesn't warn of it.
  - In `while read student; do runner …; done < class`, a program that reads all its input swallows the
    list, and the later students are never marked.
  - Endless debugging on standard error isn't cut off. `yes debug >&2` wrote 2 GB in one second, so a
    saved log could fill the disk.
  - A program can overwrite the expected file, and correct output then fails for the next student.
- **Should Arabic writing cover "ؤ" and "ئ"?** With it on, "و" followed by U+0654 fails for "ؤ", which
  looks the same, and passes for a plain "و". That's as README.md says, but "أ" passes typed either way.
