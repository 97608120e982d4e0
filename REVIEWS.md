# Reviews

## 2027-01-07, of a74808d
I built the library and the runner as README.md says, and called the library from a throwaway caller.
I found five bugs. Four are misleading hints, and one is a wrong exit code from the runner. The library's
verdict was never wrong.

### What I tried
- About 650,000 random pairs of texts, with any mix of allowances and with invalid UTF-8, against a model
  written from README.md. Every verdict agreed, and the chunk size changed no report, even with a cut.
- About 325,000 rounds of slips with known answers: runs, wrong lines, swaps, moved and doubled lines,
  menus, cuts, and how soon a hint comes. Only the cases below broke a rule.
- 38 shapes of large or endless output, for exercises of 10,000 and 40,000 lines. Time grew in step with
  size, and none took over half a second.
- The runner, with crashes, silent loops, random bytes, closed streams, bad options and itself as the
  student. Both of README.md's examples print what it says.

### Bugs, worst first
`table` has the ten lines from "7 x 1 = 7" to "7 x 10 = 70". In 1 and 2 the expected lines are distinct,
and the output repeats some of them.

1. **A program that skips rows and then starts again is told that its right rows are misspelled.**
   - Input: `runner table sh -c 'while :; do sed -n "1,2p;8,10p" table; done'`
   - Right: five lines are missing at line 3, and the lines from 6 on are extra. README.md says that after
     a cut, lines that were skipped before later right ones are called missing, and that slips with two or
     more right lines between them get their own hints. Rows 8 to 10 are right.
   - Got: no hint about missing lines. There are five like `Line 3, column 5: misspelled, "7 x 8 = 56"
     should be "7 x 3 = 21"`, and then `Line 11: 197 extra lines`.
   - With `1,2p;9,10p` it calls the right row 10 extra. That skip gets wrong hints with no cut too, if the
     rows are printed just twice. Printed once, or followed by endless "here", it gets the right hint.
2. **A wrong line that equals another expected line gets right lines blamed, if a second slip follows.**
   - Input: Sunday to Saturday are expected, one on each line. The program prints Sunday, Monday,
     Wednesday, Wednesday, Thursday and Saturday.
   - Right: line 3 is misspelled, and Friday is missing. Two right lines lie between the slips, so by
     README.md each gets its own hint. With Friday printed, line 3 does get that hint.
   - Got: `Line 3: missing line "Tuesday"`, `Line 4: extra line "Wednesday"`, and the hint about Friday.
   - With Thursday as line 3, it says that Tuesday is missing, that lines 3 and 4 are swapped, and that the
     right line 5, "Thursday", should be "Friday".
3. **If the runner's own standard output is closed, it marks the program as if it had printed nothing.**
   - Input: `runner table cat table >&-`, as from a script that wants only the exit code.
   - Right: 0, since correct output always passes, or else 2 for "couldn't check".
   - Got: 1. With an empty expected file, `runner empty echo wrong >&-` exits with 0, so wrong output
     passes. `>/dev/null` is the usual way to silence it, so this should be rare.
4. **The piece of a line that a cut leaves can pass for a right line, so earlier ones are called missing.**
   - Input: "Countdown", "3", "2", "1" and "Go" are expected, and the program is `yes '3 seconds left'`.
   - Right: one hint, about extra lines, as there is if the last expected line is "Go!". NOTES.md says
     that after a cut, lines are only missing before a later right line, and the program prints none.
   - Got: `Line 1: 139 extra lines`, and `Line 140: missing line "Countdown"`. The cut fell just after a "3".
5. **After one very long wrong line, a right line that the cut interrupts is called extra.**
   - Input: "Hi", "Hi" and "Bye" are expected, and the program is
     `sh -c 'seq -s "" 20000 | head -c 65551; printf "\nHi\nBye\n"'`.
   - Right: one hint, about line 1. README.md promises exactly one for one wrong line, unless ignored
     characters caused the cut, and spares a line that could still have become the next expected one.
   - Got: that line as extra, and also `Line 3: extra line "By"`. The cut has to fall in just that line.

### For the owner to decide
README.md or NOTES.md allows each of these, but they could hurt a student or a teacher.
- **Should a program pass if it crashes or never ends?** One that prints the table and then loops gets
  `Stopped: the program ran out of time.`, `Passed.` and exit code 0. A crash passes likewise. A script that
  reads only the exit code can't tell.
- **Should lines be called missing after a crash or the time limit?** With "Hi" and "Bye" expected, a C
  program that calls `puts("Hi")` and then crashes or loops gets `Line 1: 2 missing lines, starting with
  "Hi"`. Its line was still in its own buffer, so the hint sends a beginner to code that's right.
- **Should endless empty lines get their own words?** With `--empty-lines`, `yes ''` gets `Line 65551: too
  many spaces or marks`, though it printed neither. This is NOTES.md's open question.
- **Should a slip on every line be paired better?** Rows 6 to 10 of the table, each with a space or a CR
  at its end, get eight hints such as `"7 x 6 = 42 " should be "7 x 2 = 14"`. Their columns point at
  digits that are right, and not at the space.
- **Should one right line between two slips be spared?** Row 1, five "debug" lines, row 2 and rows 8 to
  10 get six misspellings, of which one says that the right row 2 should be row 7.
- **Should look-alike letters be spelled out?** A Persian kaf gets `"کتاب" should be "كتاب"`, and Persian
  digits fail too, with every allowance on. The student may see no difference.
- **Should lines that are five or more apart count as swapped?** Exchanging rows 2 and 7 gets two
  misspellings. README.md promises one hint for one swap, and only NOTES.md gives the limit of four.
