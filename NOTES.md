# Notes
If empty lines are allowed, all their bytes are ignored characters, and they aren't among the lines
that these rules speak of or count, unless a rule says so.

## Rules that must always hold
1. Correct output always passes if it's within the size limit, however it's cut into chunks, and output
   that could still pass is never cut off. Only ignored characters can take it past that limit.
2. A difference that the teacher hasn't allowed never passes. So allowing empty lines forgives nothing
   else, and never joins or splits lines.
3. Allowing more never fails output that passed.
4. Endless output is always cut off, and can't make the library's memory keep growing.
5. A student who fails gets at least one hint, and one who passes gets none. One whose output was cut
   off fails, and isn't told that the rest is missing.
6. One run of up to 12 added or missing lines, with nothing else wrong, is one hint, even where lines
   repeat. It counts the whole run, and starts at the first line where the texts differ, so for one
   missing line among distinct lines it points at that line. Output that the added lines or ignored
   characters get cut off is exempt.
7. A hint, once given, is never changed or withdrawn.
8. An empty line that's allowed is never called missing, extra, swapped or misspelled, or counted among
   the lines that are.
9. Closing the runner's streams, pausing it or reading its hints slowly never fails correct output, or
   passes wrong output.
10. A program that never ends is stopped.

## Other rules
SPEC.md and README.md give the rest.

### Lines and characters
- A line ends at LF. A CR is part of its line, and output needn't be valid UTF-8. Each invalid byte is
  a character of its own, so the two halves of a letter with a mark between them aren't that letter.
- If only ignored characters follow the last newline, they're an empty line.
- In a run of spaces and tabs that counts as one space, the first counts and the rest are ignored.
- The Persian digits, U+06F0 to U+06F9, don't count as Arabic-Indic ones.

### Which hints are given
- Consecutive missing lines are one hint, and so are consecutive extra ones.
- Two lines are only swapped if those between them are right. A line that has only moved is missing in
  one place and extra in another.
- Right lines between slips are recognized at any distance, by the lines that both texts have just
  once in that stretch. Two of those in a run of matching lines are trusted, unless more are in another
  order. One alone may be taken to match by chance, if it has extra lines on one side and missing ones
  on the other. A line that was printed more than once there still counts, if one of its places fits
  best. Best is beside another right line, and worst is standing in for another line among right ones.
- If a program with a slip goes over two or more right lines again, and gets no further, they're right
  the first time and extra the second. That's only looked for once it has printed more lines since the
  slip than before it, and not if one run of extra lines explains it all. Likewise, two or more right
  lines that come straight after a slip, and are printed twice in a row, are extra the second time.
- A wrong line is misspelled if it resembles the expected one, or if wrong lines stand in for expected
  ones one for one. Otherwise the one is extra and the other missing.
- Lines resemble each other if they share 60% of their first 160 bytes' characters, or all but their
  numbers. The likest line shares the highest whole percentage. Those bytes are counted as written,
  unless anything but digits and empty lines is allowed, and then without the allowed differences.
- A wrong last newline is a slip of its own, unless the last line is missing or extra, or a cut came
  before it. A line that was cut off isn't blamed for lacking one.
- Hints arrive once four lines, of which three differ, have fitted the expected text in just one place
  nearby, and no other reading as one wrong line, one swap or one run of up to 12 lines still fits.
  Otherwise they arrive at the end. The search for the place never stops, however long the run.
- With several slips among repeating lines, such a reading is preferred to the first place that
  fitted if it explains more of the output, and no less of the expected text.

### What a hint says
- A swap's distance is counted in the output, and includes empty lines.
- Where empty lines are allowed, missing lines belong just before the next printed line that isn't
  empty, or if there's none, just after the last. Extra lines are placed in the expected text likewise.
- When a hint's line loses the spaces that are ignored at its end, ignored marks among them stay.
- A hint about the size limit counts a newline as part of the line that it ends, and may name an empty
  line. Its expected line is the one that was due.
- A message quotes at most 60 characters of a line. If the marks after a misspelling's column would fall
  past those, the quote begins nearer to the column.
- A quote spells out invalid bytes, control characters, characters that Unicode says are invisible, and
  every space but the ordinary one.

### Cutting off
- Repetition is looked for only past twice the expected text's size, in blocks of 2,048 bytes. A block
  repeats if it's a cycle of at most 512 bytes. If such a block gets output cut off on the first byte
  past the size limit, the signal is repeating.
- Output has gone wrong if no more bytes could make it correct, however many there were room for. A
  character isn't judged while its bytes are still arriving.
- Spaces that could only be ignored if the line ended there are wrong in a line that stops short. So
  endless spaces there are cut off as repeating, and the line is misspelled.
- An interrupted line that could have become the next is spared even if the cut came inside a character.
  Wrong lines just before it may be taken as extra, or as standing in for expected ones one for one.
- A cut doesn't count as the text's end, so a lone wrong line just before one gets a best guess.

### The runner
- It counts a program as still running while a process that it started holds its output open. Ending
  the runner, as by Ctrl-C, stops the program's process group too.
- Pausing the runner doesn't pause the program, which can't be stopped until the runner goes on. A pause
  costs the program about a millisecond.
- If the reader of the runner's output has gone, a hint that comes while the program is running ends
  the runner by SIGPIPE. Otherwise its exit code still gives the verdict.
- It gives at most one reason for an end. A cut comes before a crash, and a crash before running out of
  time. An exit code is never a crash.
