# Notes

## Open questions
- **What else may a teacher allow?** SPEC.md names only Arabic-Indic digits, so that's the one
  allowance. Case, spaces, CR LF and a forgotten last newline all fail.
- **Do Persian digits (U+06F0 to U+06F9) count as Arabic-Indic?** Not here. Only U+0660 to U+0669
  do, since allowing too much would pass wrong output.

## Rules that must always hold
1. Correct output always passes, however it's cut into chunks.
2. A difference that the teacher hasn't allowed never passes.
3. One missing line among distinct lines produces one hint, which points at that line.
4. Endless output can't make the library's memory keep growing.
5. Endless output is always cut off, and output that could still be correct never is.
6. A student who fails gets at least one hint, and one who passes gets none.
