# Beginner Output Checker
A library for C that compares a student program's output with the expected text as it runs.
