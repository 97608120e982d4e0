// Compares a student program's output with the expected text as it runs.
