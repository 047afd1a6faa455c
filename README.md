# Where the Day Went
A timesheet helper for the terminal. SPEC.md says what it's to do.
