# Retries Across Leaders

A replicated log with client sessions, on a simulated network. SPEC.md describes it, and NOTES.md
lists the rules that it has to keep.
