# Pointer Reach Coder
Stores a pointer trace as a few overlapping smooth reaches and small corrections. SPEC.md has the brief, and NOTES.md the rules.
