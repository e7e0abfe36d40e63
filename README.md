# Ballots Enough to Stop

Builds a stopping table for hand-checking randomly drawn postal ballots. SPEC.md describes it.
