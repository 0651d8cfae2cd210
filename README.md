# Substation Relay Settings Book

An HTTP service where engineers edit shared relay settings, and which checks that the nearest
breaker still trips before its backup. SPEC.md describes it, and NOTES.md lists its rules.
