# Notes on Untouched Strings

A cooperative game for two to four friends, served over TCP. SPEC.md describes it.
