# Reference Cycle Adviser

Finds the cycles that leak from a reference-counted heap, and proposes which fields to make weak.
