# Notes

## Open questions about the spec
- **May a change free an object that's still reachable, if the trace never uses it again?** The spec
  only protects an object up to its last use, so it may. But a longer run might have used it, so the
  search prefers changes that don't, and the report warns when the advice does.
- **What's a use?** Every line that names the object, including a store into it, a store of it and
  the drop of a hold. The program must have had a valid pointer for each of those.
- **What's one ring, where cycles overlap?** A largest set of stranded objects that all hold one
  another, directly or not. Listing every cycle through such a set could take forever.
- **Must the advice be the best possible?** The spec asks for a short list, and finding the best one
  is NP-hard, so the search is a heuristic.

## Rules that must always hold
1. If I make all the proposed changes, no object is freed before its last use in the trace.
2. The bytes that I'm promised are exactly what a replay with those changes recovers.
3. Every ring that still leaks after the changes is listed, with a path that really goes around it.
4. Rings are grouped together exactly when they're made of the same fields.
5. I'm never asked for a change that I could leave out and recover the same leaked bytes.
6. A trace that's malformed, or already uses a freed object, gets an error with its line, and no
   advice.
