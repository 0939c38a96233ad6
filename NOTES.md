# Notes

## Open questions
- **Should every edge of a failing cycle be flagged?** SPEC.md says that "edges that lie on failing cycles are flagged", and later only that an edge is flagged "only if" it's on one. The package takes the first at its word, so the good edges that share a cycle with a bad one are left out too. Sparing those that also lie on a passing cycle would keep more data, and would let some bad edges through.
- **What is the residual of an edge between two parts?** Leaving out flagged edges can split a part, and each piece then has its own fixed camera. An angle measured between two pieces would mean nothing, so such an edge's residual is `none`.

## Rules that must always hold
1. Every edge joins two different cameras that are in the graph. Removing a camera removes its edges, and no others.
2. An id goes on meaning the same camera or edge, whatever else is added or removed.
3. Each connected part gets edges − cameras + 1 independent cycles, and each is a closed walk over edges that are in the graph.
4. An edge is flagged exactly when one of those cycles through it exceeds the threshold, and the report names the cycles.
5. A flagged edge never pulls on an orientation.
6. The first camera of each part has the identity orientation.
7. Orientations that haven't settled are never returned: each agrees with the weighted average of its neighbours' estimates.
