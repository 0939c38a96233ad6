# Notes

## Open questions
- **Should the cycles be checked again once the flagged edges are left out?** SPEC.md walks one basis, so the package does. Wrong edges that agree with each other can then get through. If five matches close a video into a loop, and all are 60° out, just one cycle fails. The other four matches stay, and bend the answer by 58° with no residual over 3°. Walking what's left until no cycle fails would catch them, but would report more cycles than a basis has, and flag more good edges.
- **Should every edge of a failing cycle be flagged?** SPEC.md says that "edges that lie on failing cycles are flagged", and later only that an edge is flagged "only if" it's on one. The package takes the first at its word, so the good edges that share a cycle with a bad one are left out too. Sparing those that also lie on a passing cycle would keep more data, and would let some bad edges through. Among 10,000 cameras with 100,000 edges, 2% of wrong edges get 12% flagged, 10% get 58%, and 30% get 99%.
- **What is the residual of an edge between two parts?** Leaving out flagged edges can split a part, and each piece then has its own fixed camera. An angle measured between two pieces would mean nothing, so such an edge has no entry in `residuals`.
- **Should the threshold grow with a cycle's length?** SPEC.md speaks of one threshold, so it doesn't. A long loop whose honest drift exceeds it has all its edges flagged, as one of 10,000 cameras with 0.1° of noise on each edge does.
- **How large a graph has to be fast?** SPEC.md gives no sizes, and README.md lists the shapes whose time grows with the square of their size. Long, thin graphs would need a multilevel solver. Cameras that share two references would need a search that accepts longer cycles.
- **Should `solve` return its best answer when the rounds run out?** It fails, by rule 7. Where errors add up to whole turns, a range of answers can fit almost equally well, and 100,000 rounds may not settle at the default tolerance.

## Rules that must always hold
1. Every edge joins two different cameras that are in the graph. Removing a camera removes its edges, and no others.
2. An id goes on meaning the same camera or edge, whatever else is added or removed.
3. Each connected part gets edges − cameras + 1 independent cycles, and each is a closed walk over edges that are in the graph.
4. An edge is flagged exactly when one of those cycles through it exceeds the threshold, and the report names the cycles.
5. A flagged edge never pulls on an orientation.
6. The first camera of each part has the identity orientation.
7. Orientations that haven't settled are never returned: each camera agrees with the weighted average of its neighbours' estimates, and so does each group of cameras taken as a whole, however far apart the weights are.

## Other rules
- A part's first camera is the earliest added of those that remain.
- Cameras, edges, orientations, residuals and parts are listed in the order that they were added, whatever has been removed.
- A pair of cameras can have several edges, in either direction. Two of them make a cycle.
- A weight has to be finite and above zero. An edge with twice the weight counts as two, and weights play no part in flagging.
- A quaternion is scaled to unit length, and refused if the sum of its parts' squares isn't finite or rounds to zero.
- Removing a camera or an edge that isn't there returns false.
- `solve` refuses a threshold that's negative or NaN, and a tolerance that isn't above zero.
- Cycles are chosen to be short, and to avoid the edges of earlier failing cycles. So a different threshold can give a different basis.
- If the heaviest edges alone leave some edge a quarter turn out or more, two first guesses get up to 8 rounds each, which don't count toward `max_rounds`. Each part goes on from the one with the smaller weighted squared error.
