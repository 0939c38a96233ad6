# Notes

## Rules that must always hold
1. Every edge joins two different cameras that are in the graph. Removing a camera removes its edges, and no others.
2. An id goes on meaning the same camera or edge, whatever else is added or removed.
3. After a merge, the graph solves just as if the kept camera had been named in the duplicate's place from the start. Every other camera, and every edge that the duplicate wasn't on, is as it was. A refused merge changes nothing.
4. Each connected part gets edges − cameras + 1 independent cycles, and each is a closed walk over edges that are in the graph.
5. An edge is flagged exactly when it's untrusted, a reported cycle through it exceeds its limit, and sifting hasn't cleared it. The report names all such cycles, in the basis and among the later ones.
6. A flagged edge never pulls on an orientation.
7. Each part's fixed camera is the earliest added of those that remain, and has the identity orientation.
8. Orientations that haven't settled are never returned: each camera agrees with the weighted average of its neighbours' estimates, and so does each group of cameras taken as a whole, however far apart the weights are.
9. After sifting, no flagged edge has a residual within the threshold.
10. After sifting, no camera or group is outvoted, and each contradicted edge is flagged unless its residual is within the threshold. README.md defines both terms. Rules 5 and 9 come first wherever they clash with this one.

## Other rules

### Graphs
- A pair of cameras can have several edges, in either direction. Two of them make a cycle.
- A weight has to be finite and above zero. An edge with twice the weight counts as two in averaging, even if it was once flagged, and weights play no part in flagging.
- A quaternion is scaled to unit length, and refused if the sum of its parts' squares isn't finite or rounds to zero.
- `add_edge` refuses an unknown `from`, an unknown `to`, the same camera twice, a bad rotation and a bad weight, in that order.
- Removing a camera or an edge that isn't there returns false.

### Solving
- `solve` refuses a threshold that's negative or NaN, a tolerance that isn't above zero, and a drift that's negative or NaN, in that order. With valid options and a `max_rounds` of 0 it always fails with `:not_converged`, even if there are no edges.
- Cycles are chosen to be short, and to avoid the edges of earlier failing cycles. So a different threshold or drift can give a different basis.
- If the heaviest edges alone leave any edge a quarter turn out or more, every part that's being averaged gets a second first guess. The two get up to 8 rounds each, which don't count toward `max_rounds`, and the part goes on from the one with the smaller weighted squared error.

### Sifting's checks
- Sifting takes each connected part by itself, counting its flagged edges, and ends with passes over the whole graph. So the later cycles of each part's checks come first, a part at a time, and then those of the passes.
- A contradicted edge's cycle with the earliest trusted edge that contradicts it is reported, unless the edge was flagged already.
- Of the cycles of each later check, just the failing ones that have an untrusted edge are reported.

### Sifting's passes
A pass averages the unflagged edges, and judges by those orientations and parts. It takes these three steps in order, and ends after the first that changes a flag.

1. It clears the edges that fit, flags each contradicted edge again if its residual is over the threshold, and joins parts. Drift plays no part in clearing.
   - If several edges between two parts have most supporters and support each other, the earliest wins.
   - Joins go in order of most supporters, then earliest edge. One is skipped if earlier ones have connected its parts. Each turns one part as a whole, to the plain average of where its supporters put it.
   - The joined parts then vote again, with no averaging in between, until a round of votes joins nothing.
2. It cuts loose what's outvoted.
   - The rivals of a camera or group are its flagged edges that ask for the same place, to within the threshold, as the one with most supporters. If several have most, that's the one that asks for the least turn. Its margin is how many more rivals it has than unflagged edges.
   - Wins come first, and ties are left for a pass with no wins. Groups go first, by widest margin, and then cameras in order. One waits for the next pass if a rival that it needs has been used against another group, or if an earlier cut has parted that rival's cameras.
   - Each of its unflagged edges is flagged, if it's on a shortest cycle with a rival and is on any reported cycle that fails. If it's on none yet and that cycle fails, the cycle is reported.
   - An edge that's on no cycle with a rival stays unflagged, so cameras that only hang from an outvoted one go with it. If an edge is on such a cycle but can't be flagged, the rivals are cleared beside it.
   - A camera with no unflagged edges is loose. It joins a part at once if it wins a vote as in step 1, and its neighbours are then counted again. In one pass, each camera can be cut loose once and joined once. Anything else waits for the next pass's votes.
3. It closes gaps in loops. A loose camera whose vote with a part is a tie is joined to both sides, if they differ by no more than the noise of a shortest cycle through them. That noise is the root of the summed squares of the residuals of the cycle's unflagged edges, leaving out any over the threshold.

Once an edge has been flagged 8 times, no join or move that needs it is made. It can still be cleared by its residual, and then stays so.
