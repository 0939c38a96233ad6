# Notes

## Open questions
- **Should a frame be left apart when only a long loop's noise makes it a tie?** A video with a true closure, 1° of noise and no drift gets cut somewhere, and noise opens a gap of about 7° there. The frame in the gap has five edges to each side. The rule for ties left it apart in two of five trials, but such a video has to come out in one part. So that frame is joined to both sides when the loop's own noise explains the gap, and is left apart otherwise. The other choice is to always leave it apart, and ask for a drift.

## Rules that must always hold
1. Every edge joins two different cameras that are in the graph. Removing a camera removes its edges, and no others.
2. An id goes on meaning the same camera or edge, whatever else is added or removed.
3. Each connected part gets edges − cameras + 1 independent cycles, and each is a closed walk over edges that are in the graph.
4. An edge is flagged exactly when it's untrusted, a reported cycle through it exceeds its limit, and sifting hasn't cleared it. The report names all such cycles, in the basis and among the later ones.
5. A flagged edge never pulls on an orientation.
6. The first camera of each part has the identity orientation.
7. Orientations that haven't settled are never returned: each camera agrees with the weighted average of its neighbours' estimates, and so does each group of cameras taken as a whole, however far apart the weights are.
8. After sifting, no flagged edge has a residual within the threshold.
9. Drift, trusted edges and sifting are off unless asked for. While they're off, they change no answer and don't slow a solve.
10. After a merge, the graph solves just as if the kept camera had been named in the duplicate's place from the start.
11. A merge leaves every other camera, and every edge that the duplicate wasn't on, as it was. A refused merge changes nothing.
12. After sifting, no camera is outvoted, and nor is any group that unflagged edges tie to the rest of its part through just one pair of cameras. It's outvoted if no trusted edge ties it there, and at least as many of its flagged edges to the rest agree on another place for it as it has unflagged ones.
13. After sifting, an untrusted edge is flagged if it differs from a trusted edge between the same two cameras by more than their cycle's limit, unless its residual is within the threshold.

Rules 4 and 8 come first wherever they clash with 12 or 13.

## Other rules
- A part's first camera is the earliest added of those that remain.
- Cameras, edges, cleared edges, orientations, residuals and parts are listed in the order that they were added, whatever has been removed.
- A pair of cameras can have several edges, in either direction. Two of them make a cycle.
- A weight has to be finite and above zero. An edge with twice the weight counts as two, and weights play no part in flagging or in counting supporters.
- A quaternion is scaled to unit length, and refused if the sum of its parts' squares isn't finite or rounds to zero.
- Removing a camera or an edge that isn't there returns false.
- A merge moves the duplicate's edges to the kept camera, apart from those between the two, which it removes, trusted or not. It isn't refused for them. A moved edge keeps its id, direction, rotation, weight, trust and place in the order, and isn't combined with another.
- After a merge, the duplicate is gone as if it had been removed. The kept camera keeps its id and its own place in the order, even if the duplicate was earlier.
- A merge is refused if the kept camera isn't in the graph, if the duplicate isn't, or if they're the same, in that order. The error says which, and names a missing camera.
- A merge takes time in proportion to the two cameras' edges at most, however large the graph is. That's averaged over the graph's life, since a merge may have to make room in its tables, as `add_edge` may.
- `solve` refuses a threshold that's negative or NaN, a tolerance that isn't above zero, and a drift that's negative or NaN, in that order.
- A cycle of n edges has a limit, which is the larger of the threshold and drift × √n. It fails when its error exceeds that.
- Cycles are chosen to be short, and to avoid the edges of earlier failing cycles. So a different threshold or drift can give a different basis. Trust and sifting can't.
- A trusted edge counts in cycles and averaging like any other. A failing cycle of trusted edges alone flags nothing.
- A plain solve checks one basis, and flags all the untrusted edges of each failing cycle.
- Sifting then flags each untrusted edge that's contradicted: one that differs from a trusted edge between the same two cameras by more than their cycle's limit. Unless it was flagged already, its cycle with the earliest such edge is reported.
- Sifting then checks the unflagged edges by a basis of their own, until a check flags nothing. Of those later cycles, it reports the failing ones that have an untrusted edge.
- Sifting then makes passes, until one changes no flag. A pass averages the unflagged edges, and judges by those orientations and parts. A cleared edge counts with its own weight.
  - A flagged edge whose residual is at most the threshold is cleared. Drift plays no part in clearing.
  - A contradicted edge whose residual is over the threshold is flagged again.
  - The supporters of an edge between two parts are the edges between those parts, itself included, that put one's frame in the other's as it does, to within the threshold.
  - The edge with most supporters there, the earliest on a tie, joins the parts if it has at least two, and more than each edge there that doesn't support it. Its supporters are cleared.
  - Joins go in order of most supporters, then earliest edge. One is skipped if earlier ones have connected its parts. Each turns one part as a whole, to the plain average of where its supporters put it.
  - The joined parts then vote again, with no averaging in between, until a round of votes joins nothing.
- If that changes no flag, the pass looks for what's outvoted (rule 12). A flagged edge agrees with those that ask for the same place to within the threshold. The rivals are the ones that agree with the edge that has most, or with the nearest such edge if there are several.
  - Wins come first, and ties are left for a pass with no wins. Groups go first, by widest margin, and then cameras in order.
  - Each unflagged edge of an outvoted camera or group is flagged, if it's on a shortest cycle with a rival and is on any reported cycle that fails. If it's on none yet and that cycle fails, the cycle is reported.
  - An edge that's on no cycle with a rival stays unflagged, so cameras that only hang from an outvoted one go with it.
  - If an edge is on such cycles but can't be flagged, as when a drift lets them all pass, it stays, and the rivals are cleared beside it.
  - A camera that's left with no unflagged edges joins a part at once if it wins a vote as above, and its neighbours are then counted again. In one pass, each camera can be cut loose once and joined once. Anything else waits for the next pass's votes.
- If nothing is outvoted, the pass looks at each isolated camera whose vote with a part is a tie. Both sides are cleared if they differ by no more than the noise of a shortest cycle through them. That's the root of the summed squares of its unflagged edges' residuals, leaving out any over the threshold.
- No edge is flagged more than 8 times, so that the passes always end. After its eighth, no join or move that needs it is made, so cameras that keep outvoting each other end up apart. It can still be cleared by its residual, and then stays so, even if it's contradicted.
- An edge between two parts has no residual.
- Sifting takes each connected part by itself, counting its flagged edges, and ends with a pass over the whole graph.
- Cycles are numbered through the basis, and then on through the later ones. Those of each part's checks come first, a part at a time, and then those of the passes.
- Each part is averaged by itself. `max_rounds` applies to each part and each averaging separately, and `solve` fails if any of them runs out.
- If the heaviest edges alone leave some edge a quarter turn out or more, two first guesses get up to 8 rounds each, which don't count toward `max_rounds`. Each part goes on from the one with the smaller weighted squared error.
