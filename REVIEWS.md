# Reviews

## 2027-01-07, at eedd71a

### Bugs

Rotations are about one axis, weights are 1, and cameras and edges are added in the order written. Each solve is with `Options { sift: true }`.

**1. When merged surveys bring the same matches twice, sifting keeps wrong edges and turns cameras the wrong way.**

- Input: cameras A to E, which all face the same way, have A→C 0°, A→D 0°, A→E −100°, B→C 0°, B→D 0°, B→E 0°, C→D 60°, C→E 0° and D→E 0°. Add the same survey again on five more cameras, and merge each copy into its original. Adding the nine edges twice, with no merge, gives the same answer.
- Right answer: every camera at 0°, with just the copies of A→E and C→D flagged. The survey alone solves so, and A has four good edges against two wrong ones. README.md has wrong edges win if they outnumber the good ones.
- What it did: one part, with B, C, D and E at −100°. A's four good edges are flagged, and neither copy of A→E is. Every unflagged edge has a residual of 0.
- At a real size: 500 photos are each joined to their 20 nearest, with 1° of noise and 30% of the pairs wrong. They're loaded as two surveys that share 100 photos and the matches among those, and the copies are merged. In 17 of 20 trials, wrong edges ended unflagged, and the worst camera was 37° to 179° out. In one, 77 cameras were over 10° out. With each shared match added just once, all 20 trials were right to about 1°.

**2. Sifting lets fewer wrong edges beat more good ones, and settles ties, depending on the order of the edges.** This needs no repeats, though it may be the same fault as bug 1.

- Input: two cameras have seven edges A→B, of 10°, 11°, 12°, 50°, 52°, 90° and 91°.
  - Right answer: B at 11°, since three edges agree on that and only two on anything else. That's what it gives for the order 90°, 91°, 50°, 52°, 10°, 11°, 12°.
  - What it did: one part, with B at 90.5° and the first five edges flagged.
- Input: two cameras have five edges A→B, of 10°, 11°, 50°, 90° and 91°.
  - Right answer: all five flagged, and both cameras isolated. README.md says that in a tie "the untrusted edges all stay flagged".
  - What it did: one part, with B at 90.5° and just the first three flagged.
- Input, with no pair measured twice: cameras A to F have A→B, A→C, B→C, B→D, C→D, C→E, D→E and E→F of 0°, then D→F and B→F of 60°, then A→F and C→F of 0°.
  - Right answer: F at 0°, by three edges to two.
  - What it did: one part, with F at 60° and its three good edges flagged.

### For the owner to decide

README.md or NOTES.md names each of these gaps. Each gave a wrong answer with no failure.

- **A merge drops an edge that says its two cameras differ.** With A→B 30°, B→C 90° and C→D 40°, as when C is a copy of B turned on its side, D is at 160°. After C is merged into B, D is at 70°, and nothing is flagged. Should that merge be refused, or say what it dropped?
- **An id from another graph is taken for one of this graph's.** That's an easy slip when each survey starts in a graph of its own. Given the second camera of another graph as the duplicate, `merge_camera` merged away this graph's second camera, and an edge with it.
- **A plain solve is weaker once matches are repeated.** Take 500 photos, each joined to its 8 nearest, with 10% of the pairs wrong. Loaded twice and merged, they kept a wrong edge in 3 of 4 trials, with cameras 16° to 59° out. The section on merging doesn't warn of it.
- **A wrong majority, or one wrong trusted edge, wins with every unflagged residual at 0.** Three edges of 50° beat two of 10°, and one trusted edge of 50° beats five. The owner has accepted the first already.

### What else was tried

All of it went through an optimized caller that isn't committed, and found no other bug.

- 24,000 random histories of additions, removals and merges, with half turns, trust, drift and weights up to 10^200 apart. Each solved exactly as a graph built directly did, with its lists in order and every camera at its neighbours' average. None failed or panicked.
- Known answers: 1,200 videos with a false loop closure, 100 robot runs and 60 sets of photos. Sifting missed no wrong edge in them.
- Camera rigs, strips and loops of up to 10,000 cameras, with weights up to 10^12 apart, and grids and complete graphs. All settled. The slowest was sifting a video of 10,000 frames, at 10 to 37 seconds.
- 400,000 merges in five patterns, each in under 0.2 seconds. Merging 20,000 cameras each into the next, so that the edges pile up, takes 6 seconds, which is within the ticket's bound.

## 2027-01-07, at 6c0a2cc

This review looked where the one above didn't. The code hasn't changed, so the two bugs above are still open.

### Bugs

**3. Sifting a video with a loop closure can take over ten minutes, where seconds would do.**

- Input: 10,000 cameras, numbered from 0. Rotations are about one axis, and weights are 1. For each a in turn, add a→b for b from a + 1 to a + 5, where there is such a camera, of 0.01° × ((a + b) mod 3 − 1). Then add a false loop closure of 20 matches, i→9,980 + i of 60° for i from 0 to 19. Solve with `Options { sift: true }`, in a program from `stet build`.
- Right answer: one in seconds. A plain solve of this graph takes 1.5 seconds, and sifting takes 1.9 if the closure has 14 matches. README.md gives about 3 seconds for a loop of this size, and says that the time of long, thin graphs grows with the square of their length.
- What it did: it took 631 seconds. The time grows with the cube of the length: 0.9 seconds for 1,250 frames, 7 for 2,500 and 71 for 5,000. The closure then wins by 20 edges to 15, as README.md allows.
- It takes little to set off. With 0.05° of random noise, 2,000 frames take 8 seconds with 15 matches, against 0.1 with 14. If each frame is joined to the next three, six matches are enough.
- It needs no wrong edge. With 5,000 frames, 1° of random noise, a true closure of 20 matches and no drift, sifting took 120 to 160 seconds in 3 of 5 trials, and under 3 in the others. README.md advises a drift there, which did cure it at 2,000 frames, but doesn't warn of the time.

### For the owner to decide

README.md or NOTES.md names the rule behind each of the first three, and nothing names the last two.

- **Sifting can lose a whole video that a plain solve keeps.** A loop of 2,000 frames, each joined to the next five, has 1° of noise and no wrong edge. A plain solve gives one part. Sifting with no drift flagged all 10,000 edges and left every camera isolated, in both trials. A drift of 3° gives one part.
- **Two wrong edges can win a vote that's held too early, even in a tiny graph.** Cameras 0 to 9 are each joined to the next two by 0°, and then have 2→7 and 3→8 of 60°. Sifting clears both wrong edges, flags five good ones, isolates camera 5, and puts cameras 6 to 9 at 60°. Leaving out just the two would fit all the rest exactly. Bug 2's fix may not cover this, since it's the rule that a join is never undone.
- **Errors that creep are never flagged, even against a trusted edge.** Two cameras have a trusted edge of 0°, and then edges of 4°, 8° and so on to 40°, as from a mount that's slipping. Each is compared only with the one before. Sifting flags nothing and puts the second camera at 20°, though the residuals do reach 20°. Should sifting flag an edge for its residual?
- **A long false closure on trusted odometry takes gigabytes.** A chain of 50,000 poses has 2,000 matches from its first poses to its last, all wrong by the same 60°. Sifting gets it right in 21 seconds, but peaks at 4.4 GB, and `later_cycles` has 96 million steps. 20,000 poses with 1,000 such matches take 0.9 GB. README.md says nothing about memory.
- **Separate parts slow each other down.** A loop of 10,000 frames solves in 4 seconds, and a chain of 100,000 in 0.1. In one graph, with no edge between them, they take 29.

### What else was tried

All of it went through an optimized caller that isn't committed, and found no other bug.

- README.md's example, in a new project made with `stet add`. It prints what README.md says.
- 5,000 graphs of 4 to 12 cameras with one wrong edge, in random order and direction, with weights and trust. Sifting flagged just that edge in every one.
- 1,500 videos with a false closure somewhere along them, of fewer matches than there are good edges against it. Sifting was right in all but one, which is the early vote above.
- 600 videos with up to six false closures about random axes, with and without sifting. All settled.
- 300 loops and grids with weights up to 10^24 apart. Tolerances of 1e-2 and 1e-4 gave answers within three tolerances of the default's. At 1e-12, two with the widest weights failed with `:not_converged`, and the rest agreed.
- Robots on a street grid with up to 50,000 poses, lone loops of 20,000 with 1° of noise, a chain of 50,000 tied to one reference camera, cameras tied only to 2, 3 or 10 anchors, and wrong edges at an infinite threshold. All settled, each in under 20 seconds.
- Quaternions with lengths from 1e-170 to 1e155, and turns of nearly nothing, half a turn and a whole turn. Each was solved, or refused as NOTES.md says.
