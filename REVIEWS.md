# Reviews

## 2027-01-07, at eedd71a

### Bugs

Rotations are about one axis, weights are 1, and cameras and edges are added in the order written. Each solve is with `Options { sift: true }`.

**1. When merged surveys bring the same matches twice, sifting keeps wrong edges and turns cameras the wrong way.**

- Input: cameras A to E, which all face the same way, have A→C 0°, A→D 0°, A→E −100°, B→C 0°, B→D 0°, B→E 0°, C→D 60°, C→E 0° and D→E 0°. Add the same survey again on five more cameras, and merge each copy into its original. Adding the nine edges twice, with no merge, gives the same answer.
- Right answer: every camera at 0°, with just the copies of A→E and C→D flagged. The survey alone solves so, and A has four good edges against two wrong ones. README.md has wrong edges win if they outnumber the good ones.
- What it did: one part, with B, C, D and E at −100°. A's four good edges are flagged, and neither copy of A→E is. Every unflagged edge has a residual of 0.
- At a real size: 500 photos are each joined to their 20 nearest, with 1° of noise and 30% of the pairs wrong. They're loaded as two surveys that share 100 photos and the matches among those, and the copies are merged. In 17 of 20 trials, wrong edges ended unflagged, and the worst camera was 37° to 179° out. In one, 77 cameras were over 10° out. With each shared match added just once, all 20 trials were right to about 1°.

**2. Sifting lets fewer wrong edges beat more good ones, and settles ties, depending on the order of the edges.** This needs no repeats, though it may be the same fault as bug 1.

- Input: two cameras have seven edges A→B, of 10°, 11°, 12°, 50°, 52°, 90° and 91°.
  - Right answer: B at 11°, since three edges agree on that and only two on anything else. That's what it gives for the order 90°, 91°, 50°, 52°, 10°, 11°, 12°.
  - What it did: one part, with B at 90.5° and the first five edges flagged.
- Input: two cameras have five edges A→B, of 10°, 11°, 50°, 90° and 91°.
  - Right answer: all five flagged, and both cameras isolated. README.md says that in a tie "the untrusted edges all stay flagged".
  - What it did: one part, with B at 90.5° and just the first three flagged.
- Input, with no pair measured twice: cameras A to F have A→B, A→C, B→C, B→D, C→D, C→E, D→E and E→F of 0°, then D→F and B→F of 60°, then A→F and C→F of 0°.
  - Right answer: F at 0°, by three edges to two.
  - What it did: one part, with F at 60° and its three good edges flagged.

### For the owner to decide

README.md or NOTES.md names each of these gaps. Each gave a wrong answer with no failure.

- **A merge drops an edge that says its two cameras differ.** With A→B 30°, B→C 90° and C→D 40°, as when C is a copy of B turned on its side, D is at 160°. After C is merged into B, D is at 70°, and nothing is flagged. Should that merge be refused, or say what it dropped?
- **An id from another graph is taken for one of this graph's.** That's an easy slip when each survey starts in a graph of its own. Given the second camera of another graph as the duplicate, `merge_camera` merged away this graph's second camera, and an edge with it.
- **A plain solve is weaker once matches are repeated.** Take 500 photos, each joined to its 8 nearest, with 10% of the pairs wrong. Loaded twice and merged, they kept a wrong edge in 3 of 4 trials, with cameras 16° to 59° out. The section on merging doesn't warn of it.
- **A wrong majority, or one wrong trusted edge, wins with every unflagged residual at 0.** Three edges of 50° beat two of 10°, and one trusted edge of 50° beats five. The owner has accepted the first already.

### What else was tried

All of it went through an optimized caller that isn't committed, and found no other bug.

- 24,000 random histories of additions, removals and merges, with half turns, trust, drift and weights up to 10^200 apart. Each solved exactly as a graph built directly did, with its lists in order and every camera at its neighbours' average. None failed or panicked.
- Known answers: 1,200 videos with a false loop closure, 100 robot runs and 60 sets of photos. Sifting missed no wrong edge in them.
- Camera rigs, strips and loops of up to 10,000 cameras, with weights up to 10^12 apart, and grids and complete graphs. All settled. The slowest was sifting a video of 10,000 frames, at 10 to 37 seconds.
- 400,000 merges in five patterns, each in under 0.2 seconds. Merging 20,000 cameras each into the next, so that the edges pile up, takes 6 seconds, which is within the ticket's bound.
