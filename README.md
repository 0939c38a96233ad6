# rotationgraph

This package works out which way each camera faces, from noisy measurements of how pairs of cameras are rotated relative to each other. It's meant for photogrammetry and robot mapping, where the measurements disagree and some are simply wrong.

The cameras and measurements make a graph, with an edge for each measurement. The rotations around any cycle should compose to no rotation, and a cycle *fails* if they're too far from that. The package checks a basis of the cycles, *flags* the edges of those that fail, and averages the rest into one orientation for each camera.

## A first solve

Add the package to your project with `stet add PATH/TO/rotationgraph vision/rotationgraph`. Then save this program as src/main.stet, and run it with `stet run src/main.stet`.

```stet
import extra/space { Quat }
import vectors { vec3 }
import vision/rotationgraph { Graph, Options, Rotation }

fn turn(degrees: F64) -> Rotation {
  Quat.from_rotation_vector(vec3(0.0, 0.0, degrees.to_radians()))
}

fn main() {
  var graph = Graph.new()
  a = graph.add_camera()
  b = graph.add_camera()
  c = graph.add_camera()
  graph.add_edge(a, b, turn(30.0))
  graph.add_edge(b, c, turn(31.0))
  graph.add_edge(a, c, turn(60.0), weight: 2.0)

  solution = graph.solve(Options { threshold: 3.0.to_radians() })
  for _, orientation in solution.orientations {
    Console.print(orientation.to_rotation_vector().z.to_degrees().to_fixed(1))
  }

  Console.print("{solution.outliers.size} flagged, {solution.isolated_cameras().size} isolated")
}
```

It prints each camera's angle in degrees, and then what was left out:

```text
0.0
29.6
60.2
0 flagged, 0 isolated
```

The package's angles are in radians, and a `Rotation` is extra/space's `Quat<F64>`. `add_edge(from, to, rotation)` says that `to`'s orientation is `from`'s `.times(rotation)`.

Cameras that unflagged edges connect make a *part*. The earliest camera of each part is held fixed, and an orientation rotates vectors from its own camera's frame into that camera's. Orientations in different parts can't be compared, and flagging can split a graph, so always look at `solution.parts`.

### When to sift

Solve with `Options { sift: true }` if some of your edges may be wrong, as [demo/main.stet](demo/main.stet) does. Sifting takes longer, but it finds more of the wrong edges, and gets good ones back. A plain solve has three weaknesses:

- It flags every edge of a failing cycle, so one wrong edge takes a few good ones with it.
- Wrong edges that agree with each other, such as several matches of one false loop closure, may be flagged only in part, so that the rest bend the answer.
- Repeated matches weaken it. With 500 photos, each matched with its 8 nearest and 10% wrong, adding every match twice left wrong edges unflagged in 14 of 20 trials. Sifting left none.

If you know that an edge is right, as with odometry, add it with `is_trusted: true`, whether or not you sift. It counts in cycles and averaging like any other, but is never flagged, so the blame falls on the rest of its cycles. A wrong one bends the answer, and can get good edges flagged.

### When to set a drift

Set `drift` if your graph has long loops, as a video or a robot's route does, or they can fail from noise alone.

Honest noise adds up around a cycle, to about one edge's noise times the square root of the number of edges. So set `drift` to two or three times the root mean square error of a good edge. With 0.3° of noise, a loop of 500 is out by about 7°, and a drift of 0.6° gives it a limit of 13°. A higher drift lets larger mistakes through on long loops. A steady bias grows faster than noise does, so allow for what it gathers on your longest loop.

Long loops need a drift even when sifting, and more so. Each later check has fewer edges to close its cycles by, so they get longer, and without a drift they fail from noise alone. Clearing may not undo that: a loop that's flagged whole falls into pieces with just one edge between each two, which can't join them, and a closure across a long trusted stretch can have a residual over the threshold. Sifting can even lose a video that a plain solve keeps whole. On a loop of 2,000 frames, each joined to the next five with 1° of noise, it flagged every edge in three of four trials. With a drift of 3°, it flagged none.

## Options and results

| `Options` | Default | Meaning |
|-|-|-|
| `threshold` | 5° | A cycle fails if its error is more than this, unless `drift` allows it. Set it above the noise that a short cycle gathers, or to infinity to flag nothing. |
| `tolerance` | 1e-9 | Averaging ends once a round moves every camera by less than this. |
| `max_rounds` | 1000 | `solve` fails with `:not_converged` if any one averaging of any part takes more than this many. Ordinary graphs take fewer than 30. One whose errors add up to whole turns can take thousands, or need a looser `tolerance`. One whose weights are 10^24 apart may not settle to a tolerance of 1e-12. |
| `drift` | 0 | A cycle of n edges has a limit, which is the larger of `threshold` and `drift` × √n. It fails if its error is more than that. |
| `sift` | false | If this is true, `solve` checks the unflagged edges again, clears the flagged ones that agree with the rest, and moves cameras that are outvoted. |

| `Solution` | What it has |
|-|-|
| `orientations` | One for each camera. |
| `residuals` | The angle between each edge and the orientations. A flagged edge has none if its cameras end up in different parts. |
| `cycles` | The basis, with each cycle's steps, error and limit. Sifting doesn't change it. |
| `later_cycles` | The other failing cycles that sifting flagged something by. |
| `outliers` | Each edge that ends up flagged, with the positions of the failing cycles that it's on. They're in the order that the reported cycles first reach them. |
| `cycle_at(position)` | The cycle at such a position. They count through `cycles`, and on through `later_cycles`. |
| `cleared` | The untrusted edges on failing cycles that sifting leaves unflagged, in the order that they were added. |
| `parts` | The connected parts without the flagged edges, each with its fixed camera. Orientations in different parts can't be compared. |
| `isolated_cameras()` | The cameras that are in parts of their own. |

Orientations, residuals and parts are listed in the order that their cameras or edges were added, whatever has been removed.

## Changing a graph

A `Graph` also has `remove_camera`, `remove_edge` and `merge_camera`. You can read it with `has_camera` and `edge`, and `cameras` and `edges` list its ids in the order that they were added. An id only has a meaning in the graph that made it, and in its copies. One from another graph may be taken for one of this graph's with no error, so load all your surveys into one graph.

If the same photo got in twice, as when two surveys share some shots, merge one copy into the other:

```stet
graph.merge_camera(duplicate, into: kept)
```

The graph then solves as if `kept` had been named in the duplicate's place from the start.

- The duplicate's edges move to `kept`. Each keeps its id, direction, rotation, weight, trust and place in the order. If both cameras had edges to a third, those stay separate. That repeats matches, so sift after merging.
- Any edge between the two cameras is removed, even a trusted one, since an edge can't join a camera to itself. Its id then finds nothing, and its rotation isn't checked. So if one copy was turned on its side, the cameras beyond it can end up a quarter turn out, with nothing flagged.
- The duplicate is gone, as if it had been removed. `kept` keeps its id and its own place in the order, so merging away a part's first camera can change which one is fixed.
- It fails with `:unknown_kept(kept)`, `:unknown_duplicate(duplicate)` or `:same_camera`, checked in that order, and then changes nothing.

## How sifting decides

Sifting first flags each edge that a trusted one contradicts, and checks the unflagged edges by a basis of their own, until a check flags nothing. It then revises the flags in passes, until a pass changes none. [NOTES.md](NOTES.md) has the exact steps.

- An edge whose residual is at most the threshold is cleared.
- An edge between two parts says how one sits in the other, and its supporters are the edges between them that say the same to within the threshold, itself included. The one with most supporters joins the parts, if it has at least two, and more than each edge there that doesn't support it. Its supporters are cleared. Weights have no say in this.
- Nothing is left outvoted, whatever order the edges were added in. That applies to each camera, and to each group that unflagged edges tie to the rest of its part through just one pair of cameras. It's outvoted if no trusted edge ties it there, and at least as many of its flagged edges to the rest agree on another place for it as it has unflagged ones. It then goes where most of those edges agree, and on a tie it's left apart.
- An untrusted edge is contradicted if it differs from a trusted edge between the same two cameras by more than their cycle's limit. It ends up flagged, unless its residual is within the threshold.

### What it can get wrong

Some input can't settle who is wrong, and then the rules above decide:

- In a tie, or on a lone loop that fails, the untrusted edges all stay flagged, and the graph may stay in pieces. The exception is a camera whose two places differ by no more than the noise around a long loop, which is joined to both.
- If more wrong edges agree than there are good ones against them, the wrong ones win. A repeated match counts each time that it's added. A false closure of 20 matches beats a video that has 15 edges across any point, and the frame at the break is then isolated.
- One wrong trusted edge beats any number of good ones. As with a wrong majority, every unflagged edge can then have a residual of zero.
- A group that's tied on through several pairs of cameras isn't counted as a whole, so it may stay where a few wrong edges put it. Among ten frames that are each joined to the next two, two wrong edges that agree can turn the last four frames, and get five good edges flagged. Distrust a stretch that has many more flagged edges than the rest.
- Errors that creep from edge to edge, as from a slipping mount, are only sure to be caught where a trusted edge joins the same two cameras.
- An edge is only flagged if a cycle through it fails. If an outvoted edge has no such cycle, as when a drift allows the difference, it's averaged with the edges against it.
- No edge is flagged more than 8 times. So cameras that keep outvoting each other end up apart, and a contradicted edge that only fits the answer while it's flagged ends up cleared.
- Clearing grows from what flagging left, and stalls if that's too little. Of 10,000 cameras with 100,000 random edges, most stayed apart when 40% of the edges were wrong. In a graph ten times the size, 30% was enough. So look at `parts`.
- A bad edge that's on no cycle can't be detected.

## Accuracy and speed

How near the orientations come to the truth depends on the noise and on the graph's shape, and small residuals don't show it. Along a chain, the error grows with the square root of the length: 100,000 cameras with 0.01° of noise on each edge drift by 2° or 3°, and every residual is zero.

Where errors add up to half a turn or more, several answers can have each camera at its neighbours' average. `solve` tries two first guesses on such graphs, and keeps the one that fits better. That needn't be the best of all, so distrust an answer in which unflagged edges have large residuals.

10,000 cameras with 100,000 edges among them at random take under a second. Long, thin graphs are the slowest, and their time grows with the square of their length: a loop of 10,000 video frames, each joined to the next five, takes about 3 seconds, and one of 20,000 about 18. A chain of 10,000 with some of its edges measured several times can take 10. The time also grows with the square where every camera is joined only to the same two, and 40,000 of those take about 7 seconds.

Each part is averaged by itself. So a graph of separate parts takes about as long as they do apart, though sifting averages each of them once more.

Sifting walks a basis for each check, and averages once for each pass. The 10,000 cameras with 100,000 random edges take about 2 seconds if 30% of the edges are wrong, and about seven times as long if every match comes twice. A video's time grows with the square of its length here too, and 5,000 frames with a false closure take a second or two, while 10,000 can take over half a minute. A vote takes time with the square of the number of edges between its two parts, and one among 50,000 takes about 3 seconds.

Long failing cycles take memory, since each is reported with all its steps. Sifting 20,000 poses on trusted odometry with 1,000 false closures peaks at 0.9 GB, and 50,000 with 2,000 at 4.4 GB.

A merge takes time in proportion to the duplicate's edges, apart from now and then making room in the graph's tables, as `add_edge` does. 50,000 merges between two chains take about 10 ms. But merging 20,000 cameras each into the next, so that their edges pile up, takes 6 to 8 seconds. A development build is far slower at adding, removing and merging in a large graph, so time them with `stet build`.

## What's proved

The compiler proves these rules for every input. These hold of every graph:

- Every edge joins two different cameras that are present. `add_edge` refuses an edge just when it breaks that rule, or its rotation or weight is invalid. A refusal changes nothing.
- Removing a camera removes its edges. Apart from that, an addition or a removal leaves every other camera and edge as it was.
- `merge_camera` refuses exactly the merges above, each with its own error, and then changes nothing. It can't panic, short of running out of memory.
- A merge removes the duplicate and any edges between the two cameras. The duplicate's other edges get the kept camera in its place, and keep their ids, directions, rotations, weights and trust. Every other camera and edge is left as it was. That the edges keep their order, and that the graph then solves as if the kept camera had been named from the start, is only tested.
- `cameras()` lists the cameras in the order that they were added, whatever has been removed or merged.

These hold of each solution, in the terms that [rules.stet](rules.stet) defines:

- Each connected part, counting its flagged edges, gets edges − cameras + 1 basis cycles. They're independent: each has an edge that no earlier one has, and crosses it just once.
- Every cycle, in the basis or from sifting, is a closed walk over edges that are present.
- A cycle's error is the angle of the product of its edges' rotations, and its limit is the larger of the threshold and drift × √n.
- An edge is flagged exactly when it's untrusted, isn't listed as cleared, and is on a reported cycle whose error exceeds its limit. It's listed with exactly those cycles.
- Each cleared edge is untrusted and on a reported cycle that exceeds its limit. They're listed in the order of `edges()`. Without sifting, there are no cleared edges and no later cycles.
- After sifting, no flagged edge has a residual within the threshold.
- Each camera is in exactly one of `parts`, with just the cameras that unflagged edges connect it to. A part's fixed camera is its earliest, and gets exactly the identity.
- Just the cameras that are present get orientations. They come from the averaging, which is given each unflagged edge once, with its own rotation and weight, and no flagged one. That its answer is the right average is only tested.
- An edge has a residual exactly when unflagged edges connect its cameras, and that's the angle between its rotation and the orientations that are returned.

Two steps in a pass of sifting are proved:

- Of the flagged edges within a part, it clears exactly those whose residuals are at most the threshold.
- Given the edges between two parts and which support which, it picks the one with most supporters, the earliest on a tie. It picks none unless that one has at least two, and more than each edge that doesn't support it.

Sifting's other steps are only tested. Those are finding the contradicted edges, running the later checks and choosing which of their cycles to report, finding an edge's supporters, making the joins, and finding and moving what's outvoted.

These hold of `solve` itself:

- It always ends, with or without sifting.
- It refuses exactly the thresholds, tolerances and drifts that are invalid. Otherwise it fails only when `max_rounds` rounds in a row on one part have each reported a move that isn't under the tolerance. It answers only after each part that has edges has had a round that is. That a round reports its real move is only tested, and so is that the rounds do settle, except on a graph with no edges.
- Short of running out of memory, it can panic in just two places, which are checked as it runs: if a 64-bit counter overflows, or if an orientation can't be scaled back to unit length, as after a NaN.

Nothing proves that the flagged edges are the wrong ones. Wrong edges that agree with each other can stay unflagged, even after sifting and even when more good edges disagree with them.

The proofs also take the libraries as they are. They say which of extra/space's products and angles are worked out, and not that those are geometrically right.

## What's only tested

These rules are checked on chosen or generated graphs, and aren't proved.

- On small graphs, the orientations are the ones that plain neighbour averaging reaches, and no small turn of a camera fits the edges better.
- In graphs of nine cameras, each camera and each set of cameras, the fixed one included, is at its neighbours' average, with weights up to 10^255 apart. A loop's error is shared by one over each weight.
- On surveys in rows and spirals whose edges drift by whole turns, the answer fits the edges at least as well as the truth does.
- The averaging settles in a few rounds on strips, grids and loops, and no rotations or weights that `add_edge` accepts lead to a NaN.
- Each edge's quaternion is stored at unit length.
- Cycles are short, and their errors match a product of matrices.
- A single wrong edge on any cycle is flagged, if no edge is trusted and there's no drift.
- On graphs of up to twelve cameras, sifting leaves no camera or group outvoted, by a count of every one. On graphs of four whose errors creep, it leaves a contradicted edge flagged just when its residual is over the threshold.
- On such graphs, sifting gives the same answer as a slow version that follows its rules word for word. That covers its checks, its votes and the order of its joins, and that it leaves the basis alone. The slow version stops if something is outvoted or in a near tie. The test then only checks that the answer is the average of the unflagged edges, and that any further clearing would get something outvoted.
- With small errors, each part gets exactly the orientations that it would get alone. Two pairs of large parts take less than twice as long together as apart, one of them with sifting.
- Videos of 2,000 to 5,000 frames with true and false closures are sifted in seconds, and ten with a true closure and 1° of noise each come out in one part.
- Trusting an edge changes neither the basis nor how it's averaged.
- Sifting finds the wrong edges in one video with a false loop closure, one set of 500 photos, one robot's run of 2,000 poses, and one collection of 10,000 cameras. It also does in at least 19 of 20 sets of photos that were merged from two overlapping surveys.
- A removed id is never given out again, and edges, orientations, residuals and parts are listed in order.
- After merges among nine cameras, the solution is exactly that of a graph that named the kept cameras from the start, with or without sifting.
- 50,000 merges between two chains take under 2 seconds, and so does one merge of a camera with 200,000 edges.
- Five graphs of 3,000 to 100,000 cameras settle, have all their wrong edges flagged, and come out about as near the truth as their noise allows.

## Working on the package

rotationgraph.stet has the graph, and solution.stet has `solve` and all the steps of a plain solve. The code in solver/ numbers the cameras and edges from 0, and calls a numbered edge a link. Sifting starts in sifting.stet, and keeps its flags in solver/flags.stet. Its checks are in solver/checks.stet, and solver/revision.stet runs its passes. `stet prove` proves the claims, with the lemmas in the two proofs/ folders.

`stet test` runs the tests in tests/ and the .tests files beside the code, and `stet test --scripts` adds the large runs.

- tests/ has the quick tests, in a file for each subject. Its .stet files build and score the graphs for all three folders.
- test/ has the scripts. Its .stet programs solve large graphs in a development build, and compare the answers with the truth.
- bench/ has the programs whose time limits need an optimized build. test/timing.sh builds and runs each of them.
