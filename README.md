# A Visitor in Slices

A game for the browser. A solid tumbles through a flat town, whose citizens see only a changing outline. Freeze it at the right moment, and its slice stays behind as something that they need: a hexagonal table from a cube, a pair of wheels from a ring, or a sheep pen from a teacup. Then the camera swings out, and you see what it was.

It's written in Stet, whose pages are experimental. It has only been tried in Chromium.

    stet run --watch    # serves it at http://127.0.0.1:8080
    stet prove          # proves the claims
    stet test           # runs the tests, some of them in Chromium

## How to play

1. Choose one of the town's twelve requests, from the list or by its yard, and call the visitor.
2. Watch the square. You get one press: Space, Enter, the Freeze button or a tap on the town.
3. Look at the solid. Drag to turn, scroll or pinch to zoom, and slide the needle to wind the pass. The graph shows what each moment would have earned.

An accepted slice goes to its owner's yard. Travelers keep coming too, each with a new pass. Half speed makes the game easier, and turning off the chalk outline makes it harder.

## The rules

- **Every slice is the true intersection** of the solid and the plane. A solid is a closed mesh, so its curves are made of small facets, and the mesh that's cut is the one that's revealed. A corner that's exactly in the plane counts as just below it.
- **Pieces and holes must match exactly** before likeness is scored.
- **Likeness** is the area that both shapes cover, as a share of the area that either covers. Their centers are put together and the slice is turned to fit best, but it's never resized or mirrored. It's sampled along 180 rays, and turns are tried every half degree. One star, at 80%, is enough to be accepted, and the others come at 90% and 96%.
- **Every request is a slice of its own pass.** A pass is 600 steps in ten seconds, and is the same each time that it's tried.
- **A press keeps the slice on show, forever.** Refused slices are kept too, under "Kept slices", and a yard has the best that was accepted. They're saved in this browser's storage, and last as long as that does. A press on an empty plane does nothing.
- **Only the plane is shown until the attempt ends,** and then the solid is revealed, even if there was no press.

## What's proved

These hold for every input, for calls that return.

- A slice gets a likeness if and only if it has the request's numbers of pieces and holes, and otherwise gets no stars. Counting them and measuring the likeness are only tested.
- Every request is exactly the slice of its pass at some step, and that step's slice passes the count.
- An attempt's slice is always the pass's own at the current step. A press keeps that slice with its verdict, and neither time nor another press changes it. An attempt with no press ends at the last step.
- In the cutting, a triangle gives a part of an outline if and only if it has corners on both sides of the plane, and that part runs between its two edges that cross. The parts are joined into closed loops that use each crossed edge once. A crossing point is on its edge's line to within rounding, unless the edge is all but level or lies far outside the square. That these steps add up to the true slice is only tested. A mesh whose outline didn't close would panic.
- Recording a slice leaves all the earlier ones as they were, and never lowers a request's stars. The slice that's chosen for a yard is the closest of those accepted for it. Saving and loading are only tested.

## What's only tested

- Slices of every solid, in generated tumbles, cover just the points that a separate ray test finds inside the mesh. The cube's and the ring's have the areas that geometry gives. Every mesh is closed.
- Likeness agrees with hand-worked cases and with counting the squares of a grid.
- Each of the town's requests has the pieces and holes that its words describe, can score 100%, and is accepted for at least half a second. The first 200 travelers' can score 100%, and are accepted for at least 0.4 s.
- Everything that's drawn or handled: the figures in the panel, some of the canvas's pixels, the reveal, double presses, hidden tabs, two tabs at once, broken storage and a small phone. The sound is run, but nothing checks how it sounds.

## The code

It's all in site/src.

| Where | What |
|-|-|
| solids/ | The twelve meshes, and the tools that model them |
| rules/ | Cutting, likeness, passes, requests, attempts and the ledger, with all of the claims |
| paint/ | The camera, and what's painted on the canvas |
| views/ | The panel, the timeline and the cabinet of kept slices |
| The top | The page, its state and its frame loop |

A kept slice is saved as whose it was and its step, and is cut again when it's shown. So changing a solid or a pass changes what players have kept, and rules/client.tests fails to say so.

The page uses Stet's look, dialog, tooltips, icons and gestures. It leaves widgets/shortcuts, since Freeze is the only command and needs no palette or help sheet, and extra/zoomable, which moves a flat picture where this needs a camera.
