# A Visitor in Slices

This is a browser game about guessing at a solid from its cross sections. A solid tumbles through a flat town, whose citizens see only a changing outline. If you freeze it at the right moment, its slice stays behind as something that they need, such as a hexagonal table from a cube or a sheep pen from a teacup. Then the camera swings out, and you see what it was.

## Run it

The game is written in Stet, whose pages are experimental, and it has only been tried in Chromium. Run these from this folder.

    stet run --watch     # serves the game at http://127.0.0.1:8080
    stet prove           # proves the claims
    stet test --scripts  # runs the tests and the scripts in test/, which need Chromium

## Play it

1. Enter the town, choose one of its twelve requests from the list or by its yard, and call the visitor.
2. Watch the square. The chalk outline shows what's wanted, and turns green while the pieces and holes are right. You get one press, by Space, Enter, the Freeze button or a tap on the town.
3. Look at the solid. Drag to turn it, scroll or pinch to zoom, and slide the needle to wind the pass. With a keyboard, tab to the picture and use the arrow keys, + and -. The graph shows what each moment would have earned.

A visitor's pass is 600 steps in ten seconds. A "step" here is a "tick" in the code.

For example, the first request is Widow Isosceles's oval rug. Freeze her visitor as it fills the chalk, at step 400, and you get 100% and three stars, and learn that it was a finger. This asks the rules what that press and two earlier ones earn:

    $ stet eval site/src/rules/errand.stet 'Errand.rug.request().verdict_at(each(300, 350, 400))'
    Errand.rug.request().verdict_at(each(300, 350, 400))
        300 => scored(72)
        350 => scored(80)
        400 => scored(100)

Travelers keep coming too, each with a new pass. Half speed makes the game easier, and turning off the chalk makes it harder. When that's too easy, take the trial by fog from the town's panel. Fog hides five travelers' visitors before they're right, so you have to foresee each moment, and then name the solid.

## What's proved, and what's only tested

A proof holds for every input, whenever the code gives an answer. Those about which code may paint, move or save rely on Stet's experimental model of a page.

Three jobs lie outside all of the proofs, and are only tested. The **controls** have to hand the current round to the proved rules. The **display** has to turn the results into words and pixels, so a proof only says which shapes go to be painted. The **storage** has to save, read everything back and report a refusal, so a proof goes by what this tab has read or played.

The rules themselves are in the next two sections.

| Subject | What's proved | What's only tested |
|-|-|-|
| Slices | A slice has just the loops in which the plane meets the mesh, except any with no area. Their corners are in line with the mesh's edges to within rounding, unless an edge is all but level or far outside the square. Every loop counts once. | Tests cover modeling and turning the mesh, that the loops enclose just what's inside it, and telling a piece from a hole. |
| Requests | Each is a slice of its own pass, which is never the welcome screen's. | Tests check that a request isn't empty and can score 100%, and that no citizen would accept a slice of the welcome screen's pass. |
| Verdicts | A slice has a likeness just when its counts match, and its stars follow from that. A kept slice has the verdict that it earns. A yard has the closest accepted slice, and more slices never mean fewer stars. | Tests cover measuring the likeness. |
| The press | A pass only goes forward, and is painted whenever it moves. A press works just when a pass is running and the plane isn't empty. It keeps the slice that's painted, or that the fog hides. That slice always goes to be saved, and nothing else does. | Tests check that it's saved just once. |
| The chalk | The rule lights it at just the right steps. Only the square's outline is ever painted lit, and only at those steps. | Tests check that it does then turn green, and that it can be turned off. |
| The reveal | The reveal, or a trial's question, comes just when the pass ends. The solid isn't painted too soon, and it shares its pass and step with the slice. | Tests check that it's painted at all, at the needle's step, that it isn't named too soon, and that the page never drops a round partway. |
| Travelers | A call always sends the meeting to be saved. The rules for who's met, served and waiting hold. Nobody is picked as new who's been met, or before the storage has all been read. | Tests check that the first unmet traveler is picked, that saved trials and damaged meetings count as meetings, and that an offer is withdrawn if a read fails. |
| A trial's rounds | The rules for who suits a round, who's next and who can be called hold, and nobody comes twice. The speed and the answers can't change. From a call, the only way on is through the pass and the question. | Tests check that the page's search follows those rules, and that passes run at the trial's speed. They also check that a trial can't begin before the storage is read, that "Kept slices" is shut, and that a held or repeated press can't answer. |
| The fog | Just a trial's rounds have fog, and it falls within its range. In it no slice or echo is painted, the crowd has nothing to watch, the counts are withheld and the slice's bells don't ring. | Tests cover how it gathers and varies by traveler, and that nothing else gives the slice away. |
| Points | The rules for a round's points, a best and the lamps hold, whatever total was saved. Only an answer can save a trial. | Tests check that the fifth one does, and replaces no other trial. |
| Records | A slice's record has its owner and step, and putting records in order loses none. Only slices.stet, meetings.stet and trials.stet can write records, and other files can only add a slice. No store shows the storage library's own notice. | Tests check that those files never remove a record, with up to 1,100 slices, and where the page's own warning goes. |
| Old lists | Sorting out a damaged list reads every sound entry, and makes none up. Only the preferences are written where those lists are kept. | Tests cover finding the entries in the text, and that the preferences leave the lists alone. |

Some things are checked on every call instead. A cut panics if an outline doesn't close, or if two triangles lie on the same side of a crossed edge. Saving a slice panics if it would remove or replace a record. Indexes and sums that aren't proved safe are guarded.

These are the main ways in which the rest is tested.

- Slices are compared with a separate survey and a ray test, at every step of the town's passes and on generated ones. Every mesh is checked to be closed, and not to pass through itself. Likeness is compared with hand-worked cases and with counting a grid's squares.
- Each of the town's requests has the counts that its words describe, and is accepted for at least half a second. The first 200 travelers' are accepted for at least 0.4 s. The town's passes and nine travelers' are pinned at every step, as are sixty travelers' requested steps.
- Page tests read back the panel and sample the canvas, and check the revealed solid against lines of sight. They use keys, a mouse and a finger, at several sizes. Random runs play in two tabs, with storage that fills up. The sound is run, but nothing checks how it sounds.
- The scripts in test/ cover forced colors, storage that won't open, and a worker whose script is late or never comes.
- A few things were only tried by hand. They are killing a real browser, a panic keeping a bad save off the disk, storage that hangs, and the frame rate with 1,000 travelers waiting or 100 trials saved.

## Rules that must always hold

1. **Every slice is the true intersection of the solid and the plane.**
2. **Every request is a slice of its own pass,** and a pass is the same each time.
3. **Pieces and holes must match exactly before likeness is scored.**
4. **A press keeps that step's slice forever,** even if it isn't accepted. The page never removes or replaces one.
5. **The verdict and the stars that you see are those that the slice earns,** whatever score was saved with it.
6. **The chalk is never lit for a slice that would be refused for its pieces or holes.**
7. **The solid isn't shown or named until the attempt ends, and is then always revealed,** even after no press. In a trial, the question has to be answered first. The one exception is the welcome screen's teacup, on a pass that nobody asks for.
8. **The solid and the slice on show belong to the same pass and the same step.**
9. **Nobody is offered as new, or for a trial, unless all of the storage has been read and they've never been met.**
10. **A traveler who's been met can be found again until they're served.**
11. **From the fog's fall until the attempt ends, nothing that's seen, heard or read out depends on the hidden slice,** except that an empty plane ignores a press.
12. **A best is just what five presses or misses, and five answers, earned on passes that had never been seen.** Playing never lowers it.
13. **Outside a pass, the page never lets you believe that something is saved when the browser has refused it.**

## The other rules

### A pass

- A solid is a closed mesh of small facets, and the mesh that's cut is the one that's revealed. A corner that's exactly in the plane counts as just below it. Every loop is a piece or a hole, however small.
- A press counts as it begins, and one on an empty plane does nothing.
- Likeness is the area that both shapes cover, as a share of the area that either covers. Their centers are put together, and the slice is turned to fit best, but never resized or mirrored. It's sampled along 180 rays, at every half degree of turn, and rounded to a whole percent.
- Stars come at 80%, 90% and 96%, and one is enough to be accepted. A yard has its closest accepted slice, and "Kept slices" has them all.
- In every theme, earned stars are solid and the others hollow. The graph's 80% line, its needle and its fog show in high contrast too.
- The chalk in the square is lit just while a running pass shows a slice with the request's pieces and holes, so never for an empty plane or in the fog. It's then a bolder, unbroken green, and is otherwise dashed blue. It changes on the very step, with no fade or sound, and no other outline ever lights.
- While the chalk is lit, the picture's description ends with ", and the chalk is lit". The hint under Freeze says what green means. With "Chalk outline" off, the square has no chalk, and neither of those speaks of it.
- A pass keeps the speed that it was called at. "Early" and "late" are the player's own seconds from the requested step, so at half speed 30 steps late reads "1.00 s late".
- In the reveal, the slice is faint where the solid hides it, and its outline is bold where it meets a surface in sight. As the needle moves, only a pale trace of the kept slice stays behind.

### Travelers

- A traveler is met, in every tab, once their visitor has been called. A saved slice, a round of a saved trial and a damaged meeting all count too, but reading a request doesn't.
- The next new traveler is the first unmet one after the traveler on show, or else from the start.
- A traveler is served once they accept a slice. One who's met and not served is waiting, and is listed in the town's panel, lowest number first. What they want shows as "…" until it's been worked out.

### The trial by fog

- Each of the five rounds takes the lowest-numbered unmet traveler who would accept a slice, but none before step 160. Those who are passed over stay new. If another tab meets the traveler before the call, the next takes their place.
- The speed is fixed when the trial begins, whatever another tab chooses. The chalk can be switched before any call.
- In round n, the fog falls 10n to 20n steps before the first step that would be accepted, and the traveler's number decides where. It gathers for 15 steps beforehand. From its fall the slice, its echoes, its counts and its bells are gone, and the crowd looks about, but the request and the chalk stay. There's no fog outside a trial.
- When the attempt ends, the fog lifts and the question is "What was it?" There's one answer and no time limit, and "Kept slices" is shut. So that a repeated or held press can't answer, no name has the focus, and the names only wake once they've been left alone for a second.
- The reveal has no "Try again". Its timeline shades the steps from the fog's fall to the end of the attempt, if there are any.
- A round earns its stars, and two points for the right name, so 25 is perfect. Each speed has its own best, and a total is a new one if it beats every trial saved before it at that speed. So a tie isn't, and a first trial is, even with no points.
- The lighthouse lights one of its five lamps for every full five points of the higher best.
- A trial can be left before any call, from any reveal or by a reload. An unfinished one has no score, but its slices and meetings stay.

### Saving

- Each slice, meeting and trial is saved at once in this browser, as a record of its own that outlasts a crash. A trial is saved at its fifth answer, with its speed, its presses and its answers.
- An entry that can't be read isn't shown or scored, stays in the storage, and costs no other. That includes a trial without five different travelers in rising order.
- Earlier versions saved every slice in one list, under the key "ledger", and may have set others aside under "ledger.unread". Those lists are read, and never written. Every good entry is read, whatever stands beside the list, unless the text isn't JSON at all.
- While a tab holds a slice, meeting, trial or setting that the browser refused, a warning names those kinds, in the title's place and at the top of "Kept slices". It can't be dismissed, never covers a button, and isn't shown during a pass.
- What was refused is saved with that tab's next of the same kind, and a setting with its next slice too. Until a slice, meeting or trial is saved, the browser asks before the tab is closed.
- Until the storage has been read, only the town's twelve requests can be played. If it won't open, the panel says so, and that earlier progress may be missing, and gives no number served or waiting and no best. A reload tries again.
- If a later read fails, a traveler who's on offer is withdrawn, a trial stops before its next call, and a summary doesn't say whether it's a new best.

### Counting

- Saved slices and trials are judged again each time that the page opens. Each yard's slice is judged at once, and the rest in the background, between passes. While a traveler's slice is unjudged, the number served says that it's still counting, and that traveler isn't listed as waiting. A best says so too, while a trial at its speed is unjudged.
- A worker does that counting, and finds a trial's travelers. If it fails, or takes four seconds over a job, the page does the work itself, more slowly, and doesn't wait again for each traveler. A worker that answers late is put back to work, and changes no result.

## Limits

- There's no export, and the game doesn't ask the browser to keep its storage. So everything goes if the site's data is cleared, whether by the player, by a browser that's short of room, or by Safari after a week away.
- Storage that hangs takes a while to notice. When its opening is never answered, the panel says "still counting" for about 20 seconds, and then that the storage wouldn't open. A slice's warning comes about a minute after its press, and the browser asks before the tab is closed.
- The trial can't keep its secrets from a second tab. That tab's "Kept slices" names a round's solid once its slice is kept, and the player can watch the same traveler there after the call. Nor can it know of a meeting that the browser refused to save, so "never seen" means that no meeting was known at the call.
- The counting does about a dozen travelers a second. A trial's traveler is usually found in half a second. But those who were passed over are heard again on each visit, so a first round takes about 3 s to find after 20 trials, and 14 s after 100.

## The code

It's all in site/src, beside its tests. The steps that the page's tests share are in playing.tests and pixels.tests.

| Where | What it holds |
|-|-|
| solids/ | The twelve meshes, and the tools that model them |
| rules/ | The game's rules as plain functions, with most of the claims |
| paint/ | The camera, and each thing that's painted on the canvas |
| views/ | The panel's screens, and the parts that they share |
| app | The page, with the claims about which code may call what |
| game, timeline, viewpoint | The state of play, of the reveal's timeline and of the camera |
| stage, scene, echoes, yards, sound | The frame loop, and what's seen and heard in a frame |
| slices, meetings, trials, preferences | The four stores, which alone may use the storage |
| stores | Whether those have been read, and what they've failed to save |
| progress, bests | The ledger and the bests that come of what's saved, and the recording of more |
| judging, scouting | Which slow job is needed next, for the counting and for a trial |
| background, known | Who does a slow job, and what has been found so far |

A kept slice is saved as whose it was and its step, and is cut and judged again from those. So changing a solid, a pass, a request or the likeness changes what players have kept, and their bests, and rules/client.tests fails to say so.

The page uses Stet's look, dialog, menus, tooltips, icons and gestures, and extra/data_table for the trial's summary. It leaves out four parts that might seem to fit. A toast from widgets/toasts floats over the page and can be dismissed, which the storage's warning may not. The waiting travelers and the twelve names are too short a choice for widgets/combobox. Freeze is the only command, so there's no need for widgets/shortcuts. Lastly, extra/zoomable moves a flat picture, where this needs a camera.
