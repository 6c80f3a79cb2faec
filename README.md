# A Visitor in Slices

A game for the browser. A solid tumbles through a flat town, whose citizens see only a changing outline. Freeze it at the right moment, and its slice stays behind as something that they need: a hexagonal table from a cube, a pair of wheels from a ring, or a sheep pen from a teacup. Then the camera swings out, and you see what it was.

It's written in Stet, whose pages are experimental. It has only been tried in Chromium.

    stet run --watch    # serves it at http://127.0.0.1:8080
    stet prove          # proves the claims
    stet test           # runs the tests, some of them in Chromium
    stet test --scripts # and the scripts in test/, which drive the built site there

## How to play

1. Choose one of the town's twelve requests, from the list or by its yard, and call the visitor.
2. Watch the square, where the chalk outline turns green while the pieces and holes are right. You get one press: Space, Enter, the Freeze button or a tap on the town.
3. Look at the solid. Drag to turn, scroll or pinch to zoom, and slide the needle to wind the pass. With a keyboard, tab to the picture and use the arrow keys, + and -. The graph shows what each moment would have earned.

An accepted slice goes to its owner's yard. Travelers keep coming too, each with a new pass, and any that you don't serve will wait. Half speed makes the game easier, and turning off the chalk outline makes it harder.

When waiting for the chalk is too easy, take the trial by fog, from the town's panel. Fog hides five travelers' visitors before they're right, so you have to foresee each moment, and then name the solid. Your best lights the lighthouse.

## The rules

- **Every slice is the true intersection** of the solid and the plane. A solid is a closed mesh, so its curves are made of small facets, and the mesh that's cut is the one that's revealed. A corner that's exactly in the plane counts as just below it.
- **Pieces and holes must match exactly** before likeness is scored.
- **During a pass, the chalk in the square is lit while the slice on show has exactly the request's pieces and holes.** It's then an unbroken green line, a little bolder, and otherwise it's dashed blue. It changes on the very step, with no fade and no sound, and likeness plays no part. An empty plane never lights it, and nor does a slice in the trial's fog. It's unlit before the call and once the attempt has ended, and the yards' outlines and the request's sketch never light. While it's lit, the picture's description ends with ", and the chalk is lit". The hint under Freeze says what green means. With "Chalk outline" off there's no chalk in the square, and neither the description nor the hint speaks of it.
- **The chalk is never lit for a slice that would be refused for its pieces or holes,** and it has no bearing on what a press keeps or earns.
- **Likeness** is the area that both shapes cover, as a share of the area that either covers. Their centers are put together and the slice is turned to fit best, but it's never resized or mirrored. It's sampled along 180 rays, turns are tried every half degree, and it's rounded to a whole percent. One star, at 80%, is enough to be accepted, and the others come at 90% and 96%.
- **The stars that you see are the stars that you earned.** Wherever they appear, and in every theme, those earned are solid and the others hollow. The graph's 80% line, its needle and its fog show in high contrast too.
- **Every request is a slice of its own pass.** A pass is 600 steps in ten seconds, and is the same each time that it's tried.
- **A press keeps the slice on show, forever.** Refused slices are kept too, under "Kept slices", and a yard has the best that was accepted. Each is saved by itself in this browser's storage, where it outlasts a crash. The page never removes or replaces one. A press counts as it begins, and one on an empty plane does nothing.
- **There's no export, and the game doesn't ask the browser to keep its storage.** So everything goes if the site's data is cleared, whether by the player, by a browser that's short of room, or by Safari after a week away.
- **A saved entry that can't be read costs no other.** It isn't shown, and is left as it is. Earlier versions saved every slice in one list, under the key "ledger", and may have set others aside under "ledger.unread". Those lists are still read, and never written. Every good entry in one is read, whatever stands beside the list. Nothing is shown from one that isn't JSON at all.
- **Outside a pass, the page never lets you believe that something is saved when the browser has refused it.** While a tab holds a refused slice, meeting, trial or setting, a warning names those kinds, in the title's place and at the top of "Kept slices". It can't be dismissed, and goes once all of them have been saved.
- **No warning covers a button.** There's none during a pass, so nothing covers the square or moves Freeze.
- **A refused slice is saved with that tab's next slice,** a refused meeting when that tab next calls a traveler's visitor, and a refused trial with that tab's next trial. Until then, the browser asks before the tab is closed. A refused setting is saved with that tab's next setting or slice.
- **A verdict is always the one that its slice earns.** Saved slices are judged again each time that the page opens, whatever score was saved with them. Each yard's is judged at once, and the rest in the background, between passes. While any traveler's slice is unjudged, the number served says that it's still being counted, and that traveler isn't listed as waiting. It climbs by about a dozen a second, or more slowly if the worker won't load.
- **The page waits four seconds at most for its worker.** Then it does the counting and finds a trial's travelers itself, as it does when the worker won't load, and doesn't wait again for each traveler. A worker that answers late is put back to work, and changes no result.
- **A traveler who's offered as new has never been met.** A traveler is met once their visitor has been called, press or no press, and a saved slice counts as a meeting too. Only reading a request doesn't. Meetings are saved, and hold in every tab. The next new traveler is the first unmet one after the traveler on show, or else from the start. A damaged meeting still counts, since its key says who it was.
- **Nobody is offered as new, or for a trial, on the strength of storage that couldn't be read.** Until it has all been read, no route leads to a new traveler or a trial, and "Next request" keeps to the town's twelve.
- **So while the storage won't open, only the town's twelve requests can be played.** The town's panel says so, and that earlier progress may be missing. It gives no number served or waiting, and no best. Reloading tries the storage again. If a later read fails, a traveler who's on offer is withdrawn, a trial stops before its next call, and a summary doesn't say whether it's a new best.
- **A traveler who's met and not served is waiting,** and can be chosen from the town's panel, lowest number first, for the same request and pass. What each wants is worked out in the background, and shows as "…" until then.
- **"Early" and "late" are in the player's own seconds,** counted from the requested step. So at half speed, 30 steps late reads "1.00 s late". A pass keeps the speed that it was called at.
- **Only the plane is shown until the attempt ends,** and then the solid is revealed, even if there was no press. In a trial, the question comes between the two. The welcome screen's teacup is the one exception, and it's on a pass that no citizen or traveler asks for.
- **The solid and the slice on show belong to the same pass and the same step.** The slice is faint where the solid hides it, and its outline is bold where it meets a surface that can be seen. As the needle moves, only a pale trace of the kept slice stays behind.

## The trial's rules

These three must always hold.

- **From the fog's fall until the attempt ends, nothing that's seen, heard or read out depends on the hidden slice.** The one exception is that an empty plane still ignores a press.
- **The tab doesn't show or name a round's solid until it's been answered,** and the reveal always follows the answer. Another tab's "Kept slices" can name it, once its slice has been kept.
- **A best is just what five presses or misses, and five answers, earned on passes that had never been seen.** Playing never lowers it.

And these are the rest.

- **Each of the five rounds takes the lowest-numbered traveler who hasn't been met and would accept no slice before step 160.** Those who are passed over stay new. If another tab meets the traveler before the visitor is called, the next takes their place. They're found in the background, once the storage has been read, usually in half a second. Those who were passed over are heard again on each visit, so its first round takes about 3 s to find after 20 trials, and 14 s after 100.
- **The speed is fixed when the trial begins,** whatever another tab chooses. The chalk can be switched before any call.
- **The fog falls before the first step that the traveler would accept:** 10 to 20 steps before in round one, 20 to 40 in round two, and so on, up to 50 to 100. The traveler's number decides where in that range. It gathers for 15 steps beforehand. From its fall the slice, its echoes, its counts and its bells are gone, and the crowd looks about. The request and the chalk stay, but the chalk is unlit from the fall, since its light would give away the hidden counts. Until then it lights as in any pass.
- **A press keeps that step's true slice,** which is saved at once and judged as ever.
- **When the attempt ends, the fog lifts and the question is "What was it?"** There's one answer and no time limit, and "Kept slices" is shut. So that a repeated or held press can't answer, no name has the focus, and the names only wake once they've been left alone for a second.
- **The reveal has no "Try again".** Its timeline shades the steps from the fog's fall to the end of the attempt, and so none if the press came first. The traveler is served or waiting as ever, and has no fog outside the trial.
- **A round earns its stars, and two points for the right name,** so 25 is perfect. A total is a new best if it beats every trial at its speed that was saved before it. So a tie isn't, and a first trial is, even with no points.
- **A trial is saved at its fifth answer,** as a record of its own with its speed, its presses and its answers. Each speed has its own best, which is worked out from those each time that the page opens, whatever total was saved. Until that's done, the panel says that it's still counting. A record that can't be read, or hasn't five different travelers in rising order, is ignored and left as it is. The travelers in one that can be read count as met.
- **"Never seen" means not met when the visitor is called.** It relies on the saved meetings, so another tab can't know of one that the browser refused to save. Nor does anything stop a player from watching the same traveler in another tab after the call.
- **The lighthouse lights one of its five lamps for every full five points of the higher best.**
- **A trial can be left before any call or from any reveal,** and a reload leaves it too. An unfinished one has no score, but its slices and meetings stay.

## What's proved

These hold for every input, whenever the code gives an answer. Three jobs lie outside all of the proofs, and are only tested:

- **The controls:** that the keys and buttons use the proved rules, and hand them the current round.
- **The display:** the panel's words and figures, and the pixels. Where a rule below says what's painted, it's about which shapes go to be painted.
- **The storage:** that what's saved reaches it and other tabs, and is all read back and judged. So "met", "served", "waiting" and "best" below go by what this tab has read or played. That the page notices when a read or a save is refused, and says so, is only tested too.

**The slice**

- A slice is the closed loops in which the plane meets the solid's own mesh. No part of one is made up or left out, except a loop with no area at all. Modeling and turning the mesh, and that the loops enclose just what's inside the solid, are only tested.
- Each corner of a loop is in line with the mesh's edge that it comes from, to within rounding, unless that edge is all but level or far outside the square.
- Every loop counts once, however small, as a piece or a hole. That it's counted as the right one of the two is only tested.

**The verdict**

- A slice gets a likeness if and only if it has the request's numbers of pieces and holes, and otherwise gets no stars. Stars come at 80%, 90% and 96%. Measuring the likeness is only tested.
- Every request is exactly a slice of its own pass. That it isn't empty, and scores 100%, is only tested.
- A kept slice has the verdict that it earns, whether it was just pressed or came from the storage.
- The slice that's chosen for a yard is the closest of those accepted, and the request has that slice's stars. More slices never mean fewer stars.
- A traveler is served if and only if one of their slices has been judged and accepted.

**The press**

- A press keeps a slice if and only if a pass is running and the plane isn't empty. It ends the pass, and keeps that step's slice and verdict.
- During a pass, the slice that's painted is the one that a press would keep, unless the fog hides it. The pass never moves without being painted before the next frame.
- A pressed slice always goes to be saved, and only a press can save one. That it's saved just once is only tested.
- A pass only goes forward. The reveal, or a trial's question, comes when and only when the pass ends, by a press or at the last step. The solid isn't painted before that, except on the welcome screen. That its name stays hidden too, and that the page never drops a round partway, are only tested.

**The chalk**

- The rule lights the chalk if and only if a pass is running, the fog hasn't fallen, and the slice isn't empty and has the request's pieces and holes. So it's never lit for a slice that would be refused for those.
- Only the request's outline in the square is ever painted lit, and only when that rule says so. That it does then turn green, and that "Chalk outline" turns it off, are only tested.

**The reveal**

- The solid and the slice that are painted together come from the same step of the same pass. That's the pass that was just played, or else the welcome screen's. That the solid is painted at all, and at the needle's step, is only tested.
- Nobody asks for the welcome screen's pass. That no citizen would accept any of its slices is only tested.

**The travelers**

- Calling a traveler's visitor always sends the meeting to be saved.
- A traveler is met if and only if they have a meeting or a slice, and the one who's picked as new hasn't been met. That it's the first such one, and that a saved trial's rounds and a damaged meeting count as meetings, are only tested.
- Nobody is picked as new until the storage has all been read. That the trial can't be begun before then, and that a traveler on offer is withdrawn if a later read fails, are only tested.
- Those who wait are just those who've been met and have no accepted or unjudged slice, lowest first, each once. Once every slice has been judged, everyone who's been met is either served or waiting.

**The trial**

- A round's traveler would accept no slice before step 160. Nobody is passed over unless they'd accept one before then, or none at all. The next to be considered is the lowest after the last round's who's neither met nor passed over. That the page's search follows these steps is only tested.
- A round's visitor can be called if and only if its request is on show, the storage has all been read, and its traveler hasn't been met. No traveler comes twice in a trial, and no answer can be taken back.
- A trial keeps the speed that it began at. That its passes run at that speed is only tested.
- Every round of a trial has fog, and no other pass has any. In round n it falls 10n to 20n steps before the first step that would be accepted. That it varies by traveler, and how it gathers, are only tested.
- In the fog, the slice and its echoes aren't painted, the crowd has nothing to watch, the counts are withheld and the slice's bells don't ring. That nothing else gives the slice away is only tested.
- From the call, the only way on is through the pass and the question. The solid isn't painted until the answer, which brings the reveal. That it isn't named, that "Kept slices" is shut, and that a repeated or held press can't answer, are only tested.
- A round earns its true stars, and two points for the right name. A trial's record comes to the total of its rounds, whatever total was saved with it. Only an answer can save a trial. That the fifth one does, and replaces no other trial, is only tested.
- A best is the most that any judged trial at that speed earned. More trials never lower it, and a tie doesn't beat it. A lamp is earned for every full five points of the higher best.

**The saved slices**

- A slice's record has whose it was and its step, and putting the records in order loses none.
- That saving a slice adds one record, and leaves the others as they were, is checked on every save. The prover can't follow the library's call that does it.
- Only saving.stet, meetings.stet and trials.stet can write records, and other files can change the slices' only by adding one. That those three files never remove one is only tested, with 150 and 1,100 slices.
- No store is opened with the storage library's own notice, which could cover a button. Where the page's warning goes is only tested.
- Earlier versions saved all the slices in one list. When a damaged list is sorted out, every sound entry is read, the others are set aside, and none is made up. Only the preferences are written where that list is kept. That they leave it alone, and finding its entries in the saved text, are only tested.

The claims about which code may paint, move or save rely on Stet's experimental model of a page.

## What's checked as it runs

Each cut panics if an outline doesn't close, or if two triangles lie on the same side of a crossed edge. Each save panics if it would remove or replace a record. Indexes and sums that aren't proved safe are guarded.

## What's only tested

- Slices have the pieces, holes and area that a separate survey finds, which joins no loops and has no grid. A ray test agrees in every piece and hole that it finds, and at points 0.2 apart. The survey is run at every step of the town's twelve passes, and on generated tumbles and travelers. The cube's and the ring's slices have the areas that geometry gives. Every mesh is closed, and none passes through itself.
- Likeness agrees with hand-worked cases and with counting the squares of a grid.
- Each of the town's requests has the pieces and holes that its words describe, can score 100%, and is accepted for at least half a second. The first 200 travelers' can score 100%, and are accepted for at least 0.4 s.
- The town's twelve passes and nine travelers' haven't changed at any step, even by a turn or a mirroring, and nor have their requested steps or a sample of their scores. For the first sixty travelers, the requested step is pinned.
- Saving: damaged entries, false scores, a worker that won't load, and random runs of presses and reloads in two tabs, with storage that fills up. Old lists with any members drawn beside them. Killing a real browser, and that a panic keeps a bad save off the disk, were only tried by hand.
- Storage that fails: the warning on each screen, through random runs of refused slices, meetings, trials and settings, and its place at six sizes. Storage that won't open, each kind of record failing to be read alone, and a later read that fails.
- The worker's script never coming, failing slowly and coming late, while another tab saves.
- The stars' pixels in the town, the result, "Kept slices" and the summary, and the timeline's marks, in dark and light, with and without Chromium's emulation of forced colors.
- Travelers: random runs of calls, misses, presses and reloads in two tabs, and a hundred waiting. That the page keeps its frame rate with 100 and 1,000 was measured by hand.
- The trial: the ticket's eight cases, a tie, damaged and false records, a worker that won't load, and repeated and held presses by key, mouse and finger. In the fog, two different passes give the same sampled pixels, and one pass the same text and no notes. That the page keeps its frame rate while a traveler is found, with up to 100 saved trials, was measured by hand.
- The chalk: the description at every step of four passes, one of them at half speed too, and the line's pixels at 390 by 800 as it lights, goes out, meets the fog and is turned off. The yards' outlines are sampled before the call, and the sheep pen's during a pass, since the table's is then out of the picture.
- What's drawn and handled: the figures in the panel, some of the canvas's pixels, the revealed solid and the slice's outline against lines of sight, repeated and held presses, the keyboard on every button, half speed, hidden tabs, a small phone, and the result's buttons and hint at eight sizes. The sound is run, but nothing checks how it sounds.

## The code

It's all in site/src. The scripts in test/ are for what a page test can't arrange: forced colors, storage that won't open, and a stalled request.

| Where | What |
|-|-|
| solids/ | The twelve meshes, and the tools that model them |
| rules/ | Cutting, likeness, passes, requests, the welcome screen's pass, the round, the trial with its fog and its scores, the ledger and the saved archive, with most of the claims |
| paint/ | The camera, and what's painted on the canvas |
| views/ | The panel, the trial's question and summary, the timeline, the cabinet of kept slices and the storage's warnings |
| The top | The page, its state, its saving, its search for a trial's travelers and its frame loop, with the claims about what they may call |

A kept slice is saved as whose it was and its step, and is cut and judged again from those. So changing a solid, a pass, a request or the likeness changes what players have kept, and their bests, and rules/client.tests fails to say so.

The page uses Stet's look, dialog, menus, tooltips, icons and gestures, and extra/data_table for the trial's summary. It leaves widgets/toasts, since a toast floats over the page and can be dismissed, and the storage's warning may do neither, widgets/combobox, since the waiting travelers and the twelve names are each one short choice with nothing to search, widgets/shortcuts, since Freeze is the only command and needs no palette or help sheet, and extra/zoomable, which moves a flat picture where this needs a camera.
