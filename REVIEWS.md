# Reviews

## 2027-01-09, of 43844fe

I played the built page in Chromium, by mouse, key and finger, in windows from 320 by 256 to 1366 by 650. That took in whole trials, two tabs, a frozen tab, Back, 1,500 random presses and reloads, and 3,000 saved slices with 100 trials. I also tried storage that was full, cleared or wouldn't open. I worked out the first 6,000 travelers' requests, and none was empty or too brief to catch. Likeness stayed within two points of a measure with eight times the rays, at every third step that scores 65% or more, for the town and 200 travelers. The chalk lit on just the ticket's steps for Traveler 5.

I found nothing wrong with a slice, a verdict, the chalk or the fog. All three bugs need a browser whose storage is failing.

### Bugs

**1. Once the notice of a refused save is dismissed, later slices and trials go unsaved without one.**

- Input: fill the storage, by Chromium's quota or `tab.set_storage_full(true)`. Freeze the rug at step 400, and dismiss "Your changes couldn't be saved on this device." Then freeze the table and the wheels at step 300.
- Right: the page says that those two weren't saved. README.md has "If the browser refuses to save a slice, the page says so", and the same for a trial.
- Seen: no notice for either. The town says "3 of 12 delivered", and "Kept slices" says "You've frozen 3 slices. The town throws nothing away." A new tab has none of them. The only warning left is the browser's question as the tab is closed. Likewise, with each notice dismissed in one trial, the whole of a second trial went unsaved with no notice at all.

**2. If the storage won't open, met travelers are offered as new, and a best can be earned on a pass that has been seen.**

- Input: deliver the rug, and serve Traveler 1 at step 260. Open the page again while the browser can't open its storage. (I put a plain file in place of the profile's IndexedDB folder.) Enter the town, press "Meet a new traveler", and then begin a trial. Put the folder back, call the visitor, freeze at step 260 and answer "a trefoil knot". Let the other four get away, and name them wrongly.
- Right: Traveler 1 isn't offered as new, or for a round. README.md has "A traveler who's offered as new has never been met", "One's only offered once the storage has been read", and that a best is earned "on passes that had never been seen". Its exception is for a meeting that wasn't saved, and this one was.
- Seen: the town says "0 of 12 delivered", "0 served" and "none yet", with no warning outside "Kept slices". Traveler 1 is offered under "Each brings a pass you've never seen", and is round one's traveler. That round earns 5 points, and a new tab shows "Best at full speed: 5 of 25".

**3. On a phone, the notice of a refused save covers Freeze during the pass.**

- Input: a touch screen of 390 by 664, with the storage refusing writes. Begin a trial, call the visitor, and tap the middle of Freeze at step 260.
- Right: the tap keeps the slice. README.md gives the Freeze button as a press, and a trial's round can't be tried again.
- Seen: the meeting is refused at the call, so the notice comes up just as the pass begins, and hides nearly all of the button. The tap lands on the notice, and the pass runs on. At 390 by 800 it covers the button's foot.

### For the owner to decide

- **A refused trial isn't saved with the next slice or meeting.** I finished a trial with the storage refusing writes, made room, and froze another slice in that tab. A new tab then had all of the trial's slices, but its best was "none yet". README.md doesn't say when a refused trial is tried again.
- **A second tab gives away the trial's answer.** While one tab asks "What was it?", the other's "Kept slices" reads "From a trefoil knot, for Traveler 1". That's two points a round. README.md only promises that the same tab won't tell.
- **A refused meeting lets a trial use a pass that has been seen,** as README.md says. I watched all of Traveler 1's pass with the storage refusing writes, and a new tab's trial began with Traveler 1.
- **Clearing the site's data loses every slice,** as README.md says, and there's no export. SPEC.md says that a press keeps a slice forever.
- **On a shorter phone, the sentence about green is out of sight.** At 390 by 664, 375 by 667, 360 by 640 and 844 by 390, no more than the hint's first line is in the window. The rest takes a scroll during the pass, and nothing else on the page says what green means.
- **At 320 by 256 there's no picture at all,** since the panel takes the whole width. That's a window of 1280 by 1024 at 400% zoom.
- **The reveal's graph only has every fourth step.** The rug accepts step 555, at 80%, while the graph stays under its line there.

## 2027-01-09, of 2e0986b

The code is as it was for the review above, so its three bugs stand. I looked elsewhere, in the built page in Chromium:

- **Other browser settings:** high contrast, reduced motion, plain HTTP, blocked cookies, and a processor slowed four and six times.
- **A poor connection:** the worker's script missing, cut short, replaced by a web page or stalled, and going offline.
- **Upgrades:** slices saved by ba3d236 and 395beaa, with those versions' tabs still open and saving. All were read and counted.
- **Awkward input:** double taps as the screens change, six rhythms of repeated presses at "What was it?", Space after a click elsewhere, a pinch closed to a point, and a window squeezed to nothing in the fog.
- **A long sitting:** 121 travelers in a row, and then every shelf of "Kept slices" while another tab saved.
- **Every step of the town's passes and the first 600 travelers'.** Each pass begins and ends empty, and no brief miscount splits a run of accepted steps. Every accepted table has six sides. For the town and 150 travelers, every accepted slice has its pieces inside or outside its holes just as the request does.

I found no wrong slice or verdict, and no lost data. There's one bug in how stars are shown, and one on a stalled connection.

### Bugs

**1. With a high contrast theme, every slice shows three stars.**

- Input: turn on forced colors, as Windows' contrast themes do. (I used Chromium's emulation of `forced-colors: active`, dark and light.) Enter the town, and freeze the rug at step 300. Try again, and freeze it at step 350.
- Right: no stars for 72%, and then one for 80%. README.md has stars at 80%, 90% and 96%, and "A verdict is always the one that its slice earns".
- Seen: three solid stars, all alike, both times. The first result reads "Not accepted ★★★". In a new town, every request but the chosen one shows ★★★, under "0 of 36 stars". "Kept slices" does the same, and a trial's summary has "★★★ 60%" in a round that earned no star. The labels for a screen reader are right.

**2. If the worker's script stalls, the trial never begins, and the counts never come.**

- Input: finish a trial. Open the page again with an empty cache, from a server that sends the page but leaves the request for assets/worker-jobs-….js unanswered, as a connection that has gone dead would. Enter the town, and press "The trial by fog".
- Right: a traveler within seconds. README.md says that one's usually found in half a second, and that the counting goes on, more slowly, "if the worker won't load". When the same request fails outright, the round is ready in 1.6 s.
- Seen: after 20 s the town still said "0 served, still counting", and the best was "still counting". The trial stayed at "Finding a traveler…". I left it and began again, and it was still there four minutes later, with no word of what was wrong. The traveler came 2.4 s after the server closed the connection.

### For the owner to decide

- **An early round's fog can be far longer than a late one's.** It falls before the first step that would be accepted, as README.md says, and that may be a passing likeness. Traveler 70 accepts steps 200 to 224, at 84% or less, and asks for step 440. So even in round one, three stars means judging about four seconds unseen. Of the 472 who suit the trial among the first 600, 16 first accept a slice more than two seconds before the run of accepted steps that has their request. The lowest is Traveler 26.
- **A speck can stand for a whole piece.** Traveler 432 wants "Two odd slippers", and accepts step 222, at 82%, where the second is a dot with less area than a pixel. Travelers 53, 187 and 424 accept specks too. README.md does say that every loop counts, however small.
- **At a steady 60 frames a second, some steps are never shown.** In five of eight passes, from 1 to 22 steps were skipped and others shown twice, with no frame late. The wheels began 4, 4, 6, 7, 7, 9, 9, 10, 12. A skipped step can't be kept, though none that I saw was later than step 125, or a requested one.
