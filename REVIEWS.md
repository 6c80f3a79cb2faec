# Reviews

## 2027-01-09, of 43844fe

I played the built page in Chromium, by mouse, key and finger, in windows from 320 by 256 to 1366 by 650. That took in whole trials, two tabs, a frozen tab, Back, 1,500 random presses and reloads, and 3,000 saved slices with 100 trials. I also tried storage that was full, cleared or wouldn't open. I worked out the first 6,000 travelers' requests, and none was empty or too brief to catch. Likeness stayed within two points of a measure with eight times the rays, at every third step that scores 65% or more, for the town and 200 travelers. The chalk lit on just the ticket's steps for Traveler 5.

I found nothing wrong with a slice, a verdict, the chalk or the fog. All three bugs need a browser whose storage is failing.

### Bugs

**1. Once the notice of a refused save is dismissed, later slices and trials go unsaved without one.**

- Input: fill the storage, by Chromium's quota or `tab.set_storage_full(true)`. Freeze the rug at step 400, and dismiss "Your changes couldn't be saved on this device." Then freeze the table and the wheels at step 300.
- Right: the page says that those two weren't saved. README.md has "If the browser refuses to save a slice, the page says so", and the same for a trial.
- Seen: no notice for either. The town says "3 of 12 delivered", and "Kept slices" says "You've frozen 3 slices. The town throws nothing away." A new tab has none of them. The only warning left is the browser's question as the tab is closed. Likewise, with each notice dismissed in one trial, the whole of a second trial went unsaved with no notice at all.

**2. If the storage won't open, met travelers are offered as new, and a best can be earned on a pass that has been seen.**

- Input: deliver the rug, and serve Traveler 1 at step 260. Open the page again while the browser can't open its storage. (I put a plain file in place of the profile's IndexedDB folder.) Enter the town, press "Meet a new traveler", and then begin a trial. Put the folder back, call the visitor, freeze at step 260 and answer "a trefoil knot". Let the other four get away, and name them wrongly.
- Right: Traveler 1 isn't offered as new, or for a round. README.md has "A traveler who's offered as new has never been met", "One's only offered once the storage has been read", and that a best is earned "on passes that had never been seen". Its exception is for a meeting that wasn't saved, and this one was.
- Seen: the town says "0 of 12 delivered", "0 served" and "none yet", with no warning outside "Kept slices". Traveler 1 is offered under "Each brings a pass you've never seen", and is round one's traveler. That round earns 5 points, and a new tab shows "Best at full speed: 5 of 25".

**3. On a phone, the notice of a refused save covers Freeze during the pass.**

- Input: a touch screen of 390 by 664, with the storage refusing writes. Begin a trial, call the visitor, and tap the middle of Freeze at step 260.
- Right: the tap keeps the slice. README.md gives the Freeze button as a press, and a trial's round can't be tried again.
- Seen: the meeting is refused at the call, so the notice comes up just as the pass begins, and hides nearly all of the button. The tap lands on the notice, and the pass runs on. At 390 by 800 it covers the button's foot.

### For the owner to decide

- **A refused trial isn't saved with the next slice or meeting.** I finished a trial with the storage refusing writes, made room, and froze another slice in that tab. A new tab then had all of the trial's slices, but its best was "none yet". README.md doesn't say when a refused trial is tried again.
- **A second tab gives away the trial's answer.** While one tab asks "What was it?", the other's "Kept slices" reads "From a trefoil knot, for Traveler 1". That's two points a round. README.md only promises that the same tab won't tell.
- **A refused meeting lets a trial use a pass that has been seen,** as README.md says. I watched all of Traveler 1's pass with the storage refusing writes, and a new tab's trial began with Traveler 1.
- **Clearing the site's data loses every slice,** as README.md says, and there's no export. SPEC.md says that a press keeps a slice forever.
- **On a shorter phone, the sentence about green is out of sight.** At 390 by 664, 375 by 667, 360 by 640 and 844 by 390, no more than the hint's first line is in the window. The rest takes a scroll during the pass, and nothing else on the page says what green means.
- **At 320 by 256 there's no picture at all,** since the panel takes the whole width. That's a window of 1280 by 1024 at 400% zoom.
- **The reveal's graph only has every fourth step.** The rug accepts step 555, at 80%, while the graph stays under its line there.
