import icons { Icon }
import storage
import widgets/tooltips
import ./background { WebWorker, Worker }
import ./game
import ./judging
import ./meetings
import ./paint/glaze
import ./paint/visitor
import ./preferences { Preferences }
import ./progress
import ./rules/round { FreshSlice, Round }
import ./rules/trial { Trial }
import ./scene
import ./scouting
import ./slices
import ./sound { Speaker, WebAudio }
import ./stage { Stage }
import ./stores
import ./trials
import ./views/briefing { Briefing }
import ./views/cabinet { Cabinet }
import ./views/naming { Naming }
import ./views/result { Result }
import ./views/rounds { RoundBriefing, Seeking, TrialBar }
import ./views/summary { Summary }
import ./views/tally { Tally }
import ./views/timeline { Timeline }
import ./views/warning { Warning }
import ./views/watching { Watching }
import ./views/welcome { Welcome }

// Whichever handler or task it is, the solid and its slice are only painted by `paint_scene`.
claim never uses glaze.paint_facets except [scene.paint_scene]
claim never uses visitor.paint_slice except [scene.paint_scene]
claim never uses visitor.paint_waterline except [scene.paint_scene]
claim never uses visitor.paint_slice_through_solid except [scene.paint_scene]
claim never uses visitor.paint_echo except [scene.paint_scene]

// Nor does anything else light the chalk.
claim never uses visitor.paint_lit_chalk except [scene.paint_scene]

// The slice's bells are only rung by the function that knows about the fog.
claim never uses sound.play_counts except [game.ring_for_change]

// The pass only moves in the frame loop, which paints it before a press can come.
claim never uses Round.advance except [stage.animate]

// What a press keeps can go nowhere but into the record, and nothing else gets there.
claim never uses FreshSlice.hand_in except [progress.record]
claim never uses slices.add except [progress.record]

// No visitor is called but by the function that saves the meeting.
claim never uses Round.start except [game.start]

// A trial only earns points by an answer to its question.
claim never uses Trial.add except [Round.answer]
claim never uses trials.add except [game.answer]

// Records are kept among the storage's files. Of its texts only the preferences are written, so the
// list that earlier versions saved there is never touched.
claim never uses Storage except [
  Storage.get,
  Storage.keys,
  Storage.files,
  Storage.set_file,
  preferences.choose,
]

// Nothing else opens the records, and package.stet keeps other files from going round them.
claim never uses storage.records except [slices.records, meetings.records, trials.records]

// The library's own notice can come up over Freeze, so the page draws each refusal itself.
claim before storage.records(shows_notice: shows) { not shows }
claim before storage.slot(shows_notice: shows) { not shows }

with Worker = WebWorker {}, Speaker = WebAudio {}

view Page() {
  <main class="game dark on-{game.screen.name}" on.keydown={press(event)}>
    <Header/>
    <div class="stage">
      <Stage/>
      if game.screen == :watching and game.counts_in_sight is some(counts) {
        <Tally counts={counts} wanted={game.request.wanted.counts()}></Tally>
      }
      if game.is_unveiled { <Timeline/> }
    </div>
    // The key starts each screen's panel at its top.
    <div class="panel" key={game.screen}>
      if game.screen != :summary and game.trial is some(trial) { <TrialBar trial={trial}/> }
      match game.screen {
        :welcome => <Welcome/>
        :town => <Briefing/>
        :seeking => <Seeking/>
        :briefing => <RoundBriefing/>
        :watching => <Watching/>
        :naming => <Naming/>
        :reveal => <Result/>
        :summary => if game.trial is some(trial) { <Summary trial={trial}/> }
      }
    </div>
    <tooltips.Tooltips/>
  </main>
}

view Header() {
  var is_cabinet_open = false
  live has_sound = preferences.chosen.has_sound
  live is_warning = stores.has_unsaved and game.screen != :watching

  // Space and Enter belong to this button while it has the focus, so it hands that back in a pass.
  fn switch_sound() {
    preferences.choose(Preferences { ..preferences.chosen, has_sound: not @has_sound })
    if game.screen == :watching { Window.focus("freeze") }
  }

  <header>
    // The warning takes the title's place, which is always in sight, and so covers nothing.
    <h1 class.sr-only={@is_warning}>"A Visitor " <em>"in Slices"</em></h1>
    if @is_warning { <Warning/> }
    <button
      class="ghost icon"
      aria-label="Sound"
      data-tip="Sound"
      aria-pressed={@has_sound}
      on.keydown={if not event.repeat { event.stop_propagation() }}
      on.click={switch_sound()}
    >
      <Icon name={if @has_sound { icons.volume_2 } else { icons.volume_x }}/>
    </button>
    <button
      class="ghost icon"
      aria-label="Kept slices"
      data-tip="Kept slices"
      disabled={game.round.is_committed()}
      on.click={@is_cabinet_open = true}
    >
      <Icon name={icons.shapes}/>
    </button>
    if @is_cabinet_open { <Cabinet on.close={@is_cabinet_open = false}/> }
  </header>
}

// A button only hears Space when it's let go, which is too late to catch a slice.
fn press(event: KeyEvent) {
  if event.key is not " " | "Enter" { return }

  // A key that's held down would otherwise press each button as it appears.
  if event.repeat or game.screen == :watching { event.prevent_default() }
  if not event.repeat { game.freeze() }
}
