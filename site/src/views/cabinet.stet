// Every slice that a press has kept, whether or not it was accepted.
import widgets/dialog
import ../known
import ../progress
import ../rules/keepsake { Press }
import ../rules/slice { Slice }
import ../rules/traveler
import ../solids/solid { Solid }
import ../stores
import ./figures { Figure, Grade }
import ./warning { Warning }

// Each slice is cut again when it's shown, so they come a shelf at a time.
const shelf_size = 12

pub view Cabinet(on.close) {
  var shelves = 1
  live oldest_shown = max(progress.presses.size - @shelves * shelf_size, 0)

  <dialog.Dialog class="cabinet" aria-label="Kept slices" on.close={on.close()}>
    <header>
      <hgroup>
        <h2>"Kept slices"</h2>
        <p>
          if stores.reading_of(:slices) == :unavailable {
            "This browser wouldn't open its storage, so earlier slices may be missing."
          } else if progress.presses.is_empty() {
            "Nothing yet."
            if not stores.has_unsaved {
              " Each slice that you freeze will stay here, even the mistakes."
            }
          } else {
            "You've frozen {progress.presses.size.with_noun("slice", "slices")}."
            if not stores.has_unsaved { " The town throws nothing away." }
          }
        </p>
      </hgroup>
      <button on.click={on.close()}>"Close"</button>
    </header>
    if stores.has_unsaved { <Warning/> }
    <ul>
      for i in reverse @oldest_shown..progress.presses.size {
        <Exhibit press={progress.presses[i]}/>
      }
    </ul>
    if @oldest_shown > 0 {
      <button on.click={@shelves += 1}>"Show older slices"</button>
    }
  </dialog.Dialog>
}

view Exhibit(press: Press) {
  live cut = cut_again(press)
  live verdict = known.judgments.find(press)?.verdict

  <li class.refused={not (@verdict?.is_accepted() else false)}>
    <Figure slice={@cut.1}/>
    <strong>"From {@cut.0.title}"</strong>
    <small>"for {press.client.title()}"</small>
    if @verdict is some(verdict) {
      <Grade verdict={verdict}/>
    } else {
      <small>"being judged…"</small>
    }
  </li>
}

// A kept slice, and the solid that it came from.
fn cut_again(press: Press) -> (Solid, Slice) {
  match press.client {
    :citizen(errand) =>
      (errand.solid, known.commission_from(press.client).request.pass.slice_at(press.tick))
    :traveler(number) => {
      pass = traveler.pass_of(number)
      (pass.solid, pass.slice_at(press.tick))
    }
  }
}
