// Every slice that a press has kept, whether or not it was accepted.
import widgets/dialog
import ../progress
import ../rules/ledger { Keepsake }
import ./figures { Figure, StarRow }

// Each slice is cut again when it's shown, so they come a shelf at a time.
const shelf_size = 12

pub view Cabinet(on.close) {
  var shelves = 1
  live keepsakes = progress.ledger.keepsakes
  live oldest_shown = max(@keepsakes.size - @shelves * shelf_size, 0)

  <dialog.Dialog class="cabinet" aria-label="Kept slices" on.close={on.close()}>
    <header>
      <hgroup>
        <h2>"Kept slices"</h2>
        <p>
          if @keepsakes.is_empty() {
            "Nothing yet. Each slice that you freeze will stay here, even the mistakes."
          } else {
            "You've frozen {@keepsakes.size.with_noun("slice", "slices")}. The town throws nothing away."
          }
        </p>
      </hgroup>
      <button on.click={on.close()}>"Close"</button>
    </header>
    <ul>
      for i in reverse @oldest_shown..@keepsakes.size { <Exhibit keepsake={@keepsakes[i]}/> }
    </ul>
    if @oldest_shown > 0 {
      <button on.click={@shelves += 1}>"Show older slices"</button>
    }
  </dialog.Dialog>
}

view Exhibit(keepsake: Keepsake) {
  live cut = progress.cut_again(keepsake)

  <li class.refused={not keepsake.verdict.is_accepted()}>
    <Figure slice={@cut.1}/>
    <strong>"From {@cut.0.title}"</strong>
    <small>"for {keepsake.client.title()}"</small>
    if keepsake.verdict is :scored(likeness) {
      <small><StarRow stars={keepsake.verdict.stars()}/> " {likeness}%"</small>
    } else {
      <small>"not scored"</small>
    }
  </li>
}
