// The panel once a trial's five rounds have been played.
import fields { Fields }
import extra/data_table
import ../bests
import ../game
import ../rules/client { Client }
import ../rules/trial { Mark, Trial, perfect_total }
import ../stores
import ../words { record_in_words }
import ./cabinet { Grade }
import ./figures { Figure }

// The marks hold whole passes, so the table is only given their places.
data Row { index: Int }
Row is Fields

pub view Summary(trial: Trial) {
  live columns = ["Request", "Your slice", "Solid", "Answer", "Points"].map(label => {
    data_table.column(label, label, cell_class: "wrap", has_data: false)
  })

  live rows = List.filled_by(trial.marks.size, index => Row { index })
  live table = data_table.table(@rows, row => "{row.index}", @columns, is_paged: false)

  <hgroup>
    <h2 tabindex="-1" autofocus><em>"{trial.total()}"</em>" of {perfect_total}"</h2>
    <p role="status">
      if stores.reading == :unavailable {
        "Your earlier trials may be missing."
      } else {
        {record_in_words(trial, bests.best_before(trial))}
      }
    </p>
  </hgroup>
  <data_table.Table table={@table} label="The five rounds" class="rounds" cards={false}>
    view cell(row, field) { <Cell mark={trial.marks[row.index]} field={field}/> }
  </data_table.Table>
  if game.has_settled {
    <div class="actions">
      <button class="primary" on.click={game.leave_trial()}>"Back to the town"</button>
    </div>
  }
}

view Cell(mark: Mark, field: Str) {
  wanted = mark.attempt.request.wanted

  match field {
    "Request" => <div class="request">
      <Figure slice={wanted}/>
      <small>{Client.traveler(mark.traveler).thing(wanted.counts())}</small>
    </div>
    "Your slice" => if mark.attempt.outcome is :kept(verdict) {
      <Figure slice={mark.attempt.slice}/>
      <Grade verdict={verdict}/>
    } else {
      <small>"It got away"</small>
    }
    "Solid" => "{mark.solid().title}"
    "Answer" => <span class={if mark.is_right() { "right" } else { "wrong" }}>
      {mark.answer.title}
    </span>
    else => <strong>"{mark.points()}"</strong>
  }
}
