// The panel once a trial's five rounds have been played.
import fields { Fields }
import extra/data_table
import ../bests
import ../game
import ../rules/attempt { Outcome }
import ../rules/client { Client, TravelerNumber }
import ../rules/slice { Slice }
import ../rules/trial { Mark, Trial, perfect_total }
import ../solids/solid { Solid }
import ../stores
import ../words { record_in_words }
import ./figures { Figure, Grade }

table Column | heading: Str {
  request    | "Request"
  slice      | "Your slice"
  solid      | "Solid"
  answer     | "Answer"
  points     | "Points"
}

// What the table shows of one round.
data Row {
  traveler: TravelerNumber,
  wanted: Slice,
  slice: Slice,
  outcome: Outcome,
  solid: Solid,
  answer: Solid,
  is_right: Bool,
  points: Int,
}

Row is Fields

fn Row.new(mark: Mark) -> Row {
  Row {
    traveler: mark.traveler,
    wanted: mark.attempt.request.wanted,
    slice: mark.attempt.slice,
    outcome: mark.attempt.outcome,
    solid: mark.solid(),
    answer: mark.answer,
    is_right: mark.is_right(),
    points: mark.points(),
  }
}

pub view Summary(trial: Trial) {
  live columns = Column.all.map(column => {
    data_table.column(column.name, column.heading, cell_class: "wrap", has_data: false)
  })

  live rows = trial.marks.map(mark => Row(mark))
  live table = data_table.table(@rows, row => "{row.traveler}", @columns, is_paged: false)

  <hgroup>
    <h2 tabindex="-1" autofocus><em>"{trial.total()}"</em>" of {perfect_total}"</h2>
    <p role="status">
      if stores.reading == :unavailable {
        "Your earlier trials may be missing."
      } else {
        {record_in_words(trial, bests.best_before(trial))}
      }
    </p>
  </hgroup>
  <data_table.Table table={@table} label="The five rounds" class="rounds" cards={false}>
    view cell(row, field) {
      <Cell row={row} column={Column.from_name(field) else panic("there's no such column")}/>
    }
  </data_table.Table>
  if game.has_settled {
    <div class="actions">
      <button class="primary" on.click={game.leave_trial()}>"Back to the town"</button>
    </div>
  }
}

view Cell(row: Row, column: Column) {
  match column {
    :request => <div class="request">
      <Figure slice={row.wanted}/>
      <small>{Client.traveler(row.traveler).thing(row.wanted.counts())}</small>
    </div>
    :slice => if row.outcome is :kept(verdict) {
      <Figure slice={row.slice}/>
      <Grade verdict={verdict}/>
    } else {
      <small>"It got away"</small>
    }
    :solid => "{row.solid.title}"
    :answer => <span class={if row.is_right { "right" } else { "wrong" }}>
      {row.answer.title}
    </span>
    :points => <strong>"{row.points}"</strong>
  }
}
