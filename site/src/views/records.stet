// The journal, the table of doses and an account of how it all works.
import fields
import extra/data_table
import widgets/tabs
import ../control/trial { Trial }
import ../dose_words
import ../journal { Entry }
import ../rules/clock
import ../session
import ./explanation { Explanation }

table Book    | label: Str {
  journal     | "Journal"
  doses       | "Doses"
  explanation | "How it works"
}

pub view Records() {
  var open = Book.journal

  <section class="panel records" aria-label="Records">
    <tabs.Tabs
      id="records"
      aria-label="Records"
      items={Book.all}
      selected={@open}
      on.select={@open = value}
    >
      view label(book) { {book.label} }
    </tabs.Tabs>
    <tabs.Panel id="records">
      match @open {
        :journal => <Journal entries={session.farm.journal.entries}/>
        :doses => <Doses trials={session.farm.trials}/>
        :explanation => <Explanation/>
      }
    </tabs.Panel>
  </section>
}

view Journal(entries: [Entry]) {
  <ol class="journal" tabindex="0" aria-label="Journal, newest first">
    for entry in entries.reversed() {
      <li>
        <time>{clock.day_and_time(entry.at)}</time>
        if entry.event.is_controllers() {
          <span class="badge primary">"Controller"</span>
        } else {
          <span class="badge">"You"</span>
        }
        <span class="event">{entry.event.words()}</span>
      </li>
    }
  </ol>
}

data DoseRow { at: Int, pump: Text, ml: Int, probe: Text, expected: F64, seen: F64, response: Text }
DoseRow is fields.Fields

fn row_for(trial: Trial) -> DoseRow {
  DoseRow {
    at: trial.dose.at,
    pump: trial.dose.pump.label,
    ml: trial.dose.ml,
    probe: trial.probe().label,
    expected: trial.expected,
    seen: trial.seen(),
    response: dose_words.response(trial.response()),
  }
}

view Doses(trials: [Trial]) {
  live columns = [
    data_table.column("at", "Time", width: 130),
    data_table.column("pump", "Pump", filter: true),
    data_table.column("ml", "mL"),
    data_table.column("expected", "Expected"),
    data_table.column("seen", "Seen"),
    data_table.column("response", "Response", filter: true),
  ]
  live rows = trials.map(row_for)
  live table =
    data_table.table(@rows, row => "{row.at}", @columns, default_sort: "-at", is_paged: false)

  <div class="doses">
    <div class="row">
      for column in @columns.filter(it => it.filter) key column.field {
        <data_table.Filter table={@table} field={column.field}/>
      }
    </div>
    <data_table.Table table={@table} label="Doses" cards={false} style.max-height="20rem">
      view cell(row, field) {
        match field {
          "at" => "{clock.day_and_time(row.at)}"
          "expected" => "{row.probe} {dose_words.change(row.expected)}"
          "seen" => "{dose_words.change(row.seen)}"
          else => "{@table.cell_text(row, field)}"
        }
      }
    </data_table.Table>
  </div>
}
