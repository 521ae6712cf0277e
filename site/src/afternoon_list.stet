// A term's afternoons, each of which the player can look back at.
import fields
import extra/data_table { column }
import ./game
import ./terms { Played }

data AfternoonRow { number: Size, took: Text, won: Text, lost: Text, can_look_back: Bool }

AfternoonRow is fields.Fields

fn row_for(one: Played) -> AfternoonRow {
  AfternoonRow {
    number: one.number,
    took: one.entry.followed.label,
    won: one.entry.winner.label,
    lost: "{one.entry.minutes_lost()} min",
    can_look_back: game.can_look_back(one),
  }
}

pub view AfternoonList(afternoons: [Played]) {
  live columns = [
    column("afternoon", "No.", has_data: false),
    column("took", "You took", sortable: false, cell_class: "wrap"),
    column("won", "Quickest", sortable: false, cell_class: "wrap"),
    column("lost", "Lost", sortable: false, numeric: true),
    column("result", "Result", numeric: true, has_data: false),
  ]
  live table =
    data_table.table(afternoons.map(one => row_for(one)), row => "{row.number}", @columns)

  <section class="afternoons">
    <h3>"Afternoons of {game.scope.label()}"</h3>
    <data_table.Table table={@table} label="Afternoons" cards={false}>
      view cell(row, field) {
        match field {
          "afternoon" => "{row.number + 1}"
          "result" => if row.can_look_back {
            <button
              class="small"
              aria-label="Look back at afternoon {row.number + 1}"
              on.click={game.look_back(row.number)}
            >
              "Look back"
            </button>
          }
          else => "{@table.cell_text(row, field)}"
        }
      }
    </data_table.Table>
  </section>
}
