// The report's list of terms, from which the player chooses the one on show.
import fields
import extra/data_table { Query, column }
import extra/data_table/pagination { Pagination }
import ./game
import ./habits
import ./terms { Scope, Term }
import ./titles { title_for }

const terms_per_page = 10

data TermRow { index: Size, right: Text, lost: Text, title: Text }

TermRow is fields.Fields

fn row_for(term: Term) -> TermRow {
  entries = terms.entries_of(term.afternoons)
  TermRow {
    index: term.index,
    right: "{habits.count_right(entries)} of {entries.size}",
    lost: "{habits.minutes_lost(entries)} min",
    title: title_for(entries) else "No title yet",
  }
}

// The list opens at the term on show, and at the newest for All afternoons.
fn first_query() -> Query {
  position = game.listed_terms.find_where(term => game.scope == :term(term.index)) else 0
  Query { page: position / terms_per_page + 1, page_size: terms_per_page }
}

pub view TermList(on.choose: Scope) {
  var query = first_query()
  live columns = [
    column("term", "Term", has_data: false),
    column("right", "Right", sortable: false, numeric: true),
    column("lost", "Lost", sortable: false, numeric: true),
    column("title", "Title", sortable: false, cell_class: "wrap"),
  ]
  live table = data_table.table(
    game.listed_terms.map(row_for),
    row => "{row.index}",
    @columns,
    @query,
    on.query: @query = value,
  )

  <section class="terms">
    <header>
      <h3>"Your terms"</h3>
      <Choice scope={:all_afternoons} on.choose={on.choose(value)}/>
    </header>
    <data_table.Table table={@table} label="Terms" cards={false}>
      view cell(row, field) {
        match field {
          "term" => <Choice scope={:term(row.index)} on.choose={on.choose(value)}/>
          else => "{@table.cell_text(row, field)}"
        }
      }
    </data_table.Table>
    if @table.page_count > 1 {
      <Pagination
        label="Pages of terms"
        page={@table.page_number}
        page_count={@table.page_count}
        on.change={@query.page = value}
      />
    }
  </section>
}

view Choice(scope: Scope, on.choose: Scope) {
  <button class="small choice" aria-current={scope == game.scope} on.click={on.choose(scope)}>
    {scope.label()}
  </button>
}
