// The noticeboard's table of the names that each listener would put in a gap.
import fields
import extra/data_table
import ../pictures/portrait { Portrait }
import ../show/season { Season }
import ../town/listeners { Listener }
import ../town/topics { Person }

pub data Names { listener: Listener, one: Text, two: Text, three: Text }
pub Names is fields.Fields

const gaps = ["one", "two", "three"]

fn rows(season: Season, apology: Person?) -> List<Names> {
  town = season.town_after(apology)
  Listener.all.map(listener => Names {
    listener,
    one: town.forecast(listener, 1),
    two: town.forecast(listener, 2),
    three: town.forecast(listener, 3),
  })
}

pub view Forecast(season: Season, apology: Person?) {
  live usual = rows(season, none)
  live expected = rows(season, apology)
  live columns = [
    data_table.column("listener", "Syllables", sortable: false),
    data_table.column("one", "One", sortable: false),
    data_table.column("two", "Two", sortable: false),
    data_table.column("three", "Three", sortable: false),
  ]
  live table = data_table.table(@expected, row => row.listener.name, @columns, is_paged: false)
  live changes = @expected.sum(row => gaps.count(gap => name_replaced(row, gap) is not none))

  // The name that would be here with no apology, if that's a different one.
  fn name_replaced(row: Names, gap: Str) -> Text? {
    before = @table.cell_text(try @usual.first_where(it => it.listener == row.listener), gap)
    if before == @table.cell_text(row, gap) { none } else { before }
  }

  <div class="forecast">
    <h3>"If you bleep a name tonight"</h3>
    <p class="small-print">
      "Each listener will guess this, until the first calls, unless another word in the line names or suggests someone."
      " Bleep the name in the apology, and they’ll guess as if you’d chosen nobody."
    </p>
    <data_table.Table table={@table} label="Forecast" cards={false}>
      view cell(row, field) {
        if field == "listener" {
          <Who listener={row.listener}/>
        } else if name_replaced(row, field) is some(before) {
          <mark class="name">"{@table.cell_text(row, field)}"</mark>
          " "
          <small>"was {before}"</small>
        } else {
          <span class="name">"{@table.cell_text(row, field)}"</span>
        }
      }
    </data_table.Table>
    <p class="effect" role="status">
      if apology is some(person) {
        names = if @changes == 0 { "no names" } else { @changes.with_noun("name", "names") }
        "An apology to {person.label()} changes {names}."
      } else {
        "No apology is chosen."
      }
    </p>
  </div>
}

view Who(listener: Listener) {
  <span class="who theme-{listener.obsession.name}">
    <span class="face"><Portrait who={:phone(listener)}/></span>
    {listener.label}
  </span>
}
