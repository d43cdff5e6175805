// The paper's table of who is now suspected of what.
import fields
import extra/data_table
import ../show/standings { Reputation }

pub data Suspect { name: Text, scandal: Text, rumors: Int, is_ruined: Bool }
pub Suspect is fields.Fields

pub view Reputations(reputations: [Reputation], were_any_withdrawn: Bool) {
  live suspects = reputations.map(it => Suspect {
    name: "{it.person.label()} the {it.person.job}",
    scandal: it.theme.scandal,
    rumors: it.rumors,
    is_ruined: it.is_ruined,
  })

  live columns = [
    data_table.column("name", "Who", sortable: false, cell_class: "wrap"),
    data_table.column("scandal", "Suspected of", sortable: false, cell_class: "wrap"),
    data_table.column("rumors", "Rumors", sortable: false, numeric: true),
  ]
  live table = data_table.table(@suspects, suspect => suspect.name, @columns, is_paged: false)

  <data_table.Table
    table={@table}
    label="Reputations"
    empty={
      if were_any_withdrawn {
        "Every rumor has been withdrawn."
      } else {
        "Nobody was suspected of anything."
      }
    }
    cards={false}
  >
    view cell(suspect, field) {
      "{@table.cell_text(suspect, field)}"
      if field == "name" and suspect.is_ruined { " " <b class="ruined eyebrow">"Ruined"</b> }
    }
  </data_table.Table>
}
