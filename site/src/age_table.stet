// The string from the top down, with how long each part of it has been in the well.
import fields
import extra/data_table { column }
import ../../share/ages { rows_by_age }
import ../../share/pipe { Joint }
import ./wording { date_in_words, joints_of }

data Row { id: Text, pipe: Text, age: Text }

Row is fields.Fields

fn rows_of(joints: [Joint]) -> List<Row> {
  rows = rows_by_age(joints)
  List.filled_by(rows.size, i => Row {
    id: "{i}",
    pipe: joints_of(rows[i].count, rows[i].joint.pipe),
    age: "since {date_in_words(rows[i].joint.since)}",
  })
}

// The rows can't be sorted, since their order is the string's.
pub view AgeTable(joints: [Joint]) {
  live columns = [
    column("pipe", "Pipe", sortable: false),
    column("age", "In the well", sortable: false),
  ]
  live rows = rows_of(joints)
  live table = data_table.table(@rows, row => row.id, @columns)

  if not joints.is_empty() {
    <div class="ages stack">
      <h3>"Pipe by age"</h3>
      <data_table.Table table={@table} label="Pipe by age" cards={false}/>
      if @rows.size > data_table.Query {}.page_size { <data_table.Footer table={@table}/> }
    </div>
  }
}
