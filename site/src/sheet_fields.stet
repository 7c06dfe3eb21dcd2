// The fields of a note's form.
import editing { Draft }
import icons { Icon }
import extra/sortable { Sortable }
import ../../share/pipe { Diameter, Material, Pipe }
import ../../share/record
import ../../share/replay { Note, Turn }
import ../../share/report { Fate, Line, most_lines }
import ./layout { Field }
import ./sheet { Kind, Row, Sheet }

// `number` is this note's, and `standing` are the well's. A new row begins with the kind of pipe
// that's `usual` there.
pub view SheetFields(edit sheet: Draft<Sheet>, number: Int, standing: [Note], usual: Pipe) {
  live kind = @sheet.kind.value() else :changes
  live turn = turn_of_full_count(@sheet, number)
  live on_record = if @turn is some(turn) { record.lines_before(turn, standing) } else { none }

  <Field label="Date of the work" class="short" type="date" value={edit @sheet.date} required/>
  <fieldset class="choices">
    <legend>"What did you do?"</legend>
    for choice in Kind.all key choice {
      <label>
        <input
          type="radio"
          value={choice.name}
          checked={edit @sheet.kind}
          on.change={@sheet.lines.switch(choice is not :visit)}
        />
        {choice.label}
      </label>
    }
  </fieldset>
  if @kind is :count {
    <fieldset class="choices">
      <legend>"When did you count it?"</legend>
      <label>
        <input type="radio" value="coming_out" checked={edit @sheet.taken}/>"As it came out"
      </label>
      <label>
        <input type="radio" value="going_in" checked={edit @sheet.taken}/>"As it went in"
      </label>
    </fieldset>
    <p class="muted">"List all the pipe, from the top of the well down to the pump."</p>
  }
  if @kind is :pull {
    <p class="muted">
      "List all the pipe that came out or went in, from the top of the well down to the pump."
    </p>
  }
  if @on_record is some(lines) {
    <button type="button" class="small" on.click={@sheet.lines.rows.set(lines.map(row_of))}>
      <Icon name={icons.history}/>"Start from the record"
    </button>
  }
  if @kind is not :visit {
    <PipeRows rows={edit @sheet.lines.rows} kind={@kind} usual={usual}/>
  }
  <div class="columns">
    <Field
      label="Pump, if you saw it"
      value={edit @sheet.pump}
      placeholder="Make, model and horsepower"
    />
    <Field
      label="Feet down to water, if measured"
      value={edit @sheet.water_level}
      inputmode="decimal"
    />
  </div>
  <div>
    <label>
      "Remarks"
      <textarea
        value={edit @sheet.remarks}
        placeholder="The ranch's owners can read these"
      ></textarea>
    </label>
  </div>
}

// Returns none unless the form is for a pull or a count, and has its date.
fn turn_of_full_count(sheet: Draft<Sheet>, number: Int) -> Turn? {
  date = try sheet.date.value()
  match try sheet.kind.value() {
    :pull => Turn { date, counted: none, number }
    :count => Turn { date, counted: try sheet.taken.value(), number }
    :changes | :visit => none
  }
}

fn new_id() -> Int { Random.below(1 << 50) }

fn row_of(line: Line) -> Row {
  Row { id: new_id(), count: line.count, pipe: line.pipe, fate: :put_back }
}

// The number of joints is left blank, so that nobody saves one that they didn't count.
pub fn add_row(edit rows: Draft<List<Row>>, id: Int, pipe: Pipe) {
  edit row = rows.add()
  row.id.set(id)
  row.pipe.set(pipe)
}

view PipeRows(edit rows: Draft<List<Row>>, kind: Kind, usual: Pipe) {
  live ids = @rows.map(row => id_of(row))

  <Sortable
    class="pipe-rows"
    items={@ids}
    id={id => id}
    name={id => "line {(@ids.find(id) else 0) + 1}"}
    label="Lines"
    by_handle_only={true}
    on.move={
      moved = @rows.remove(value.from.index)
      @rows.insert(value.to.index, moved)
    }
  >
    view row(id) {
      at = @ids.find(id) else return
      <PipeRow
        row={edit @rows[at]}
        number={at + 1}
        kind={kind}
        on.remove={@rows.retain(it => id_of(it) != id)}
      />
    }
  </Sortable>
  <button
    type="button"
    class="small"
    disabled={@rows.size >= most_lines}
    on.click={add_row(edit @rows, new_id(), usual)}
  >
    <Icon name={icons.plus}/>"Add a line"
  </button>
}

fn id_of(row: Draft<Row>) -> Int { row.id.value() else panic("a row gets its id as it's added") }

view PipeRow(edit row: Draft<Row>, number: Int, kind: Kind, on.remove) {
  <div class="pipe-row">
    if kind is :changes {
      <label>
        "We"
        <select aria-label="Action, line {number}" value={edit @row.action}>
          <option value="added">"added"</option>
          <option value="removed">"removed"</option>
        </select>
      </label>
    }
    if kind is :pull {
      <label>
        "It was"
        <select aria-label="It was, line {number}" value={edit @row.fate}>
          for fate in Fate.all key fate { <option value={fate.name}>{fate.label}</option> }
        </select>
      </label>
    }
    <Field
      label="Joints"
      aria-label="Joints, line {number}"
      inputmode="numeric"
      value={edit @row.count}
      required
    />
    <Field
      label="Feet each"
      aria-label="Feet each, line {number}"
      inputmode="decimal"
      value={edit @row.pipe.length}
      required
    />
    <label>
      "Size"
      <select aria-label="Size, line {number}" value={edit @row.pipe.diameter}>
        for size in Diameter.all key size { <option value={size.name}>{size.label}</option> }
      </select>
    </label>
    <label>
      "Material"
      <select aria-label="Material, line {number}" value={edit @row.pipe.material}>
        for material in Material.all key material {
          <option value={material.name}>{material.label}</option>
        }
      </select>
    </label>
    if kind is :changes {
      <label>
        "End"
        <select aria-label="End, line {number}" value={edit @row.end}>
          <option value="top">"top"</option>
          <option value="bottom">"bottom"</option>
        </select>
      </label>
    }
    <button
      type="button"
      class="ghost icon"
      aria-label="Remove line {number}"
      on.click={on.remove()}
    >
      <Icon name={icons.x}/>
    </button>
  </div>
}
