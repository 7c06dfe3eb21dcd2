// These scenes move a note with its Move button.
import calls { Seen }
import test_tabs { BrowserTab, css, role }
import server/scenarios { wait }
import ./ages { ages }
import ./helpers { add_ranch, add_well }
import ./main { play }
import ./moved_notes { figures, move_lines }
import ./moves { bar_k, BarK, lowered, move_note }
import ./notes
import ./wells

with scenarios, test_tabs

fn begin_move(tab: BrowserTab, number: Int, well: Str, reason: Str = "Wrong well") {
  tab.click("Move note {number}")
  tab.click("To which well?")
  tab.click(role(:option, well))
  tab.type("Why?", reason)
}

test "a repairer moves a note, and the owner follows it from one well to the other and back" {
  play(() => {
    BarK { ray, ann, house, barn, .. } = bar_k()
    rays = ray.open_tab("/wells/{house}")
    begin_move(rays, 2, "Barn, Bar K")
    rays.click("Move note")
    expect rays.count(css("dialog")) == 0 and figures(rays)[0] == "315 ft"
    expect ann.send(Server.wells.list()).map(it => "{it.name} {it.last_work?.year else 0}")
      == ["House 2010", "Barn 2020"]

    tab = ann.open_tab("/wells/{house}")
    expect figures(tab) == ["315 ft", "Jan 1, 2010", "Not known"]
    expect tab.texts(css("#note-2 :is(.danger, .moved, footer)")) == [
      "Struck out",
      "Moved to Barn, Bar K, as note 3",
      "Note 2 · Struck out by ray on Mar 1, 2027: Wrong well",
    ]

    tab.click("Moved to Barn, Bar K, as note 3")
    expect tab.address().ends_with("/wells/{barn}#note-3")
    expect figures(tab) == ["252 ft", "Jan 1, 2010", "180 ft"]
    expect ages(tab) == ["2 since 2020", "10 since 2010"]
    expect tab.texts(css("#note-3 :is(.remarks, .moved, footer)")) == [
      "Lowered for the drought",
      "Moved from House, Bar K, note 2",
      "Note 3 · Entered by ray on Mar 1, 2027",
    ]

    tab.click("Moved from House, Bar K, note 2")
    expect tab.address().ends_with("/wells/{house}#note-2")
  })
}

test "the old note has no buttons, and the new one can be moved back" {
  play(() => {
    BarK { ray, house, barn, .. } = bar_k()
    _ = move_note(ray, house, 2, barn)
    tab = ray.open_tab("/wells/{house}")
    expect tab.texts(css(".note-buttons > *")) == ["Correct", "Strike out", "Move"]
    expect tab.count(css("#note-2 .note-buttons > *")) == 0

    tab.click("Moved to Barn, Bar K, as note 3")
    begin_move(tab, 3, "House, Bar K")
    tab.click("Move note")
    expect figures(tab)[0] == "210 ft"
    expect tab.texts(css("#note-3 .moved"))
      == ["Moved from House, Bar K, note 2", "Moved to House, Bar K, as note 3"]
    tab.click("Moved to House, Bar K, as note 3")
    expect figures(tab)[0] == "357 ft"
    expect move_lines(tab) == ["Moved from Barn, Bar K, note 3", "Moved to Barn, Bar K, as note 3"]
  })
}

test "Move isn't offered to an owner, or for a note that's struck out" {
  play(() => {
    BarK { ray, ann, house, .. } = bar_k()
    ray.send(Server.notes.strike_out(house, 2, Seen.of(1), "Entered twice"))
    expect not ann.open_tab("/wells/{house}").is_visible("Move note 1")
    tab = ray.open_tab("/wells/{house}")
    expect tab.is_visible("Move note 1")
      and tab.texts(css("#note-2 .note-buttons > *")) == ["Put back"]
  })
}

test "every other well is offered, by ranch and name, and is found by words from either" {
  play(() => {
    BarK { ray, house, .. } = bar_k()
    (lazy_j, arrow) = (add_ranch(ray, "Lazy J"), add_ranch(ray, "arrow"))
    theirs = add_well(ray, lazy_j, "House")
    for ranch in [lazy_j, arrow] { _ = add_well(ray, ranch, "Corrals") }
    tab = ray.open_tab("/wells/{house}")
    tab.click("Move note 2")
    tab.click("To which well?")
    expect tab.texts(role(:option))
      == ["Corrals, arrow", "Barn, Bar K", "Corrals, Lazy J", "House, Lazy J"]
    tab.type("To which well?", "House, Bar K")
    expect tab.count(role(:option)) == 0 and tab.is_visible("No other well matches.")
    tab.type("To which well?", "lazy j, hou")
    expect tab.texts(role(:option)) == ["House, Lazy J"]
    tab.click(role(:option))
    tab.type("Why?", "Wrong ranch")
    tab.click("Move note")
    expect ray.send(Server.notes.list(theirs)).map(it => it.current.report) == [lowered()]
  })
}

test "of two wells that read the same, the note goes to the one that was picked" {
  picked = each(0, 1)
  play(() => {
    BarK { ray, house, .. } = bar_k()
    ids = [
      add_well(ray, add_ranch(ray, "East, Lazy J"), "Tank"),
      add_well(ray, add_ranch(ray, "Lazy J"), "Tank, East"),
    ]

    tab = ray.open_tab("/wells/{house}")
    tab.click("Move note 2")
    tab.type("To which well?", "tank")
    for _ in 0..=picked { tab.press_in("To which well?", "down") }
    tab.press_in("To which well?", "enter")
    tab.type("Why?", "Wrong ranch")
    tab.click("Move note")
    expect ids.find_where(id => not ray.send(Server.notes.list(id)).is_empty()) == picked
  })
}

test "a move needs a well and a reason" {
  (well, reason, refusal) = each(
    ("Barn, Bar K", "  ", "Say why, in up to 300 characters."),
    ("Bar", "Wrong well", "Choose one of the options."),
  )
  play(() => {
    BarK { ray, house, barn, .. } = bar_k()
    before = [house, barn].map(id => ray.send(Server.notes.list(id)))
    tab = ray.open_tab("/wells/{house}")
    tab.click("Move note 2")
    tab.type("To which well?", well)
    tab.type("Why?", reason)
    tab.click("Move note")
    expect tab.is_visible(refusal)
    expect [house, barn].map(id => ray.send(Server.notes.list(id))) == before
  })
}

test "a move that was begun before a correction is refused, until it's begun again" {
  play(() => {
    BarK { ray, tom, house, barn, .. } = bar_k()
    tab = ray.open_tab("/wells/{house}")
    begin_move(tab, 2, "Barn, Bar K")
    tom.send(Server.notes.correct(house, 2, Seen.of(1), lowered(3), "Miscounted"))
    before = [house, barn].map(id => ray.send(Server.notes.list(id)))
    wait(each(0s, 15s))
    for _ in 0..2 {
      tab.click("Move note")
      expect tab.has_text(
        css("dialog"),
        "Someone has amended this note since you chose to move it.",
      )
      expect [house, barn].map(id => ray.send(Server.notes.list(id))) == before
    }

    tab.click("Cancel")
    begin_move(tab, 2, "Barn, Bar K")
    tab.click("Move note")
    expect figures(ray.open_tab("/wells/{barn}"))[0] == "273 ft"
  })
}

test "on a phone, neither the history nor the choice of a well scrolls sideways" {
  width = each(320, 390)
  play(() => {
    BarK { ray, house, .. } = bar_k()
    longest = "W".repeat(80)
    _ = move_note(ray, house, 1, add_well(ray, add_ranch(ray, longest), longest))
    tab = ray.open_tab("/wells/{house}")
    tab.resize(width, 800)
    expect move_lines(tab).size == 1 and not tab.overflows_horizontally(css("main"))
    tab.click("Move note 2")
    tab.click("To which well?")
    for part in [css("dialog"), css("[role=listbox]")] {
      box = tab.bounding_box(part)
      expect not tab.overflows_horizontally(part) and 0.0 <= box.x <= F64(width) - box.width
    }
  })
}
