// These scenes move a note to another well.
import calls { Edit, Seen }
import tasks
import test_tabs { BrowserTab, css, role }
import server/scenarios { kill, start, TestClient, wait }
import ../share/logbook { standing_notes }
import ../share/pipe { steel }
import ../share/places { RanchDetails, WellDetails }
import ../share/report { added, changed, counted, day, Report }
import ./helpers {
  add_note, add_ranch, add_well, ages, BarK, bar_k, figures, list_column, lowering, manager,
  move_note, owner_of, repairer,
}
import ./main { play }
import ./notes
import ./ranches
import ./wells

with scenarios, test_tabs

// Tom has put Barn's lowering on House. Barn has had a visit, so that note will get a new number.
fn toms_mistake() -> BarK {
  ranch = bar_k(is_lowered_by_tom: true)
  add_note(ranch.ray, ranch.barn, Report { date: day("2012-01-01"), work: :visit })
  ranch
}

fn move_lines(tab: BrowserTab) -> List<Text> { tab.texts(css(".moved")) }

// ## With the Move button

fn begin_move(tab: BrowserTab, number: Int, well: Str, reason: Str = "Wrong well") {
  tab.click("Move note {number}")
  tab.click("To which well?")
  tab.click(role(:option, well))
  tab.type("Why?", reason)
}

test "a repairer moves a note, and the owner follows it from one well to the other and back" {
  play(() => {
    BarK { ray, ann, house, barn, .. } = toms_mistake()
    rays = ray.open_tab("/wells/{house}")
    begin_move(rays, 2, "Barn, Bar K")
    rays.click("Move note")
    expect rays.count(css("dialog")) == 0 and figures(rays)[0] == "315 ft"
    expect ann.send(Server.wells.list()).map(it => "{it.name} {it.last_work?.year else 0}")
      == ["House 2010", "Barn 2020"]

    tab = ann.open_tab("/wells/{house}")
    expect figures(tab) == ["315 ft", "Jan 1, 2010", "Not known"]
    expect tab.texts(css("#note-2 :is(.danger, .moved, footer)")) == [
      "Struck out",
      "Moved to Barn, Bar K, as note 3",
      "Note 2 · Struck out by ray on Mar 1, 2027: Wrong well",
    ]

    tab.click("Moved to Barn, Bar K, as note 3")
    expect tab.address().ends_with("/wells/{barn}#note-3")
    expect figures(tab) == ["252 ft", "Jan 1, 2010", "180 ft"]
    expect ages(tab) == ["2 since 2020", "10 since 2010"]
    expect tab.texts(css("#note-3 :is(.remarks, .moved, footer)")) == [
      "Lowered for the drought",
      "Moved from House, Bar K, note 2",
      "Note 3 · Entered by ray on Mar 1, 2027",
    ]

    tab.click("Moved from House, Bar K, note 2")
    expect tab.address().ends_with("/wells/{house}#note-2")
  })
}

test "the old note has no buttons, and the new one can be moved back" {
  play(() => {
    BarK { ray, house, barn, .. } = toms_mistake()
    _ = move_note(ray, house, 2, barn)
    tab = ray.open_tab("/wells/{house}")
    expect tab.texts(css(".note-buttons > *")) == ["Correct", "Strike out", "Move"]
    expect tab.count(css("#note-2 .note-buttons > *")) == 0

    tab.click("Moved to Barn, Bar K, as note 3")
    begin_move(tab, 3, "House, Bar K")
    tab.click("Move note")
    expect figures(tab)[0] == "210 ft"
    expect tab.texts(css("#note-3 .moved"))
      == ["Moved from House, Bar K, note 2", "Moved to House, Bar K, as note 3"]
    tab.click("Moved to House, Bar K, as note 3")
    expect figures(tab)[0] == "357 ft"
    expect move_lines(tab) == ["Moved from Barn, Bar K, note 3", "Moved to Barn, Bar K, as note 3"]
  })
}

test "Move isn't offered to an owner, or for a note that's struck out" {
  play(() => {
    BarK { ray, ann, house, .. } = toms_mistake()
    ray.send(Server.notes.strike_out(house, 2, Seen.of(1), "Entered twice"))
    expect not ann.open_tab("/wells/{house}").is_visible("Move note 1")
    tab = ray.open_tab("/wells/{house}")
    expect tab.is_visible("Move note 1")
      and tab.texts(css("#note-2 .note-buttons > *")) == ["Put back"]
  })
}

test "every other well is offered, by ranch and name, and is found by words from either" {
  play(() => {
    BarK { ray, house, .. } = toms_mistake()
    (lazy_j, arrow) = (add_ranch(ray, "Lazy J"), add_ranch(ray, "arrow"))
    theirs = add_well(ray, lazy_j, "House")
    for ranch in [lazy_j, arrow] { _ = add_well(ray, ranch, "Corrals") }
    tab = ray.open_tab("/wells/{house}")
    tab.click("Move note 2")
    tab.click("To which well?")
    expect tab.texts(role(:option))
      == ["Corrals, arrow", "Barn, Bar K", "Corrals, Lazy J", "House, Lazy J"]
    tab.type("To which well?", "House, Bar K")
    expect tab.count(role(:option)) == 0 and tab.is_visible("No other well matches.")
    tab.type("To which well?", "lazy j, hou")
    expect tab.texts(role(:option)) == ["House, Lazy J"]
    tab.click(role(:option))
    tab.type("Why?", "Wrong ranch")
    tab.click("Move note")
    expect ray.send(Server.notes.list(theirs)).map(it => it.current.report) == [lowering()]
  })
}

test "of two wells that read the same, the note goes to the one that was picked" {
  picked = each(0, 1)
  play(() => {
    BarK { ray, house, .. } = toms_mistake()
    ids = [
      add_well(ray, add_ranch(ray, "East, Lazy J"), "Tank"),
      add_well(ray, add_ranch(ray, "Lazy J"), "Tank, East"),
    ]

    tab = ray.open_tab("/wells/{house}")
    tab.click("Move note 2")
    tab.type("To which well?", "tank")
    for _ in 0..=picked { tab.press_in("To which well?", "down") }
    tab.press_in("To which well?", "enter")
    tab.type("Why?", "Wrong ranch")
    tab.click("Move note")
    expect ids.find_where(id => not ray.send(Server.notes.list(id)).is_empty()) == picked
  })
}

test "a move needs a well and a reason" {
  (well, reason, refusal) = each(
    ("Barn, Bar K", "  ", "Say why, in up to 300 characters."),
    ("Bar", "Wrong well", "Choose one of the options."),
  )
  play(() => {
    BarK { ray, house, barn, .. } = toms_mistake()
    before = [house, barn].map(id => ray.send(Server.notes.list(id)))
    tab = ray.open_tab("/wells/{house}")
    tab.click("Move note 2")
    tab.type("To which well?", well)
    tab.type("Why?", reason)
    tab.click("Move note")
    expect tab.is_visible(refusal)
    expect [house, barn].map(id => ray.send(Server.notes.list(id))) == before
  })
}

test "a move that was begun before a correction is refused, until it's begun again" {
  play(() => {
    BarK { ray, tom, house, barn, .. } = toms_mistake()
    tab = ray.open_tab("/wells/{house}")
    begin_move(tab, 2, "Barn, Bar K")
    tom.send(Server.notes.correct(house, 2, Seen.of(1), lowering(3), "Miscounted"))
    before = [house, barn].map(id => ray.send(Server.notes.list(id)))
    wait(each(0s, 15s))
    for _ in 0..2 {
      tab.click("Move note")
      expect tab.has_text(
        css("dialog"),
        "Someone has amended this note since you chose to move it.",
      )
      expect [house, barn].map(id => ray.send(Server.notes.list(id))) == before
    }

    tab.click("Cancel")
    begin_move(tab, 2, "Barn, Bar K")
    tab.click("Move note")
    expect figures(ray.open_tab("/wells/{barn}"))[0] == "273 ft"
  })
}

test "on a phone, neither the history nor the choice of a well scrolls sideways" {
  width = each(320, 390)
  play(() => {
    BarK { ray, house, .. } = toms_mistake()
    longest = "W".repeat(80)
    _ = move_note(ray, house, 1, add_well(ray, add_ranch(ray, longest), longest))
    tab = ray.open_tab("/wells/{house}")
    tab.resize(width, 800)
    expect move_lines(tab).size == 1 and not tab.overflows_horizontally(css("main"))
    tab.click("Move note 2")
    tab.click("To which well?")
    for part in [css("dialog"), css("[role=listbox]")] {
      box = tab.bounding_box(part)
      expect not tab.overflows_horizontally(part) and 0.0 <= box.x <= F64(width) - box.width
    }
  })
}

// ## What both wells show afterward

test "a note that's moved in before a count clears its flag, and gives the pipe its ages" {
  play(() => {
    BarK { ray, ann, house, barn, .. } = toms_mistake()
    add_note(ray, barn, counted("2022-01-01", [(12, steel)]))
    tab = ann.open_tab("/wells/{barn}")
    expect tab.is_visible("Extra: 2 × 21 ft of 1¼ in galvanized") and figures(tab)[0] == "252 ft"
    expect ages(tab) == ["12 since 2022 or earlier"]

    expect move_note(ray, house, 2, barn) == 4
    wait(3s)
    expect tab.count(css(".flag")) == 0 and figures(tab)[0] == "252 ft"
    expect ages(tab) == ["2 since 2020", "10 since 2010"]
  })
}

test "a corrected note arrives with one version, and its others stay on the old well" {
  play(() => {
    BarK { ray, tom, ann, house, barn } = toms_mistake()
    tom.send(Server.notes.correct(house, 2, Seen.of(1), lowering(3), "Miscounted"))
    _ = ray.send(Server.notes.move(house, 2, Seen.of(2), barn, "Wrong well"))
    tab = ann.open_tab("/wells/{barn}")
    expect figures(tab)[0] == "273 ft" and tab.count(css("#note-3 details")) == 0

    tab.click("Moved from House, Bar K, note 2")
    tab.click("Read the original and each correction")
    expect tab.texts(css("#note-2 .version :is(li, .byline)")) == [
      "Added 2 × 21 ft of 1¼ in galvanized at the top",
      "Entered by tom on Mar 1, 2027",
      "Added 3 × 21 ft of 1¼ in galvanized at the top",
      "Corrected by tom on Mar 1, 2027: Miscounted",
    ]
  })
}

test "a note that was corrected, struck out and put back arrives with one version, and leaves five" {
  play(() => {
    BarK { ray, house, barn, .. } = bar_k()
    ray.send(Server.notes.correct(house, 2, Seen.of(1), lowering(3), "Miscounted"))
    ray.send(Server.notes.strike_out(house, 2, Seen.of(2), "Entered twice"))
    tab = ray.open_tab("/wells/{house}")
    tab.click("Put back note 2")
    tab.type("Why is it being corrected?", "It wasn't")
    tab.click("Save correction")
    expect figures(tab)[0] == "378 ft"

    begin_move(tab, 2, "Barn, Bar K")
    tab.click("Move note")
    expect move_lines(tab) == ["Moved to Barn, Bar K, as note 2"]
    expect [house, barn].map(id => ray.send(Server.notes.list(id))[1].revision()) == [5, 1]
    tab.visit("/")
    expect list_column(tab, "Well") == ["Barn", "House"]
    expect list_column(tab, "Pump depth") == ["273 ft", "315 ft"]
  })
}

test "a count leaves its flag and its explanation behind" {
  play(() => {
    BarK { ray, tom, ann, house, barn } = toms_mistake()
    add_note(ray, house, counted("2022-01-01", [(10, steel)]))
    toms = tom.open_tab("/wells/{house}")
    expect toms.is_visible("Missing: 7 × 21 ft of 1¼ in galvanized")
    toms.click("Explain the flag on note 3")
    toms.type("What did you find?", "Another crew raised it")
    toms.click("Mark as explained")

    _ = move_note(ray, house, 3, barn)
    tab = ann.open_tab("/wells/{barn}")
    expect figures(tab)[..2] == ["210 ft", "Jan 1, 2022"]
    expect tab.count(css(".flag, .explanation")) == 0
    tab.click("Moved from House, Bar K, note 3")
    expect figures(tab)[..2] == ["357 ft", "Jan 1, 2010"]
    expect tab.texts(css("#note-3 .explanation"))
      == ["An earlier flag was explained by tom on Mar 1, 2027: Another crew raised it"]
  })
}

test "the lines give the present names, and outlast a correction, a strike-out and a restart" {
  play(() => {
    BarK { ray, tom, ann, house, barn } = toms_mistake()
    _ = move_note(ray, house, 2, barn)
    details = ray.send(Server.wells.one(barn)).details
    renaming = Edit.of(details, WellDetails { ..details, name: "Corral" })
    _ = ray.send(Server.wells.update(barn, renaming))
    tom.send(Server.notes.correct(barn, 3, Seen.of(1), lowering(1), "Miscounted"))
    tab = ann.open_tab("/wells/{barn}")
    expect figures(tab)[0] == "231 ft" and move_lines(tab) == ["Moved from House, Bar K, note 2"]
    tab.click("Moved from House, Bar K, note 2")
    expect move_lines(tab) == ["Moved to Corral, Bar K, as note 3"]
    kill()
    start([])
    tab.reload()
    expect move_lines(tab) == ["Moved to Corral, Bar K, as note 3"]

    ranch_id = ray.send(Server.wells.one(house)).ranch_id
    rebranding = Edit.of(RanchDetails { name: "Bar K" }, RanchDetails { name: "Bar Q" })
    _ = ray.send(Server.ranches.update(ranch_id, rebranding))
    tom.send(Server.notes.strike_out(barn, 3, Seen.of(2), "Never done"))
    expect move_lines(ann.open_tab("/wells/{barn}")) == ["Moved from House, Bar Q, note 2"]
  })
}

test "an owner has the lines only while both wells are theirs" {
  play(() => {
    (BarK { ray, ann, house, barn, .. }, office) = (toms_mistake(), manager())
    _ = move_note(ray, house, 2, barn)
    (home, lazy_j) = (ray.send(Server.wells.one(house)).ranch_id, add_ranch(ray, "Lazy J"))
    bo = owner_of(lazy_j, "bo")
    office.send(Server.wells.move(barn, Seen.of(home), lazy_j))
    (anns, bos) = (ann.open_tab("/wells/{house}"), bo.open_tab("/wells/{barn}"))
    expect move_lines(anns).is_empty() and move_lines(bos).is_empty()
    expect anns.is_visible("Note 2 · Struck out by ray on Mar 1, 2027: Wrong well")
    expect move_lines(ray.open_tab("/wells/{house}")) == ["Moved to Barn, Lazy J, as note 3"]

    ann_id = copy ann.send(Server.ranches.list())[0].owners[0].id
    office.send(Server.ranches.change_owners(lazy_j, [ann_id], []))
    wait(3s)
    expect move_lines(anns) == ["Moved to Barn, Lazy J, as note 3"] and move_lines(bos).is_empty()
  })
}

test "a link brings the other note into view, however far down its history it is" {
  (width, height) = each((1280, 720), (390, 800))
  play(() => {
    BarK { ray, ann, house, barn, .. } = toms_mistake()
    _ = move_note(ray, house, 2, barn)
    for year in 2000..2009 { add_note(ray, barn, counted("{year}-01-01", [])) }
    for month in 1..=9 {
      add_note(ray, barn, counted("2021-0{month}-01", [(12, steel)]))
    }

    tab = ann.open_tab("/wells/{house}")
    tab.resize(width, height)
    tab.click("Moved to Barn, Bar K, as note 3")
    wait(2s)
    (note, bar) = (tab.bounding_box(css("#note-3")), tab.bounding_box(css(".shell > header")))
    expect note.y >= 0.0 and note.y + note.height <= F64(height) and not note.overlaps(bar)
  })
}

test "a correction of a note that's moved meanwhile can't be saved, and is kept to copy from" {
  play(() => {
    BarK { ray, tom, house, barn, .. } = toms_mistake()
    tab = tom.open_tab("/wells/{house}/notes/2")
    tab.type("Why is it being corrected?", "Miscounted")
    _ = move_note(ray, house, 2, barn)
    wait(3s)
    if each(false, true) { tab.reload() }
    expect not tab.is_visible("Save correction") and tab.screen().contains("Miscounted")
    tab.click("Moved to Barn, Bar K, as note 3")
    expect tab.address().ends_with("/wells/{barn}#note-3")
  })
}

// ## By calls to the server, as anyone could make

// How many times the lowering counts on each of those wells.
fn lowerings(reader: TestClient, well_ids: [Text]) -> List<Int> {
  well_ids.map(id => {
    standing_notes(reader.send(Server.notes.list(id)))
      .count(it => it.report.date == lowering().date)
  })
}

test "a note is struck out, and all that it now says is entered on the other well by its mover" {
  play(() => {
    BarK { ray, tom, ann, house, barn } = toms_mistake()
    corrected = Report { ..lowering(3), pump: "Goulds" }
    tom.send(Server.notes.correct(house, 2, Seen.of(1), corrected, "Miscounted"))
    wait(1h)
    expect ray.send(Server.notes.move(house, 2, Seen.of(2), barn, "Wrong well")) == 3

    left = copy ann.send(Server.notes.list(house))[1]
    arrived = copy ann.send(Server.notes.list(barn))[2]
    versions = left.earlier + [left.current] + arrived.earlier + [arrived.current]
    expect versions.map(it => (it.report, it.author, it.reason, it.is_struck)) == [
      (lowering(), "tom", "", false),
      (corrected, "tom", "Miscounted", false),
      (corrected, "ray", "Wrong well", true),
      (corrected, "ray", "", false),
    ]
    expect arrived.current.entered == left.current.entered
    expect arrived.current.entered >= left.earlier[1].entered + 1h
  })
}

test "a moved note can't be put back or moved again, but the new one can" {
  play(() => {
    BarK { ray, house, barn, .. } = toms_mistake()
    _ = move_note(ray, house, 2, barn)
    expect ray.send(
      Server.notes.correct(house, 2, Seen.of(2), lowering(each(2, 3)), "Mine")
    ) fails e and e.message == "That note was moved to another well, so it can't be put back."
    next_year = changed("2028-01-01", [added(2, steel)])
    expect ray.send(Server.notes.correct(house, 2, Seen.of(2), next_year, "Mine")) fails e
      and e.message == "The date of the work can't be in the future."
    expect ray.send(Server.notes.move(house, 2, Seen.of(2), barn, "Again")) fails e
      and e.message == "That note is struck out, so it can't be moved."
    expect lowerings(ray, [house, barn]) == [0, 1]

    ray.send(Server.notes.strike_out(barn, 3, Seen.of(1), "Entered twice"))
    ray.send(Server.notes.correct(barn, 3, Seen.of(2), lowering(), "It wasn't"))
    expect ray.send(Server.notes.move(barn, 3, Seen.of(3), house, "It was House")) == 3
    expect lowerings(ray, [house, barn]) == [1, 0]
  })
}

test "a move that's refused changes neither well" {
  play(() => {
    BarK { ray, tom, ann, house, barn } = toms_mistake()
    ray.send(Server.notes.strike_out(house, 1, Seen.of(1), "Entered twice"))
    tom.send(Server.notes.correct(house, 2, Seen.of(1), lowering(3), "Miscounted"))
    before = [house, barn].map(id => ray.send(Server.notes.list(id)))

    expect ann.send(Server.notes.move(house, 2, Seen.of(2), barn, "Mine")) fails e
      and e.message == "Only the repair crew can change these records."
    expect ray.send(Server.notes.move(house, 2, Seen.of(2), house, "Why")) fails e
      and e.message == "That's the well that the note is on."
    expect ray.send(Server.notes.move(house, 1, Seen.of(2), barn, "Why")) fails e
      and e.message == "That note is struck out, so it can't be moved."
    expect move_note(ray, house, 2, barn) fails e and e.code == "changed_elsewhere"
    expect move_note(ray, house, 3, barn) fails e and e.message == "There's no such note."
    expect ray.send(Server.notes.move(house, 2, Seen.of(2), "nowhere", "Why")) fails e
      and e.kind is :not_found
    expect [house, barn].map(id => ray.send(Server.notes.list(id))) == before
  })
}

test "of two moves and a correction at once, just one happens, and the note counts once" {
  play(() => {
    BarK { ray, tom, house, barn, .. } = toms_mistake()
    (sue, corrals) = (repairer("sue"), add_well(ray, add_ranch(ray, "Lazy J"), "Corrals"))
    simulate(only: [], () => {
      replies = tasks.map_index(3, i => match i {
        0 => sue.post_call(Server.notes.correct(house, 2, Seen.of(1), lowering(3), "Miscounted"))
        1 => ray.post_call(Server.notes.move(house, 2, Seen.of(1), barn, "Wrong well"))
        else => tom.post_call(Server.notes.move(house, 2, Seen.of(1), corrals, "Wrong well"))
      })

      winners = replies.map(reply => if reply.status() == 200 { 1 } else { 0 })
      expect winners.sum() == 1 and lowerings(ray, [house, barn, corrals]) == winners
    })
  })
}

test "two notes that cross, while a third is entered, each get a number of their own" {
  play(() => {
    BarK { ray, tom, house, barn, .. } = toms_mistake()
    simulate(only: [], () => {
      numbers = tasks.map_index(3, i => match i {
        0 => move_note(ray, barn, 2, house)
        1 => move_note(tom, house, 2, barn)
        else => ray.send(Server.notes.add(barn, changed("2021-01-01", [added(1, steel)])))
      })

      expect numbers[0] == 3 and numbers[1..].sorted() == [3, 4]
      expect lowerings(ray, [house, barn]) == [0, 1]
    })
  })
}

test "a move is on both wells or neither, and happens once, if the server crashes or its disk fails" {
  play(() => {
    BarK { ray, house, barn, .. } = toms_mistake()
    same_call = ray.with_header("idempotency-key", "first-move")
    moving = Server.notes.move(house, 2, Seen.of(1), barn, "Wrong well")
    _ = simulate(() => same_call.post_call(moving))
    expect lowerings(ray, [house, barn]).sum() == 1
    expect same_call.send(moving) == 3 and lowerings(ray, [house, barn]) == [0, 1]
  })
}
