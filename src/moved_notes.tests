// These scenes read both wells after a note has been moved.
import calls { Edit, Seen }
import test_tabs { BrowserTab, css }
import server/scenarios { kill, start, wait }
import ../share/places { RanchDetails, WellDetails }
import ../share/pipe { steel }
import ../share/report { counted }
import ./ages { ages }
import ./helpers { add_note, add_ranch, manager, owner_of }
import ./main { play }
import ./moves { bar_k, BarK, lowered, move_note }
import ./notes
import ./ranches
import ./wells

with scenarios, test_tabs

// The depth, the last full count and the water level.
pub fn figures(tab: BrowserTab) -> List<Text> { tab.texts(css(".stats dt + dd")) }

pub fn move_lines(tab: BrowserTab) -> List<Text> { tab.texts(css(".moved")) }

test "a note that's moved in before a count clears its flag, and gives the pipe its ages" {
  play(() => {
    BarK { ray, ann, house, barn, .. } = bar_k()
    add_note(ray, barn, counted("2022-01-01", [(12, steel)]))
    tab = ann.open_tab("/wells/{barn}")
    expect tab.is_visible("Extra: 2 × 21 ft of 1¼ in galvanized") and figures(tab)[0] == "252 ft"
    expect ages(tab) == ["12 since 2022 or earlier"]

    expect move_note(ray, house, 2, barn) == 4
    wait(3s)
    expect tab.count(css(".flag")) == 0 and figures(tab)[0] == "252 ft"
    expect ages(tab) == ["2 since 2020", "10 since 2010"]
  })
}

test "a corrected note arrives with one version, and its others stay on the old well" {
  play(() => {
    BarK { ray, tom, ann, house, barn } = bar_k()
    tom.send(Server.notes.correct(house, 2, Seen.of(1), lowered(3), "Miscounted"))
    _ = ray.send(Server.notes.move(house, 2, Seen.of(2), barn, "Wrong well"))
    tab = ann.open_tab("/wells/{barn}")
    expect figures(tab)[0] == "273 ft" and tab.count(css("#note-3 details")) == 0

    tab.click("Moved from House, Bar K, note 2")
    tab.click("Read the original and each correction")
    expect tab.texts(css("#note-2 .version :is(li, .byline)")) == [
      "Added 2 × 21 ft of 1¼ in galvanized at the top",
      "Entered by tom on Mar 1, 2027",
      "Added 3 × 21 ft of 1¼ in galvanized at the top",
      "Corrected by tom on Mar 1, 2027: Miscounted",
    ]
  })
}

test "a count leaves its flag and its explanation behind" {
  play(() => {
    BarK { ray, tom, ann, house, barn } = bar_k()
    add_note(ray, house, counted("2022-01-01", [(10, steel)]))
    toms = tom.open_tab("/wells/{house}")
    expect toms.is_visible("Missing: 7 × 21 ft of 1¼ in galvanized")
    toms.click("Explain the flag on note 3")
    toms.type("What did you find?", "Another crew raised it")
    toms.click("Mark as explained")

    _ = move_note(ray, house, 3, barn)
    tab = ann.open_tab("/wells/{barn}")
    expect figures(tab)[..2] == ["210 ft", "Jan 1, 2022"]
    expect tab.count(css(".flag, .explanation")) == 0
    tab.click("Moved from House, Bar K, note 3")
    expect figures(tab)[..2] == ["357 ft", "Jan 1, 2010"]
    expect tab.texts(css("#note-3 .explanation"))
      == ["An earlier flag was explained by tom on Mar 1, 2027: Another crew raised it"]
  })
}

test "the lines give the present names, and outlast a correction, a strike-out and a restart" {
  play(() => {
    BarK { ray, tom, ann, house, barn } = bar_k()
    _ = move_note(ray, house, 2, barn)
    renaming = Edit.of(WellDetails { name: "Barn" }, WellDetails { name: "Corral" })
    _ = ray.send(Server.wells.update(barn, renaming))
    tom.send(Server.notes.correct(barn, 3, Seen.of(1), lowered(1), "Miscounted"))
    tab = ann.open_tab("/wells/{barn}")
    expect figures(tab)[0] == "231 ft" and move_lines(tab) == ["Moved from House, Bar K, note 2"]
    tab.click("Moved from House, Bar K, note 2")
    expect move_lines(tab) == ["Moved to Corral, Bar K, as note 3"]
    kill()
    start([])
    tab.reload()
    expect move_lines(tab) == ["Moved to Corral, Bar K, as note 3"]

    ranch_id = ray.send(Server.wells.one(house)).ranch_id
    rebranding = Edit.of(RanchDetails { name: "Bar K" }, RanchDetails { name: "Bar Q" })
    _ = ray.send(Server.ranches.update(ranch_id, rebranding))
    tom.send(Server.notes.strike_out(barn, 3, Seen.of(2), "Never done"))
    expect move_lines(ann.open_tab("/wells/{barn}")) == ["Moved from House, Bar Q, note 2"]
  })
}

test "an owner has the lines only while both wells are theirs" {
  play(() => {
    (BarK { ray, ann, house, barn, .. }, office) = (bar_k(), manager())
    _ = move_note(ray, house, 2, barn)
    (home, lazy_j) = (ray.send(Server.wells.one(house)).ranch_id, add_ranch(ray, "Lazy J"))
    bo = owner_of(lazy_j, "bo")
    office.send(Server.wells.move(barn, Seen.of(home), lazy_j))
    (anns, bos) = (ann.open_tab("/wells/{house}"), bo.open_tab("/wells/{barn}"))
    expect move_lines(anns).is_empty() and move_lines(bos).is_empty()
    expect anns.is_visible("Note 2 · Struck out by ray on Mar 1, 2027: Wrong well")
    expect move_lines(ray.open_tab("/wells/{house}")) == ["Moved to Barn, Lazy J, as note 3"]

    ann_id = copy ann.send(Server.ranches.list())[0].owners[0].id
    office.send(Server.ranches.change_owners(lazy_j, [ann_id], []))
    wait(3s)
    expect move_lines(anns) == ["Moved to Barn, Lazy J, as note 3"] and move_lines(bos).is_empty()
  })
}

test "a link brings the other note into view, however far down its history it is" {
  (width, height) = each((1280, 720), (390, 800))
  play(() => {
    BarK { ray, ann, house, barn, .. } = bar_k()
    _ = move_note(ray, house, 2, barn)
    for year in 2000..2009 { add_note(ray, barn, counted("{year}-01-01", [])) }
    for month in 1..=9 {
      add_note(ray, barn, counted("2021-0{month}-01", [(12, steel)]))
    }

    tab = ann.open_tab("/wells/{house}")
    tab.resize(width, height)
    tab.click("Moved to Barn, Bar K, as note 3")
    wait(2s)
    (note, bar) = (tab.bounding_box(css("#note-3")), tab.bounding_box(css(".shell > header")))
    expect note.y >= 0.0 and note.y + note.height <= F64(height) and not note.overlaps(bar)
  })
}

test "a correction of a note that's moved meanwhile can't be saved, and is kept to copy from" {
  play(() => {
    BarK { ray, tom, house, barn, .. } = bar_k()
    tab = tom.open_tab("/wells/{house}/notes/2")
    tab.type("Why is it being corrected?", "Miscounted")
    _ = move_note(ray, house, 2, barn)
    wait(3s)
    if each(false, true) { tab.reload() }
    expect not tab.is_visible("Save correction") and tab.screen().contains("Miscounted")
    tab.click("Moved to Barn, Bar K, as note 3")
    expect tab.address().ends_with("/wells/{barn}#note-3")
  })
}
