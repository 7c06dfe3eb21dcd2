// These scenes read the service notes on a well's screen.
import calls { Seen }
import test_tabs { css }
import server/scenarios { becomes_true, TestClient, wait }
import ../share/condition { Condition }
import ../share/flags { Flag }
import ../share/logbook { Reason, standing_notes }
import ../share/pipe { Pipe, pup, pvc, Run, steel }
import ../share/report { added, changed, counted, day, pulled, removed, Report }
import ./helpers { add_note, house_well, repairer }
import ./main { play }
import ./notes

with scenarios, test_tabs

test "notes are listed by work date, each with the depth that it left" {
  play(() => {
    (ray, ann, well) = house_well()
    add_note(ray, well, counted("2020-05-05", [(10, steel)]))
    add_note(ray, well, changed("2022-07-04", [removed(2, steel, :bottom), added(1, pup)]))
    add_note(ray, well, changed("2012-03-01", [added(10, steel)]))

    tab = ann.open_tab("/wells/{well}")
    cutoff =
      "The notes below come before the latest full count, so they don't change today's depth."
    expect tab.texts(css(".note h3, .cutoff"))
      == ["Jul 4, 2022", "May 5, 2020", cutoff, "Mar 1, 2012"]
    expect tab.texts(css(".depth-after")) == ["178.5 ft", "210 ft", "at least 210 ft"]
    expect tab.texts(css("#note-2 li")) == [
      "Removed 2 × 21 ft of 1¼ in galvanized from the bottom",
      "Added 1 × 10.5 ft of 1¼ in galvanized at the top",
    ]
    expect tab.count(css(".flag")) == 0
  })
}

test "an old note flags the count on an open screen, and leaves today's depth" {
  play(() => {
    (ray, ann, well) = house_well()
    add_note(ray, well, counted("2020-05-05", [(8, steel), (1, pvc)]))
    tab = ann.open_tab("/wells/{well}")
    add_note(ray, well, changed("2012-03-01", [added(10, steel), removed(1, pup)]))
    expect becomes_true(15s, () => tab.count(css(".flag")) == 2)
    expect tab.texts(css("#note-1 .flag p")) == [
      "This count disagrees with the earlier notes.",
      "They add up to 210 ft, and it comes to 188 ft.",
      "Missing: 2 × 21 ft of 1¼ in galvanized",
      "Extra: 1 × 20 ft of 1¼ in PVC",
    ]
    expect tab.is_visible("Not taken off the depth: 1 × 10.5 ft of 1¼ in galvanized")
    expect tab.texts(css(".depth")) == ["188 ft"]
  })
}

test "an owner reads the original of a corrected note, and a struck count doesn't count" {
  play(() => {
    (ray, ann, well) = house_well()
    add_note(ray, well, counted("2020-05-05", [(10, pvc)]))
    add_note(ray, well, counted("2024-05-05", [(3, pvc)]))
    right = counted("2020-06-05", [(12, pvc)])
    repairer("sue").send(Server.notes.correct(well, 1, Seen.of(1), right, "Misread"))
    ray.send(Server.notes.strike_out(well, 2, Seen.of(1), "Wrong well"))

    tab = ann.open_tab("/wells/{well}")
    expect tab.texts(css(".depth")) == ["240 ft"] and tab.count(css(".cutoff, .flag")) == 0
    expect tab.is_visible("Note 1 · Corrected by sue on Mar 1, 2027: Misread")
    expect tab.is_visible("Note 2 · Struck out by ray on Mar 1, 2027: Wrong well")
    tab.click(css("#note-1 summary"))
    expect tab.texts(css("#note-1 .version > *")) == [
      "May 5, 2020 · Full count, as it came out",
      "10 × 20 ft of 1¼ in PVC",
      "Entered by ray on Mar 1, 2027",
    ]
  })
}

test "a note's pump and water level aren't listed with its pipe" {
  play(() => {
    (ray, ann, well) = house_well()
    add_note(ray, well, Report {
      ..counted("2020-05-05", [(7, pvc)]),
      pump: "Goulds",
      water_level: 40.5,
    })

    tab = ann.open_tab("/wells/{well}")
    expect tab.texts(css("#note-1 li")) == ["7 × 20 ft of 1¼ in PVC"]
    expect tab.texts(css("#note-1 .readings p")) == ["Pump: Goulds", "Water at 40.5 ft"]
  })
}

const coil = Pipe { length: 100.25, diameter: :one, material: :poly }

test "every version of a note can be read whole and in order, even once it's struck out" {
  play(() => {
    ((ray, ann, well), sue) = (house_well(), repairer("sue"))
    count = counted("2020-05-05", [(1, pup), (2, coil)])
    add_note(ray, well, Report { ..count, pump: "Goulds", water_level: 40.5, remarks: "Holed" })
    wait(24h)
    ray.send(Server.notes.strike_out(well, 1, Seen.of(1), "Wrong well"))
    swap = changed("2021-06-07", [removed(1, steel, :top), added(3, pvc, :bottom)])
    sue.send(Server.notes.correct(well, 1, Seen.of(2), swap, "It was a swap"))
    sue.send(
      Server.notes.correct(well, 1, Seen.of(3), counted("2022-01-02", [], :going_in), "Pulled")
    )
    ray.send(Server.notes.strike_out(well, 1, Seen.of(4), "Entered twice"))

    tab = ann.open_tab("/wells/{well}")
    tab.click("Read the original and each correction")
    original: List<Text> = [
      "May 5, 2020 · Full count, as it came out",
      "1 × 10.5 ft of 1¼ in galvanized",
      "2 × 100.25 ft of 1 in poly",
      "Pump: Goulds",
      "Water at 40.5 ft",
      "Holed",
    ]
    expect tab.texts(css(".version h4, .version li, .version p"))
      == original
        + ["Entered by ray on Mar 1, 2027"]
        + original
        + ["Struck out by ray on Mar 2, 2027: Wrong well"]
        + [
          "Jun 7, 2021 · Pipe changed",
          "Removed 1 × 21 ft of 1¼ in galvanized from the top",
          "Added 3 × 20 ft of 1¼ in PVC at the bottom",
          "Corrected by sue on Mar 2, 2027: It was a swap",
          "Jan 2, 2022 · Full count, as it went in",
          "No pipe at all",
          "Corrected by sue on Mar 2, 2027: Pulled",
        ]
    expect tab.texts(css(".version.struck .byline"))
      == ["Struck out by ray on Mar 2, 2027: Wrong well"]
    expect tab.texts(css(".note.struck footer"))
      == ["Note 1 · Struck out by ray on Mar 2, 2027: Entered twice"]
  })
}

test "the line is drawn under the latest count, and only standing work on pipe shows a depth" {
  play(() => {
    (ray, _, well) = house_well()
    add_note(ray, well, counted("2020-05-05", [(4, pvc)]))
    add_note(ray, well, counted("2010-05-05", [(3, pvc)]))
    add_note(ray, well, Report { date: day("2021-05-05"), work: :visit })
    add_note(ray, well, counted("2022-05-05", [(9, pvc)]))
    ray.send(Server.notes.strike_out(well, 4, Seen.of(1), "Wrong well"))

    tab = ray.open_tab("/wells/{well}")
    expect tab.texts(css(".cutoff + .note h3")) == ["May 5, 2010"]
    expect tab.texts(css(".depth-after")) == ["80 ft", "60 ft"]
    expect tab.is_visible("Strike out note 3") and not tab.is_visible("Strike out note 4")
  })
}

test "a flag lists every kind of pipe, and its explanation says who wrote it and when" {
  play(() => {
    ((ray, ann, well), sue) = (house_well(), repairer("sue"))
    add_note(ray, well, changed("2010-01-01", [removed(2, pvc), removed(1, coil)]))
    add_note(ray, well, changed("2011-01-01", [added(3, steel), added(1, pup)]))
    add_note(ray, well, counted("2020-01-01", [(2, pvc), (1, coil)]))
    wait(24h)
    flag = Flag.not_found([Run { count: 1, pipe: coil }, Run { count: 2, pipe: pvc }])
    sue.send(Server.notes.explain_flag(well, 1, Seen.of(flag), "No earlier papers"))

    tab = ann.open_tab("/wells/{well}")
    expect tab.texts(css(".flag:not(.explained) p")) == [
      "This count disagrees with the earlier notes.",
      "They add up to 73.5 ft, and it comes to 140.25 ft.",
      "Missing: 1 × 10.5 ft of 1¼ in galvanized and 3 × 21 ft of 1¼ in galvanized",
      "Extra: 1 × 100.25 ft of 1 in poly and 2 × 20 ft of 1¼ in PVC",
    ]
    expect tab.texts(css(".flag.explained p")) == [
      "This removes pipe that the earlier notes don't have.",
      "Not taken off the depth: 1 × 100.25 ft of 1 in poly and 2 × 20 ft of 1¼ in PVC",
      "Explained by sue on Mar 2, 2027: No earlier papers",
    ]
  })
}

type Deed = explain | take_back | late_note | correct | strike_out

// Acts on the first note, which removes pipe. Returns false if there's nothing there to act on.
fn try_deed(crew: TestClient, well: Str, deed: Deed, words: Reason) -> Bool {
  entries = crew.send(Server.notes.list(well))
  (first, steps) = (entries[0], Condition.after(standing_notes(entries)).steps)
  revision = Seen.of(first.revision())
  match deed {
    :explain => {
      flag = steps.first_where(step => step.number == 1)?.flag else return false
      if first.explanation_of(flag) is not none { return false }
      crew.send(Server.notes.explain_flag(well, 1, Seen.of(flag), words))
    }
    :take_back => {
      flag = steps.first_where(step => step.number == 1)?.flag else return false
      covering = first.explanation_of(flag) else return false
      crew.send(Server.notes.take_back_explanation(well, 1, covering.id, words))
    }
    :late_note =>
      add_note(crew, well, Report { ..changed("2010-01-01", [added(1, pvc)]), remarks: words })
    :correct => {
      more = changed("2020-01-01", [removed(2 + first.revision(), pvc)])
      crew.send(Server.notes.correct(well, 1, revision, more, words))
    }
    :strike_out => {
      if first.current.is_struck { return false }
      crew.send(Server.notes.strike_out(well, 1, revision, words))
    }
  }

  true
}

test "whatever the crew goes on to do, an owner can read all that they wrote, just once" {
  set_time_limit(3m)
  deeds = List.filled_by(3, _ => Deed.all[each(0..Deed.all.size)])
  play(() => {
    (ray, ann, well) = house_well()
    add_note(ray, well, changed("2020-01-01", [removed(2, pvc)]))
    var written = List<Text>()
    for i, deed in deeds {
      if try_deed(ray, well, deed, "Words {i}.") { written.push("Words {i}.") }
    }

    tab = ann.open_tab("/wells/{well}")
    if tab.count(css("summary")) > 0 { tab.click(css("summary")) }
    for words in written { expect tab.screen().count(words) == 1 }
  })
}

// ## Layout

test "on a phone, Strike out stays beside Correct" {
  width = each(320, 390, 430)
  play(() => {
    (ray, _, well) = house_well()
    add_note(ray, well, counted("2020-05-05", [(7, pvc)]))
    tab = ray.open_tab("/wells/{well}")
    tab.resize(width, 800)
    expect tab.bounding_box("Strike out note 1").y == tab.bounding_box("Correct note 1").y
    expect not tab.overflows_horizontally(css("main"))
  })
}

test "however narrow the window, a note's depth stays beside its date" {
  width = each(320, 390, 430, 560, 900)
  play(() => {
    (ray, _, well) = house_well()
    add_note(ray, well, changed("2019-09-30", [added(11, pup)]))
    add_note(ray, well, counted("2020-09-30", [(101, pup)]))
    add_note(ray, well, pulled("2021-09-30", [(101, pup, :put_back)]))
    tab = ray.open_tab("/wells/{well}")
    tab.resize(width, 800)
    for number in 1..=3 {
      date = tab.bounding_box(css("#note-{number} h3"))
      button = tab.bounding_box(css("#note-{number} .depth-after"))
      expect button.y < date.y + date.height / 2.0 < button.y + button.height
    }

    expect not tab.overflows_horizontally(css("main"))
  })
}

test "a note's dialogs open in the middle of the window" {
  opener = each("Explain the flag on note 1", "Strike out note 1")
  play(() => {
    (ray, _, well) = house_well()
    add_note(ray, well, changed("2020-05-05", [removed(1, pvc)]))
    tab = ray.open_tab("/wells/{well}")
    tab.resize(1200, 800)
    tab.click(opener)
    box = tab.bounding_box(css("dialog"))
    expect 590.0 < box.x + box.width / 2.0 < 610.0
  })
}
