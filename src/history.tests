// These scenes read a well's screen.
import calls { Seen }
import test_tabs { css }
import server/scenarios { becomes_true }
import ../share/pipe { pup, pvc, steel }
import ../share/report { added, changed, counted, pulled, removed, Report }
import ./helpers { add_note, house_well, repairer }
import ./main { play }
import ./notes

with scenarios, test_tabs

test "notes are listed by work date, each with the depth that it left" {
  play(() => {
    (ray, ann, well) = house_well()
    add_note(ray, well, counted("2020-05-05", [(10, steel)]))
    add_note(ray, well, changed("2022-07-04", [removed(2, steel, :bottom), added(1, pup)]))
    add_note(ray, well, changed("2012-03-01", [added(10, steel)]))

    tab = ann.open_tab("/wells/{well}")
    cutoff =
      "The notes below come before the latest full count, so they don't change today's depth."
    expect tab.texts(css(".note h3, .cutoff"))
      == ["Jul 4, 2022", "May 5, 2020", cutoff, "Mar 1, 2012"]
    expect tab.texts(css(".depth-after")) == ["178.5 ft", "210 ft", "at least 210 ft"]
    expect tab.texts(css("#note-2 li")) == [
      "Removed 2 × 21 ft of 1¼ in galvanized from the bottom",
      "Added 1 × 10.5 ft of 1¼ in galvanized at the top",
    ]
    expect tab.count(css(".flag")) == 0
  })
}

test "an old note flags the count on an open screen, and leaves today's depth" {
  play(() => {
    (ray, ann, well) = house_well()
    add_note(ray, well, counted("2020-05-05", [(8, steel), (1, pvc)]))
    tab = ann.open_tab("/wells/{well}")
    add_note(ray, well, changed("2012-03-01", [added(10, steel), removed(1, pup)]))
    expect becomes_true(15s, () => tab.count(css(".flag")) == 2)
    expect tab.texts(css("#note-1 .flag p")) == [
      "This count disagrees with the earlier notes.",
      "They add up to 210 ft, and it comes to 188 ft.",
      "Missing: 2 × 21 ft of 1¼ in galvanized",
      "Extra: 1 × 20 ft of 1¼ in PVC",
    ]
    expect tab.is_visible("Not taken off the depth: 1 × 10.5 ft of 1¼ in galvanized")
    expect tab.texts(css(".depth")) == ["188 ft"]
  })
}

test "an owner reads the original of a corrected note, and a struck count doesn't count" {
  play(() => {
    (ray, ann, well) = house_well()
    add_note(ray, well, counted("2020-05-05", [(10, pvc)]))
    add_note(ray, well, counted("2024-05-05", [(3, pvc)]))
    right = counted("2020-06-05", [(12, pvc)])
    repairer("sue").send(Server.notes.correct(well, 1, Seen.of(1), right, "Misread"))
    ray.send(Server.notes.strike_out(well, 2, Seen.of(1), "Wrong well"))

    tab = ann.open_tab("/wells/{well}")
    expect tab.texts(css(".depth")) == ["240 ft"] and tab.count(css(".cutoff, .flag")) == 0
    expect tab.is_visible("Note 1 · Corrected by sue on Mar 1, 2027: Misread")
    expect tab.is_visible("Note 2 · Struck out by ray on Mar 1, 2027: Wrong well")
    tab.click(css("#note-1 summary"))
    expect tab.texts(css("#note-1 .version > *")) == [
      "May 5, 2020 · Full count, as it came out",
      "10 × 20 ft of 1¼ in PVC",
      "Entered by ray on Mar 1, 2027",
    ]
  })
}

test "the drawing has each joint to scale, today or as any note left it" {
  play(() => {
    (ray, ann, well) = house_well()
    add_note(ray, well, changed("2022-07-04", [
      removed(2, pvc),
      added(2, pup),
      added(4, steel, :bottom),
    ]))
    add_note(ray, well, Report { ..counted("2020-05-05", [(7, pvc)]), water_level: 102.5 })

    tab = ann.open_tab("/wells/{well}")
    expect tab.texts(css(".run text, .pump-depth")) == [
      "2 × 10.5 ft", "1¼ in galvanized, to 21 ft",
      "5 × 20 ft", "1¼ in PVC, to 121 ft",
      "4 × 21 ft", "1¼ in galvanized, to 205 ft",
      "Pump at 205 ft",
    ]
    expect tab.count(css(".joint.galvanized")) == 6 and tab.count(css(".joint.pvc")) == 5

    // The ground is at 44, and the water is halfway from there to the pump.
    expect tab.attribute(css(".pump"), "y") == "474" and tab.attribute(css(".water"), "y") == "259"

    tab.click("Draw the 140 ft after note 2")
    expect tab.is_visible("As of May 5, 2020") and tab.count(css(".joint")) == 7
    expect tab.texts(css(".depth, .pump-depth")) == ["205 ft", "Pump at 140 ft"]
    tab.click("Show today")
    expect tab.count(css(".joint")) == 11
  })
}

test "a note keeps the name that it was signed with" {
  play(() => {
    (ray, _, well) = house_well()
    add_note(ray, well, counted("2020-05-05", [(7, pvc)]))
    tab = ray.open_tab("/account")
    tab.type("Your name", "Ray Ortiz")
    tab.click("Change name")
    add_note(ray, well, counted("2021-05-05", [(7, pvc)]))
    expect ray.send(Server.notes.list(well)).map(it => it.current.author) == ["ray", "Ray Ortiz"]
  })
}

test "a note's pump and water level aren't listed with its pipe" {
  play(() => {
    (ray, ann, well) = house_well()
    add_note(ray, well, Report {
      ..counted("2020-05-05", [(7, pvc)]),
      pump: "Goulds",
      water_level: 40.5,
    })

    tab = ann.open_tab("/wells/{well}")
    expect tab.texts(css("#note-1 li")) == ["7 × 20 ft of 1¼ in PVC"]
    expect tab.texts(css("#note-1 .readings p")) == ["Pump: Goulds", "Water at 40.5 ft"]
  })
}

test "on a phone, Strike out stays beside Correct" {
  width = each(320, 390, 430)
  play(() => {
    (ray, _, well) = house_well()
    add_note(ray, well, counted("2020-05-05", [(7, pvc)]))
    tab = ray.open_tab("/wells/{well}")
    tab.resize(width, 800)
    expect tab.bounding_box("Strike out note 1").y == tab.bounding_box("Correct note 1").y
    expect not tab.overflows_horizontally(css("main"))
  })
}

test "however narrow the window, a note's depth stays beside its date" {
  width = each(320, 390, 430, 560, 900)
  play(() => {
    (ray, _, well) = house_well()
    add_note(ray, well, changed("2019-09-30", [added(11, pup)]))
    add_note(ray, well, counted("2020-09-30", [(101, pup)]))
    add_note(ray, well, pulled("2021-09-30", [(101, pup, :put_back)]))
    tab = ray.open_tab("/wells/{well}")
    tab.resize(width, 800)
    for number in 1..=3 {
      date = tab.bounding_box(css("#note-{number} h3"))
      button = tab.bounding_box(css("#note-{number} .depth-after"))
      expect button.y < date.y + date.height / 2.0 < button.y + button.height
    }

    expect not tab.overflows_horizontally(css("main"))
  })
}

test "a note's dialogs open in the middle of the window" {
  opener = each("Explain the flag on note 1", "Strike out note 1")
  play(() => {
    (ray, _, well) = house_well()
    add_note(ray, well, changed("2020-05-05", [removed(1, pvc)]))
    tab = ray.open_tab("/wells/{well}")
    tab.resize(1200, 800)
    tab.click(opener)
    box = tab.bounding_box(css("dialog"))
    expect 590.0 < box.x + box.width / 2.0 < 610.0
  })
}
