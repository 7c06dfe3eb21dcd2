// Each of these plays a scene twice, with and without something that's none of Ann's business. It
// fails if any route then sends her, or a visitor, anything different.
import calls { Edit, Seen }
import test_tabs
import server/scenarios { anonymous, wait }
import server/two_worlds
import ../share/flags { Flag }
import ../share/pipe { pvc, Run }
import ../share/places { RanchDetails, WellDetails }
import ../share/report { changed, counted, removed }
import ./helpers { add_note, add_ranch, add_well, house_well, manager }
import ./main { play }
import ./notes
import ./people { invited }
import ./ranches
import ./wells

with scenarios

test "an owner can't tell that there's a new ranch, even from the ids of what's added for her" {
  set_time_limit(5m)
  two_worlds.run(play, worlds => {
    ((ray, ann, house), office, (_, bo_id)) = (house_well(), manager(), invited("bo"))
    bar_k = ray.send(Server.wells.one(house)).ranch_id
    _ = worlds.secretly(owner: ray, outsiders: [ann, anonymous()], () => {
      lazy_j = add_ranch(ray, "Lazy J")
      _ = add_well(ray, lazy_j, "Corrals")
      office.post_call(Server.ranches.change_owners(lazy_j, [bo_id], []))
    })

    add_note(ray, add_well(ray, bar_k, "Corrals"), counted("2020-05-05", [(3, pvc)]))
  })
}

type Amendment = correction | strike_out | explanation

test "an owner can't tell that a neighbor's note was corrected, struck out or explained" {
  set_time_limit(10m)
  amendment = each(Amendment.correction, :strike_out, :explanation)
  two_worlds.run(play, worlds => {
    (ray, ann, house) = house_well()
    corrals = add_well(ray, add_ranch(ray, "Lazy J"), "Corrals")

    // Both wells have a note 1, with the same flag.
    for well in [house, corrals] {
      add_note(ray, well, changed("2020-01-01", [removed(2, pvc)]))
    }

    flag = Seen.of(Flag.not_found([Run { count: 2, pipe: pvc }]))
    count = counted("2020-05-05", [(3, pvc)])
    _ = worlds.secretly(owner: ray, outsiders: [ann, anonymous()], () => match amendment {
      :correction => ray.post_call(Server.notes.correct(corrals, 1, Seen.of(1), count, "Misread"))
      :strike_out => ray.post_call(Server.notes.strike_out(corrals, 1, Seen.of(1), "Wrong well"))
      :explanation => ray.post_call(Server.notes.explain_flag(corrals, 1, flag, "No papers"))
    })

    ray.send(Server.notes.correct(house, 1, Seen.of(1), count, "Misread"))
    _ = ann.post_call(Server.notes.take_back_explanation(corrals, 1, "a-guess", "Mine"))
  })
}

test "an owner can't tell that a neighbor's explanation was taken back" {
  set_time_limit(5m)
  two_worlds.run(play, worlds => {
    (ray, ann, house) = house_well()
    corrals = add_well(ray, add_ranch(ray, "Lazy J"), "Corrals")
    flag = Seen.of(Flag.not_found([Run { count: 2, pipe: pvc }]))
    for well in [house, corrals] {
      add_note(ray, well, changed("2020-01-01", [removed(2, pvc)]))
      ray.send(Server.notes.explain_flag(well, 1, flag, "No papers"))
    }

    id = copy ray.send(Server.notes.list(corrals))[0].explanations[0].id
    _ = worlds.secretly(owner: ray, outsiders: [ann, anonymous()], () => {
      ray.post_call(Server.notes.take_back_explanation(corrals, 1, id, "Wrong well"))
    })

    _ = ann.post_call(Server.notes.take_back_explanation(corrals, 1, id, "Mine"))
  })
}

test "an owner can't tell what's done to a well once it has been moved away from her" {
  set_time_limit(5m)
  two_worlds.run(play, worlds => {
    ((ray, ann, house), office) = (house_well(), manager())
    add_note(ray, house, counted("2020-05-05", [(3, pvc)]))
    bar_k = ann.send(Server.wells.one(house)).ranch_id
    (lazy_j, arrow) = (add_ranch(ray, "Lazy J"), add_ranch(ray, "Arrow"))
    office.send(Server.wells.move(house, Seen.of(bar_k), lazy_j))
    _ = worlds.secretly(owner: ray, outsiders: [ann, anonymous()], () => {
      add_note(ray, house, counted("2021-05-05", [(4, pvc)]))
      ray.send(Server.notes.strike_out(house, 1, Seen.of(1), "Wrong well"))
      renaming = Edit.of(WellDetails { name: "House" }, WellDetails { name: "Old house" })
      _ = ray.send(Server.wells.update(house, renaming))
      office.post_call(Server.wells.move(house, Seen.of(lazy_j), arrow))
    })

    _ = ann.post_call(Server.notes.take_back_explanation(house, 1, "a-guess", "Mine"))
  })
}

test "an owner can't tell a note that's moved to a neighbor's well from one that's struck out" {
  set_time_limit(5m)
  two_worlds.run(play, worlds => {
    (ray, ann, house) = house_well()
    corrals = add_well(ray, add_ranch(ray, "Lazy J"), "Corrals")
    add_note(ray, house, counted("2020-05-05", [(3, pvc)]))
    _ = worlds.secretly_either(
      owner: ray,
      outsiders: [ann, anonymous()],
      () => ray.post_call(Server.notes.move(house, 1, Seen.of(1), corrals, "Not here")),
      () => ray.post_call(Server.notes.strike_out(house, 1, Seen.of(1), "Not here")),
    )

    _ = ann.post_call(Server.notes.correct(house, 1, Seen.of(2), counted("2020-05-05", []), "Mine"))
    _ = ann.post_call(Server.notes.take_back_explanation(corrals, 1, "a-guess", "Mine"))
  })
}

test "an owner can't tell a note that's moved from a neighbor's well from one that's typed in" {
  set_time_limit(5m)
  two_worlds.run(play, worlds => {
    (ray, ann, house) = house_well()
    corrals = add_well(ray, add_ranch(ray, "Lazy J"), "Corrals")
    count = counted("2020-05-05", [(3, pvc)])
    add_note(ray, corrals, count)
    _ = worlds.secretly_either(
      owner: ray,
      outsiders: [ann, anonymous()],
      () => ray.post_call(Server.notes.move(corrals, 1, Seen.of(1), house, "Not here")),
      () => ray.post_call(Server.notes.add(house, count)),
    )

    _ = ann.post_call(Server.notes.take_back_explanation(corrals, 1, "a-guess", "Mine"))
  })
}

// The tests above compare replies. This one is about what the server sends without being asked.
test "an owner's open page is sent nothing when a neighbor's note is saved" with test_tabs {
  path = each("/", "/ranches")
  play(() => {
    (ray, ann, house) = house_well()
    corrals = add_well(ray, add_ranch(ray, "Lazy J"), "Corrals")
    tab = ann.open_tab(path)
    for well in [corrals, house] {
      wait(3s)
      received = tab.received_text().size
      add_note(ray, well, counted("2020-05-05", [(3, pvc)]))
      wait(3s)
      expect (tab.received_text().size > received) == (well == house)
    }
  })
}
