// These scenes move a note to another well by calling the server directly, as anyone could.
import calls { Seen }
import tasks
import server/scenarios { TestClient, wait }
import ../share/logbook { standing_notes }
import ../share/pipe { steel }
import ../share/report { added, changed, day, pulled, Report }
import ./helpers { add_note, add_ranch, add_well, house_well, repairer }
import ./main { play }
import ./notes
import ./wells

with scenarios

pub data BarK { ray: TestClient, tom: TestClient, ann: TestClient, house: Text, barn: Text }

pub fn lowered(joints: Int = 2) -> Report {
  work = changed("2020-01-01", [added(joints, steel)])
  Report { ..work, water_level: 180.0, remarks: "Lowered for the drought" }
}

// Ann's ranch has House at 357 ft and Barn at 210 ft. Tom has put Barn's lowering on House.
pub fn bar_k() -> BarK {
  ((ray, ann, house), tom) = (house_well(), repairer("tom"))
  barn = add_well(ray, ray.send(Server.wells.one(house)).ranch_id, "Barn")
  add_note(ray, house, pulled("2010-01-01", [(15, steel, :new)]))
  add_note(tom, house, lowered())
  add_note(ray, barn, pulled("2010-01-01", [(10, steel, :new)]))
  add_note(ray, barn, Report { date: day("2012-01-01"), work: :visit })
  BarK { ray, tom, ann, house, barn }
}

// Moves a note that has never been amended, and returns its new number.
pub fn move_note(crew: TestClient, well_id: Str, number: Int, to_id: Str) -> Int {
  crew.send(Server.notes.move(well_id, number, Seen.of(1), to_id, "Wrong well"))
}

// How many times the lowering counts on each of those wells.
fn lowerings(reader: TestClient, well_ids: [Text]) -> List<Int> {
  well_ids.map(id => {
    standing_notes(reader.send(Server.notes.list(id))).count(it => it.report.date == lowered().date)
  })
}

test "a note is struck out, and all that it now says is entered on the other well by its mover" {
  play(() => {
    BarK { ray, tom, ann, house, barn } = bar_k()
    corrected = Report { ..lowered(3), pump: "Goulds" }
    tom.send(Server.notes.correct(house, 2, Seen.of(1), corrected, "Miscounted"))
    wait(1h)
    expect ray.send(Server.notes.move(house, 2, Seen.of(2), barn, "Wrong well")) == 3

    left = copy ann.send(Server.notes.list(house))[1]
    arrived = copy ann.send(Server.notes.list(barn))[2]
    versions = left.earlier + [left.current] + arrived.earlier + [arrived.current]
    expect versions.map(it => (it.report, it.author, it.reason, it.is_struck)) == [
      (lowered(), "tom", "", false),
      (corrected, "tom", "Miscounted", false),
      (corrected, "ray", "Wrong well", true),
      (corrected, "ray", "", false),
    ]
    expect arrived.current.entered == left.current.entered
    expect arrived.current.entered >= left.earlier[1].entered + 1h
  })
}

test "a moved note can't be put back or moved again, but the new one can" {
  play(() => {
    BarK { ray, house, barn, .. } = bar_k()
    _ = move_note(ray, house, 2, barn)
    expect ray.send(Server.notes.correct(house, 2, Seen.of(2), lowered(each(2, 3)), "Mine")) fails e
      and e.message == "That note was moved to another well, so it can't be put back."
    next_year = changed("2028-01-01", [added(2, steel)])
    expect ray.send(Server.notes.correct(house, 2, Seen.of(2), next_year, "Mine")) fails e
      and e.message == "The date of the work can't be in the future."
    expect ray.send(Server.notes.move(house, 2, Seen.of(2), barn, "Again")) fails e
      and e.message == "That note is struck out, so it can't be moved."
    expect lowerings(ray, [house, barn]) == [0, 1]

    ray.send(Server.notes.strike_out(barn, 3, Seen.of(1), "Entered twice"))
    ray.send(Server.notes.correct(barn, 3, Seen.of(2), lowered(), "It wasn't"))
    expect ray.send(Server.notes.move(barn, 3, Seen.of(3), house, "It was House")) == 3
    expect lowerings(ray, [house, barn]) == [1, 0]
  })
}

test "a move that's refused changes neither well" {
  play(() => {
    BarK { ray, tom, ann, house, barn } = bar_k()
    ray.send(Server.notes.strike_out(house, 1, Seen.of(1), "Entered twice"))
    tom.send(Server.notes.correct(house, 2, Seen.of(1), lowered(3), "Miscounted"))
    before = [house, barn].map(id => ray.send(Server.notes.list(id)))

    expect ann.send(Server.notes.move(house, 2, Seen.of(2), barn, "Mine")) fails e
      and e.message == "Only the repair crew can change these records."
    expect ray.send(Server.notes.move(house, 2, Seen.of(2), house, "Why")) fails e
      and e.message == "That's the well that the note is on."
    expect ray.send(Server.notes.move(house, 1, Seen.of(2), barn, "Why")) fails e
      and e.message == "That note is struck out, so it can't be moved."
    expect move_note(ray, house, 2, barn) fails e and e.code == "changed_elsewhere"
    expect move_note(ray, house, 3, barn) fails e and e.message == "There's no such note."
    expect ray.send(Server.notes.move(house, 2, Seen.of(2), "nowhere", "Why")) fails e
      and e.kind is :not_found
    expect [house, barn].map(id => ray.send(Server.notes.list(id))) == before
  })
}

test "of two moves and a correction at once, just one happens, and the note counts once" {
  play(() => {
    BarK { ray, tom, house, barn, .. } = bar_k()
    (sue, corrals) = (repairer("sue"), add_well(ray, add_ranch(ray, "Lazy J"), "Corrals"))
    simulate(only: [], () => {
      replies = tasks.map_index(3, i => match i {
        0 => sue.post_call(Server.notes.correct(house, 2, Seen.of(1), lowered(3), "Miscounted"))
        1 => ray.post_call(Server.notes.move(house, 2, Seen.of(1), barn, "Wrong well"))
        else => tom.post_call(Server.notes.move(house, 2, Seen.of(1), corrals, "Wrong well"))
      })

      winners = replies.map(reply => if reply.status() == 200 { 1 } else { 0 })
      expect winners.sum() == 1 and lowerings(ray, [house, barn, corrals]) == winners
    })
  })
}

test "two notes that cross, while a third is entered, each get a number of their own" {
  play(() => {
    BarK { ray, tom, house, barn, .. } = bar_k()
    simulate(only: [], () => {
      numbers = tasks.map_index(3, i => match i {
        0 => move_note(ray, barn, 2, house)
        1 => move_note(tom, house, 2, barn)
        else => ray.send(Server.notes.add(barn, changed("2021-01-01", [added(1, steel)])))
      })

      expect numbers[0] == 3 and numbers[1..].sorted() == [3, 4]
      expect lowerings(ray, [house, barn]) == [0, 1]
    })
  })
}

test "a move is on both wells or neither, and happens once, if the server crashes or its disk fails" {
  play(() => {
    BarK { ray, house, barn, .. } = bar_k()
    same_call = ray.with_header("idempotency-key", "first-move")
    moving = Server.notes.move(house, 2, Seen.of(1), barn, "Wrong well")
    _ = simulate(() => same_call.post_call(moving))
    expect lowerings(ray, [house, barn]).sum() == 1
    expect same_call.send(moving) == 3 and lowerings(ray, [house, barn]) == [0, 1]
  })
}
