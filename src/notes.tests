// These scenes call the server directly, as anyone could.
import tasks
import server/scenarios { kill, start }
import ../share/pipe { pvc }
import ../share/report { added, changed, counted }
import ./helpers { house_well, repairer }
import ./main { play }

with scenarios

fn count_of(joints: Int) -> Report { counted("2020-05-05", [(joints, pvc)]) }

test "an owner can read every version of a note, even after the server is killed" {
  play(() => {
    (ray, ann, well) = house_well()
    number = ray.send(Server.notes.add(well, count_of(10)))
    repairer("sue").send(Server.notes.correct(well, number, Seen.of(1), count_of(12), "Misread"))
    ray.send(Server.notes.strike_out(well, number, Seen.of(2), "Wrong well"))
    kill()
    start([])

    [entry] = ann.send(Server.notes.list(well)) else panic("there should be one note")
    versions =
      (entry.earlier + [entry.current]).map(it => (it.report, it.author, it.reason, it.is_struck))
    expect versions == [
      (count_of(10), "ray", "", false),
      (count_of(12), "sue", "Misread", false),
      (count_of(12), "ray", "Wrong well", true),
    ]
  })
}

test "an owner can't write, even about their own well" {
  play(() => {
    (ray, ann, well) = house_well()
    number = ray.send(Server.notes.add(well, count_of(10)))
    refusal = "Only the repair crew can change these records."
    correcting = Server.notes.correct(well, number, Seen.of(1), count_of(9), "Mine")
    striking = Server.notes.strike_out(well, number, Seen.of(1), "Mine")
    expect ann.send(Server.notes.add(well, count_of(9))) fails e and e.message == refusal
    expect ann.send(correcting) fails e and e.message == refusal
    expect ann.send(striking) fails e and e.message == refusal
  })
}

test "a note can be dated today, but not tomorrow" {
  play(() => {
    (ray, _, well) = house_well()
    number = ray.send(Server.notes.add(well, counted("2027-03-01", [])))
    tomorrow = counted("2027-03-02", [])
    expect ray.send(Server.notes.add(well, tomorrow)) fails e and e.message.contains("future")
    expect ray.send(Server.notes.correct(well, number, Seen.of(1), tomorrow, "Date")) fails e
      and e.message.contains("future")
  })
}

test "a correction needs a note, and has to change something" {
  play(() => {
    (ray, _, well) = house_well()
    _ = ray.send(Server.notes.add(well, count_of(10)))
    expect ray.send(Server.notes.correct(well, 2, Seen.of(1), count_of(9), "Why")) fails e
      and e.message == "There's no such note."
    expect ray.send(Server.notes.correct(well, 1, Seen.of(1), count_of(10), "Why")) fails e
      and e.message == "That's what the note says already."
    ray.send(Server.notes.strike_out(well, 1, Seen.of(1), "Why"))
    expect ray.send(Server.notes.strike_out(well, 1, Seen.of(2), "Why")) fails e
      and e.message == "That note is already struck out."
  })
}

test "when three repairers act at once, each note is kept, and one correction wins" {
  play(() => {
    (ray, _, well) = house_well()
    crew = [copy ray, repairer("sue"), repairer("tom")]
    simulate(only: [], () => {
      numbers = tasks.map_index(3, i => crew[i].send(Server.notes.add(well, count_of(i + 1))))
      expect numbers.sorted() == [1, 2, 3]
      replies = tasks.map_index(3, i => {
        crew[i].post_call(Server.notes.correct(well, 1, Seen.of(1), count_of(i + 10), "Misread"))
      })

      expect replies.count(reply => reply.status() == 200) == 1
      expect ray.send(Server.notes.list(well)).map(entry => entry.revision()) == [2, 1, 1]
    })
  })
}

test "a note is saved once, even if the server crashes or its disk fails" {
  play(() => {
    (ray, _, well) = house_well()
    same_call = ray.with_header("idempotency-key", "first-note")
    adding = Server.notes.add(well, changed("2020-05-05", [added(1, pvc)]))
    _ = simulate(() => same_call.post_call(adding))
    expect same_call.send(adding) == 1
    expect ray.send(Server.notes.list(well)).size == 1
  })
}
