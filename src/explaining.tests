// These scenes explain flags, and take explanations back.
import calls { Edit, Seen }
import tasks
import test_tabs { BrowserTab, css }
import server/scenarios { kill, start, TestClient, wait }
import ../share/flags { Flag }
import ../share/pipe { pvc, Run, steel }
import ../share/report { added, changed, counted, removed }
import ./account
import ./helpers { add_note, add_well, depth_and_verdict, house_well, repairer }
import ./main { play }
import ./notes
import ./wells

with scenarios, test_tabs

const already_taken_back = "That explanation has already been taken back."

fn explain(tab: BrowserTab, words: Str) {
  tab.click("Explain the flag on note 2")
  tab.type("What did you find?", words)
  tab.click("Mark as explained")
}

fn take_back(tab: BrowserTab, reason: Str) {
  tab.click("Take back the explanation on note 2")
  tab.type("Why?", reason)
  tab.click("Take it back")
}

// Returns Ray, Ann and a well whose note 2 counts an extra joint, which Ray has explained.
fn explained_well() -> (TestClient, TestClient, Text) {
  (ray, ann, well) = house_well()
  add_note(ray, well, counted("2010-01-01", [(15, steel)]))
  add_note(ray, well, counted("2020-01-01", [(16, steel)]))
  tab = ray.open_tab("/wells/{well}")
  explain(tab, "Ticket lost")
  tab.close()
  (ray, ann, well)
}

// ## Explaining a flag

test "an explained flag needs no checking, until the history changes under it" {
  play(() => {
    (ray, ann, well) = house_well()
    add_note(ray, well, counted("2010-01-01", [(10, pvc)]))
    add_note(ray, well, counted("2020-01-01", [(12, pvc)]))
    expect ann.open_tab("/wells/{well}").count(css(".flag button")) == 0
    tab = ray.open_tab("/wells/{well}")
    tab.click("Explain the flag on note 2")
    tab.type("What did you find?", "Another crew lowered it")
    tab.click("Mark as explained")
    expect tab.is_visible("Explained by ray on Mar 1, 2027: Another crew lowered it")
    expect ray.send(Server.wells.list())[0].open_flags == 0

    add_note(ray, well, changed("2015-01-01", [added(1, pvc)]))
    tab.reload()
    expect tab.is_visible("Explain the flag on note 2")
    expect ray.send(Server.wells.list())[0].open_flags == 1
  })
}

test "an explanation can still be read once a late note has changed its flag" {
  play(() => {
    (ray, ann, well) = house_well()
    add_note(ray, well, changed("2020-01-01", [removed(2, pvc)]))
    flag = Flag.not_found([Run { count: 2, pipe: pvc }])
    ray.send(Server.notes.explain_flag(well, 1, Seen.of(flag), "Another crew set it"))
    add_note(ray, well, changed("2010-01-01", [added(1, pvc)]))

    tab = ann.open_tab("/wells/{well}")
    expect tab.texts(css("#note-1 .explanation"))
      == ["An earlier flag was explained by ray on Mar 1, 2027: Another crew set it"]
    expect tab.count(css(".flag:not(.explained)")) == 1
  })
}

test "a flag is explained only by the crew, only as it stands, and only once" {
  play(() => {
    (ray, ann, well) = house_well()
    add_note(ray, well, changed("2020-01-01", [removed(2, pvc)]))
    flag = Flag.not_found([Run { count: 2, pipe: pvc }])
    explaining = Server.notes.explain_flag(well, 1, Seen.of(flag), "No earlier papers")
    expect ann.send(explaining) fails e and e.kind is :forbidden
    ray.send(explaining)
    expect ray.send(explaining) fails e and e.message == "Someone has just explained that flag."
    add_note(ray, well, changed("2010-01-01", [added(1, pvc)]))
    expect ray.send(explaining) fails e and e.code == "changed_elsewhere"
    add_note(ray, well, changed("2011-01-01", [added(1, pvc)]))
    expect ray.send(explaining) fails e and e.message == "That note isn't flagged any more."
  })
}

test "an explanation doesn't cover the same flag on another note" {
  play(() => {
    (ray, _, well) = house_well()
    add_note(ray, well, changed("2020-01-01", [removed(2, pvc)]))
    add_note(ray, well, changed("2021-01-01", [removed(2, pvc)]))
    flag = Flag.not_found([Run { count: 2, pipe: pvc }])
    ray.send(Server.notes.explain_flag(well, 2, Seen.of(flag), "No earlier papers"))
    expect ray.send(Server.notes.list(well)).map(entry => entry.explanations.size) == [0, 1]
    expect ray.send(Server.wells.list())[0].open_flags == 1
  })
}

// ## Taking an explanation back

test "an explanation that's taken back stays readable, and its flag can be explained anew" {
  play(() => {
    ((ray, ann, well), sue) = (explained_well(), repairer("sue"))
    expect depth_and_verdict(ann) == ["336 ft", "In order"]
    wait(24h)
    take_back(sue.open_tab("/wells/{well}"), "Wrong well")
    kill()
    start([])

    expect depth_and_verdict(ann) == ["336 ft", "Needs checking"]
    expect ann.send(Server.wells.list())[0].open_flags == 1
    taken_back: List<Text> = [
      "Explained by ray on Mar 1, 2027: Ticket lost",
      "Taken back by sue on Mar 2, 2027: Wrong well",
    ]
    expect ann.open_tab("/wells/{well}").texts(css(".taken-back p")) == taken_back

    explain(ray.open_tab("/wells/{well}"), "Owner added a joint")
    expect depth_and_verdict(ann) == ["336 ft", "In order"]
    tab = ann.open_tab("/wells/{well}")
    expect tab.texts(css(".flag.explained .explanation, .taken-back p"))
      == ["Explained by ray on Mar 2, 2027: Owner added a joint"] + taken_back
    expect tab.count(css(".flag button")) == 0
  })
}

test "taking back needs a reason, of up to 300 characters" {
  play(() => {
    (ray, _, well) = explained_well()
    id = newest_explanation(ray, well)
    tab = ray.open_tab("/wells/{well}")
    tab.click("Take back the explanation on note 2")
    for reason in [Text("  "), "é".repeat(301)] {
      tab.type("Why?", reason)
      tab.click("Take it back")
      expect tab.is_visible("Say why, in up to 300 characters.")
      body = "\{\"well_id\":\"{well}\",\"number\":2,\"id\":\"{id}\",\"reason\":\"{reason}\"}"
      reply = ray.post("/_calls/notes/take_back_explanation", body)
      expect reply.status() == 400 and reply.contains("Say why")
    }

    expect open_flags(ray) == 0
    tab.type("Why?", "é".repeat(300))
    tab.click("Take it back")
    expect open_flags(ray) == 1
  })
}

test "a repairer can't take back a newer explanation than the one that he saw" {
  play(() => {
    (ray, ann, well) = explained_well()
    (his, hers) = (ray.open_tab("/wells/{well}"), repairer("sue").open_tab("/wells/{well}"))
    his.click("Take back the explanation on note 2")
    his.type("Why?", "Found the ticket")
    take_back(hers, "Wrong well")
    explain(hers, "Owner added a joint")
    wait(each(0s, 15s))
    expect his.texts(css("dialog .explanation")) == ["ray: Ticket lost"]
    his.click("Take it back")
    expect his.has_text(css("body"), already_taken_back)
    expect ann.open_tab("/wells/{well}").texts(css(".flag.explained .explanation"))
      == ["Explained by sue on Mar 1, 2027: Owner added a joint"]
    expect open_flags(ann) == 0
  })
}

test "when a flag comes back, an explanation covers it again unless it was taken back" {
  play(() => {
    ((ray, ann, well), sue) = (explained_well(), repairer("sue"))
    late = changed("2015-01-01", [added(3, steel)])
    add_note(ray, well, late)
    explain(ray.open_tab("/wells/{well}"), "Two were dropped")
    take_back(sue.open_tab("/wells/{well}"), "A guess")
    sue.send(Server.notes.strike_out(well, 3, Seen.of(1), "Wrong well"))
    expect depth_and_verdict(ann) == ["336 ft", "In order"]
    expect ann.open_tab("/wells/{well}").texts(css(".flag.explained .explanation"))
      == ["Explained by ray on Mar 1, 2027: Ticket lost"]

    sue.send(Server.notes.correct(well, 3, Seen.of(2), late, "It was this well"))
    expect depth_and_verdict(ann) == ["336 ft", "Needs checking"]
    expect ann.open_tab("/wells/{well}").texts(css(".explanation, .taken-back p")) == [
      "An earlier flag was explained by ray on Mar 1, 2027: Ticket lost",
      "Explained by ray on Mar 1, 2027: Two were dropped",
      "Taken back by sue on Mar 1, 2027: A guess",
    ]
  })
}

// ## Taking one back by calls to the server

fn newest_explanation(reader: TestClient, well: Str) -> Text {
  explanations = copy reader.send(Server.notes.list(well))[1].explanations
  copy explanations[explanations.size - 1].id
}

fn open_flags(reader: TestClient) -> Int { reader.send(Server.wells.list())[0].open_flags }

test "an explanation is taken back only by the crew, and only while it covers its note's flag" {
  play(() => {
    (ray, ann, well) = explained_well()
    id = newest_explanation(ann, well)
    taking_back = Server.notes.take_back_explanation(well, 2, id, "Wrong well")
    expect ann.send(taking_back) fails e and e.kind is :forbidden

    barn = add_well(ray, ray.send(Server.wells.one(well)).ranch_id, "Barn")
    expect ray.send(Server.notes.take_back_explanation(barn, 2, id, "Why")) fails e
      and e.message == "There's no such note."
    expect ray.send(Server.notes.take_back_explanation(well, 1, id, "Why")) fails e
      and e.message == "That note isn't flagged any more."
    add_note(ray, well, changed("2015-01-01", [added(3, steel)]))
    expect ray.send(taking_back) fails e
      and e.message == "That explanation doesn't cover the note's flag any more."

    ray.send(Server.notes.strike_out(well, 3, Seen.of(1), "Wrong well"))
    expect open_flags(ann) == 0
    ray.send(taking_back)
    expect open_flags(ann) == 1
    expect ray.send(taking_back) fails e and e.message == already_taken_back
  })
}

test "a name that has only taken an explanation back stays its signer's" {
  play(() => {
    ((ray, _, well), sue) = (explained_well(), repairer("sue"))
    sue.send(Server.notes.take_back_explanation(well, 2, newest_explanation(sue, well), "Wrong"))
    _ = sue.send(Server.account.rename(Edit.of("sue", "Susan")))
    expect ray.send(Server.account.rename(Edit.of("ray", "sue"))) fails e
      and e.message.contains("has signed with it")
    expect ray.send(Server.notes.list(well))[1].explanations[0].taken_back?.author == "sue"
  })
}

test "when three repairers take one explanation back at once, one of them does, and signs it" {
  play(() => {
    (ray, ann, well) = explained_well()
    (crew, id) = ([copy ray, repairer("sue"), repairer("tom")], newest_explanation(ray, well))
    simulate(only: [], () => {
      replies = tasks.map_index(3, i => {
        crew[i].post_call(Server.notes.take_back_explanation(well, 2, id, "Reason {i}"))
      })

      expect replies.count(reply => reply.contains(already_taken_back)) == 2
      winner = replies.find_where(reply => reply.status() == 200) else panic("nobody did")
      saved = copy ann.send(Server.notes.list(well))[1].explanations[0].taken_back
      expect saved?.reason == "Reason {winner}" and saved?.author == ["ray", "sue", "tom"][winner]
    })
  })
}
