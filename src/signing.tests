// These scenes change people's names, and try to write in someone else's.
import calls { Edit }
import tasks
import test_tabs { css }
import server/scenarios { kill, start, TestClient, wait }
import ../share/pipe { pvc }
import ../share/report { counted }
import ./account { signed_in, UserName }
import ./helpers { add_note, BarK, bar_k, house_well, manager, move_note, repairer }
import ./main { play }
import ./notes
import ./people { invited }

with scenarios

const taken = "Someone else goes by that name, or has signed with it. Use a fuller one."

fn rename(person: TestClient, name: UserName) {
  _ = person.send(Server.account.rename(Edit.of(person.send(Server.account.my_name()), name)))
}

fn sign_a_note(crew: TestClient, well: Str) {
  add_note(crew, well, counted("2020-05-05", [(3, pvc)]))
}

test "Sue can't change her name to Ray's, so an owner can tell their notes apart" with test_tabs {
  play(() => {
    ((ray, ann, well), sue) = (house_well(), repairer("sue"))
    sign_a_note(ray, well)
    tab = sue.open_tab("/account")
    tab.type("Your name", "ray")
    tab.click("Change name")
    expect tab.is_visible(taken)
    sign_a_note(sue, well)
    expect ann.open_tab("/wells/{well}").texts(css(".byline"))
      == ["Note 2 · Entered by sue on Mar 1, 2027", "Note 1 · Entered by ray on Mar 1, 2027"]
  })
}

test "a note keeps the name that it was signed with" with test_tabs {
  play(() => {
    (ray, _, well) = house_well()
    add_note(ray, well, counted("2020-05-05", [(7, pvc)]))
    tab = ray.open_tab("/account")
    tab.type("Your name", "Ray Ortiz")
    tab.click("Change name")
    add_note(ray, well, counted("2021-05-05", [(7, pvc)]))
    expect ray.send(Server.notes.list(well)).map(it => it.current.author) == ["ray", "Ray Ortiz"]
  })
}

test "the crew can't take a name that anyone has, or disguise one" {
  play(() => {
    (_, sue) = (house_well(), repairer("sue"))
    names: [UserName] = ["ray", "Ray.", "ann", "admin"]
    for name in names { expect rename(sue, name) fails e and e.message == taken }
    expect rename(sue, "r\u{430}y") fails e and e.message.contains("can't mix alphabets")
    rename(sue, "Sue")
    rename(sue, "Ray Jr.")
    expect sue.send(Server.account.my_name()) == "Ray Jr."
  })
}

test "a name that has signed a note stays its signer's, even after a restart" {
  play(() => {
    ((ray, _, well), sue) = (house_well(), repairer("sue"))
    sign_a_note(ray, well)
    rename(ray, "Ray Ortiz")
    kill()
    start([])
    expect rename(sue, "ray") fails e and e.message == taken
    rename(ray, "ray")
    rename(sue, "Ray Ortiz")
    sign_a_note(ray, well)
    sign_a_note(sue, well)
  })
}

test "a name that has only signed a move stays its signer's, even after a restart" {
  play(() => {
    BarK { ray, tom, house, barn, .. } = bar_k()
    _ = move_note(tom, house, 2, barn)
    rename(tom, "Thomas Reed")
    kill()
    start([])
    expect rename(ray, "TOM") fails e and e.message == taken
    rename(tom, "tom")
    expect tom.send(Server.account.my_name()) == "tom"
  })
}

test "an owner may take a repairer's name, but that doesn't stop him, or get them on the crew" {
  play(() => {
    ((ray, _, well), (mal, mal_id), office) = (house_well(), invited("mal"), manager())
    rename(mal, "ray")
    sign_a_note(ray, well)
    expect office.send(Server.people.set_role(mal_id, :repairer)) fails e and e.message == taken
    expect office.send(Server.people.invite("Ray", "ray2@example.com", :repairer)) fails e
      and e.message == taken
    rename(mal, "Mal")
    office.send(Server.people.set_role(mal_id, :repairer))
    sign_a_note(mal, well)
    expect ray.send(Server.notes.list(well)).map(entry => entry.current.author) == ["ray", "Mal"]
  })
}

test "an owner's change of name that arrives after their promotion is checked as the crew's" {
  play(() => {
    (_, (mal, mal_id), office) = (repairer("sue"), invited("mal"), manager())
    renaming = Server.account.rename(Edit.of("mal", "sue"))
    (reply, _) = tasks.all(
      () => mal.with_slow_body(5s).post_call(renaming),
      () => {
        wait(2s)
        office.send(Server.people.set_role(mal_id, :repairer))
      },
    )

    expect reply.status() == 400 and reply.contains(taken)
    expect mal.send(Server.account.my_name()) == "mal"
  })
}

// The settings call every manager that they add Admin.
test "a second Admin has to change their name before they sign anything" {
  play(() => {
    (_, _, well) = house_well()
    sign_a_note(manager(), well)
    kill()
    start(["ADMIN_EMAIL=boss@example.com"])
    boss = signed_in("boss")
    expect sign_a_note(boss, well) fails e and e.message.contains("Change it under Account.")
    rename(boss, "Bea")
    sign_a_note(boss, well)
  })
}

test "the longest name can sign, even if each letter stands for eighteen" {
  play(() => {
    (ray, _, well) = house_well()
    rename(ray, "\u{fdfa}".repeat(100))
    sign_a_note(ray, well)
    expect ray.send(Server.notes.list(well))[0].current.author.char_count() == 100
  })
}

test "when two repairers ask for one name at once, one of them gets it" {
  play(() => {
    names: [UserName] = ["ray", "sue"]
    crew = names.map(name => repairer(name))
    simulate(only: [], () => {
      replies =
        tasks.map_index(2, i => crew[i].post_call(Server.account.rename(Edit.of(names[i], "Pat"))))
      expect replies.count(reply => reply.status() == 200) == 1
    })
  })
}
