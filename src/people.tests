import test_tabs { css, open_tab }
import server/scenarios { TestClient, anonymous, checkpoint }
import ./account
import ./account { mailed_code, signed_in }
import ./helpers { add_ranch, house_well, manager }
import ./main { play }
import ./people
import ./ranches
import ./reset
import ./roles { Role }
import ./wells

// Returns someone whom the admin has invited, and their account's id.
pub fn invited(name: Str, role: Role = :owner) -> (TestClient, Text) {
  (admin, since) = (signed_in("admin"), checkpoint())
  admin.send(Server.people.invite(name, "{name}@example.com", role))
  anonymous().send(Server.reset.set_password(mailed_code(name, since), "a-password"))
  (signed_in(name), id_of(admin, name))
}

pub fn id_of(staff: TestClient, name: Str) -> Text {
  everyone = staff.send(Server.people.list())
  copy (everyone.first_where(it => it.email == "{name}@example.com") else panic("not listed")).id
}

test "a manager invites a repairer, demotes them, and disables them" with scenarios, test_tabs {
  play(() => {
    (office, since) = (signed_in("admin").open_tab("/account"), checkpoint())
    office.click("People")
    office.type("Their name", "ann")
    office.type("Their email", "ann@example.com")
    office.type("Their role", "repairer")
    office.click("Invite")
    anonymous().send(Server.reset.set_password(mailed_code("ann", since), "a-password"))

    ann = signed_in("ann")
    expect ann.send(Server.people.list()).size == 2
    office.click("Make ann@example.com owner")
    expect ann.send(Server.people.list()) fails e and e.kind is :forbidden
    office.click("Disable ann@example.com")
    expect ann.send(Server.people.list()) fails e and e.kind is :signed_out
    office.click("Enable ann@example.com")
    expect signed_in("ann").send(Server.account.my_name()) == "ann"
  })
}

test "a repairer can only invite an owner, and a manager can take that back"
    with scenarios, test_tabs {
  play(() => {
    (ray, _) = invited("ray", :repairer)
    tab = ray.open_tab("/people")
    expect tab.texts(css("option")) == ["owner"]
    tab.type("Their name", "ann")
    tab.type("Their email", "ann@example.com")
    tab.click("Invite")
    manager().open_tab("/people").click("Delete ann@example.com")
    expect ray.send(Server.people.list()).map(person => person.name) == ["Admin", "ray"]
  })
}

test "a repairer can't give a role, or change their equals or a manager" with scenarios {
  play(() => {
    ((ann, _), _) = (invited("ann", :repairer), invited("bo", :repairer))
    inviting = Server.people.invite("cy", "cy@example.com", :repairer)
    expect ann.send(inviting) fails e and e.kind is :forbidden
    for person in ann.send(Server.people.list()) {
      expect ann.send(Server.people.set_disabled(person.id, true)) fails e and e.kind is :forbidden
    }
  })
}

test "a repairer can't let a disabled owner back in" with scenarios, test_tabs {
  play(() => {
    ((ray, _, _), office) = (house_well(), manager())
    ann_id = id_of(office, "ann")
    office.send(Server.people.set_disabled(ann_id, true))
    expect ray.send(Server.people.set_disabled(ann_id, false)) fails e and e.kind is :forbidden
    expect anonymous().send(Server.account.sign_in("ann@example.com", "a-password")) fails _
    tab = ray.open_tab("/people")
    expect tab.is_visible("owner, disabled") and not tab.is_visible("Enable ann@example.com")

    office.send(Server.people.set_disabled(ann_id, false))
    expect signed_in("ann").send(Server.wells.list()).size == 1
  })
}

test "only a manager can disable an owner or withdraw an invitation" with scenarios, test_tabs {
  play(() => {
    ((ray, ann, _), office, since) = (house_well(), manager(), checkpoint())
    office.send(Server.people.invite("bo", "bo@example.com", :owner))
    link = mailed_code("bo", since)
    disabling = Server.people.set_disabled(id_of(ray, "ann"), true)
    expect ray.send(disabling) fails e and e.kind is :forbidden
    expect ray.send(Server.people.withdraw(id_of(ray, "bo"))) fails e and e.kind is :forbidden
    tab = ray.open_tab("/people")
    expect tab.count(css("main li")) == 4 and tab.count(css("main li button")) == 0
    expect ann.send(Server.wells.list()).size == 1
    anonymous().send(Server.reset.set_password(link, "a-password"))
    expect signed_in("bo").send(Server.account.my_name()) == "bo"

    ray.send(Server.people.invite("cy", "cy@example.com", :owner))
    desk = office.open_tab("/people")
    desk.click("Disable ann@example.com")
    desk.click("Delete cy@example.com")
    expect ann.send(Server.wells.list()) fails e and e.kind is :signed_out
    expect ray.send(Server.people.list()).map(it => it.name) == ["Admin", "ray", "ann", "bo"]
  })
}

test "a repairer can send a new link to someone with no ranch, and a manager to anyone"
    with scenarios {
  is_manager = each(false, true)
  play(() => {
    ((ray, _), office, at_first) = (invited("ray", :repairer), manager(), checkpoint())
    inviting = Server.people.invite("bo", "bo@example.com", :owner)
    ray.send(inviting)
    _ = mailed_code("bo", at_first)
    if is_manager {
      office.send(Server.ranches.change_owners(add_ranch(ray, "Bar K"), [id_of(ray, "bo")], []))
    }

    since = checkpoint()
    if is_manager { office.send(inviting) } else { ray.send(inviting) }
    anonymous().send(Server.reset.set_password(mailed_code("bo", since), "a-password"))
    expect signed_in("bo").send(Server.account.my_name()) == "bo"
  })
}

// Inviting someone again ends the link that they were sent.
test "a repairer can't end a ranch's owner's link by inviting them again" with scenarios {
  play(() => {
    ((ray, _), office, since) = (invited("ray", :repairer), manager(), checkpoint())
    inviting = Server.people.invite("bo", "bo@example.com", :owner)
    ray.send(inviting)
    link = mailed_code("bo", since)
    office.send(Server.ranches.change_owners(add_ranch(ray, "Bar K"), [id_of(ray, "bo")], []))
    reply = ray.post_call(inviting)
    anonymous().send(Server.reset.set_password(link, "a-password"))
    expect reply.status() == 403
  })
}

test "a manager can disable another, even the first, but not themselves" with scenarios {
  play(() => {
    ((ann, ann_id), first) = (invited("ann", :manager), signed_in("admin"))
    ann.send(Server.people.set_disabled(id_of(ann, "admin"), true))
    expect first.send(Server.people.list()) fails e and e.kind is :signed_out
    expect ann.send(Server.people.set_disabled(ann_id, true)) fails e and e.kind is :forbidden
  })
}
