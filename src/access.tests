import server/access_test { Customer }
import server/scenarios { anonymous }
import server/two_worlds
import ../share/pipe { pvc }
import ../share/report { counted, Report }
import ./account { joined, signed_in }
import ./helpers { add_ranch, add_well, house_well, owner_of, repairer }
import ./main { play }
import ./notes
import ./people { invited }
import ./ranches
import ./wells

// This fails if an owner can see or change what's another's, or use what's only for the crew. It
// finds each export by itself.
test "each route keeps users apart" with scenarios {
  set_time_limit(5m)
  access_test.run(play, set_up_users, [
    :shared("/_calls/account/join"),
    :shared("/_calls/reset/*"),
  ])
}

// The test above lets a `:shared` route send anything. This one plays a scene twice, changing only
// a secret, and fails if any route then sends an outsider something different.
test "only staff can tell what a member's email address is" with scenarios {
  set_time_limit(5m)
  two_worlds.run(play, worlds => {
    (admin, (bo, _)) = (signed_in("admin"), invited("bo"))
    _ = worlds.secretly_either(
      owner: admin,
      outsiders: [bo, anonymous()],
      () => admin.post_call(Server.people.invite("Ann", "ann@example.com", :owner)),
      () => admin.post_call(Server.people.invite("Ann", "amy@example.com", :owner)),
    )
  })
}

test "an owner can't tell the address of someone who owns a ranch with her" with scenarios {
  set_time_limit(5m)
  two_worlds.run(play, worlds => {
    ((_, ann, house), admin) = (house_well(), signed_in("admin"))
    bar_k = ann.send(Server.wells.one(house)).ranch_id
    _ = worlds.secretly_either(
      owner: admin,
      outsiders: [ann, anonymous()],
      () => admin.post_call(Server.people.invite("Bo", "bo@example.com", :owner)),
      () => admin.post_call(Server.people.invite("Bo", "al@example.com", :owner)),
    )

    bo_ids = admin.send(Server.people.list()).filter(it => it.name == "Bo").map(it => it.id)
    admin.send(Server.ranches.change_owners(bar_k, bo_ids, []))
    expect ann.send(Server.ranches.list())[0].owners.size == 2
  })
}

test "an owner can't tell that a neighbor has a well, or a note" with scenarios {
  set_time_limit(5m)
  two_worlds.run(play, worlds => {
    (ray, ann, _) = house_well()
    lazy_j = add_ranch(ray, "Lazy J")
    _ = worlds.secretly(owner: ray, outsiders: [ann, anonymous()], () => {
      well_id = add_well(ray, lazy_j, "Corrals")
      ray.post_call(Server.notes.add(well_id, counted("2020-05-05", [(3, pvc)])))
    })
  })
}

// What a repairer may use comes after `except`, so that a route that's added later is refused too.
const only_for_managers = """
  /_calls/ranches/change_owners /_calls/wells/move /_calls/people/* except /_calls/people/list
  /_calls/people/invite
  """

const only_for_the_crew: List<Text> = [
  "/_calls/notes/add",
  "/_calls/notes/correct",
  "/_calls/notes/explain_flag",
  "/_calls/notes/move",
  "/_calls/notes/strike_out",
  "/_calls/notes/take_back_explanation",
  "/_calls/people/*",
  "/_calls/ranches/add",
  "/_calls/ranches/update",
  "/_calls/ranches/change_owners",
  "/_calls/wells/add",
  "/_calls/wells/update",
  "/_calls/wells/move",
]

// This is called for each of two owners, on one server. Each has a partner who leaves the ranch.
fn set_up_users(name: Str) -> Customer {
  (signed_out, admin, clerk) = (joined("old-{name}"), signed_in("admin"), repairer("clerk-{name}"))
  expect signed_out.post("/_calls/sign_out", "").status() == 204
  (leaver, leaver_id) = invited("left-{name}", :repairer)
  (partner, partner_id) = invited("partner-{name}")
  ranch_id = add_ranch(admin, "{name} ranch")
  owner = owner_of(ranch_id, name)
  admin.send(Server.ranches.change_owners(ranch_id, [partner_id], []))
  well_id = add_well(admin, ranch_id, "{name} well")
  count = Report { ..counted("2020-05-05", [(3, pvc)]), remarks: "{name} note" }
  _ = admin.send(Server.notes.add(well_id, count))
  Customer {
    people: [owner],
    staff: [copy admin, copy clerk],
    staff_only: only_for_the_crew,
    refused: [(signed_out, "/_calls/account/my_name"), (clerk, only_for_managers)],
    leavers: [
      (leaver, admin.new_call(Server.people.set_disabled(leaver_id, true))),
      (partner, admin.new_call(Server.ranches.change_owners(ranch_id, [], [partner_id]))),
    ],
  }
}
