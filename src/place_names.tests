// These scenes try each way to give a ranch or a well a name that's in use.
import calls { Edit, Seen }
import server/scenarios
import ../share/places { PlaceName, RanchDetails, WellDetails }
import ./helpers { add_ranch, add_well, manager, repairer }
import ./main { play }
import ./ranches
import ./wells

with scenarios

const in_use: PlaceName = "O'Neil 1-2"

// Each is what a phone's keyboard or a paste could make of that name.
const alike: [PlaceName] = [
  " o'neil 1-2 ",
  "O'Neil  1-2",
  "O'Neil\t1-2",
  "O'Neil\u{a0}1-2",
  "O'Neil \u{200b} 1-2",
  "O'Ne\u{ad}il 1-2",
  "O\u{2019}Neil 1-2",
  "O'Neil 1\u{2013}2",
  "O'Neil 1\u{2011}2",
  "O'Neil \u{ff11}-\u{ff12}",
]

const different: [PlaceName] = [
  "O'Neil 12", "O'Neil 1 2", "O'Neil 1.2", "O'Neill 1-2", "Ó'Neil 1-2",
]

type Route = add_ranch | rename_ranch | add_well | rename_well | move_well

test "a name is refused just if it reads the same as one that's in use" {
  (route, at) = (Route.all[each(0..Route.all.size)], each(0..alike.size + different.size))
  name = copy (alike + different)[at]
  play(() => {
    office = manager()
    (ranch, other) = (add_ranch(office, in_use), add_ranch(office, "Other"))
    (_, barn) = (add_well(office, ranch, in_use), add_well(office, ranch, "Barn"))
    reply = match route {
      :add_ranch => office.post_call(Server.ranches.add(RanchDetails { name }))
      :rename_ranch => {
        renaming = Edit.of(RanchDetails { name: "Other" }, RanchDetails { name })
        office.post_call(Server.ranches.update(other, renaming))
      }
      :add_well => office.post_call(Server.wells.add(ranch, WellDetails { name }))
      :rename_well => {
        renaming = Edit.of(WellDetails { name: "Barn" }, WellDetails { name })
        office.post_call(Server.wells.update(barn, renaming))
      }
      :move_well =>
        office.post_call(Server.wells.move(add_well(office, other, name), Seen.of(other), ranch))
    }

    expect reply.status() == if at < alike.size { 400 } else { 200 }
  })
}

test "an extra space doesn't make a second Bar K" {
  play(() => {
    ray = repairer("ray")
    _ = add_ranch(ray, "Bar K")
    expect add_ranch(ray, "Bar  K") fails e
      and e.message == "There's already a ranch with that name."
  })
}
