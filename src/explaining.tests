// These scenes take back explanations.
import test_tabs { BrowserTab, css }
import server/scenarios { TestClient, kill, start, wait }
import ../share/pipe { steel }
import ../share/report { counted }
import ./helpers { add_note, house_well, repairer }
import ./main { play }
import ./wells

with scenarios, test_tabs

fn explain(tab: BrowserTab, words: Str) {
  tab.click("Explain the flag on note 2")
  tab.type("What did you find?", words)
  tab.click("Mark as explained")
}

fn take_back(tab: BrowserTab, reason: Str) {
  tab.click("Take back the explanation on note 2")
  tab.type("Why?", reason)
  tab.click("Take it back")
}

// Returns Ray, Ann and a well whose note 2 counts an extra joint, which Ray has explained.
fn explained_well() -> (TestClient, TestClient, Text) {
  (ray, ann, well) = house_well()
  add_note(ray, well, counted("2010-01-01", [(15, steel)]))
  add_note(ray, well, counted("2020-01-01", [(16, steel)]))
  tab = ray.open_tab("/wells/{well}")
  explain(tab, "Ticket lost")
  tab.close()
  (ray, ann, well)
}

// The depth and the standing that the list gives the only well.
fn as_listed(reader: TestClient) -> List<Text> {
  reader.open_tab("/").texts(css("tbody td:nth-child(3), tbody .status"))
}

test "an explanation that's taken back stays readable, and its flag can be explained anew" {
  play(() => {
    ((ray, ann, well), sue) = (explained_well(), repairer("sue"))
    expect as_listed(ann) == ["336 ft", "In order"]
    wait(24h)
    take_back(sue.open_tab("/wells/{well}"), "Wrong well")
    kill()
    start([])

    expect as_listed(ann) == ["336 ft", "Needs checking"]
    expect ann.send(Server.wells.list())[0].open_flags == 1
    taken_back: List<Text> = [
      "Explained by ray on Mar 1, 2027: Ticket lost",
      "Taken back by sue on Mar 2, 2027: Wrong well",
    ]
    expect ann.open_tab("/wells/{well}").texts(css(".taken-back p")) == taken_back

    explain(ray.open_tab("/wells/{well}"), "Owner added a joint")
    expect as_listed(ann) == ["336 ft", "In order"]
    tab = ann.open_tab("/wells/{well}")
    expect tab.texts(css(".flag.explained .explanation, .taken-back p"))
      == ["Explained by ray on Mar 2, 2027: Owner added a joint"] + taken_back
    expect tab.count(css(".flag button")) == 0
  })
}
