import test_tabs { css }
import server/scenarios { anonymous }
import ./helpers/accounts { joined, signed_in }
import ./main { play }

with scenarios

test "the office shows each area's desks, in the order that people count them" with test_tabs {
  play(() => {
    admin = signed_in("admin")
    admin.send(Server.desks.add("W10, W2", "West", [:window]))
    admin.send(Server.desks.add("Z1", "East", []))
    tab = admin.open_tab("/office")
    expect tab.texts(css(".area h2")) == ["East", "West"]
    expect tab.texts(css(".desk-name")) == ["Z1", "W2", "W10"]
  })
}

test "no desks are added if one of their names is taken" {
  play(() => {
    admin = signed_in("admin")
    admin.send(Server.desks.add("A1", "East", []))
    expect admin.send(Server.desks.add("A2, a1", "West", [])) fails e
      and e.message == "There's already a desk called A1."
    expect admin.send(Server.desks.list()).size == 1
  })
}

test "someone who has only just joined can't see or add desks" {
  play(() => {
    stranger = joined("mal")
    expect anonymous().send(Server.desks.list()) fails e and e.kind is :signed_out
    expect stranger.send(Server.desks.list()) fails e and e.kind is :forbidden
    expect stranger.send(Server.desks.add("A1", "East", [])) fails e and e.kind is :forbidden
  })
}

test "a manager adds a row of desks, edits one and removes another" with test_tabs {
  play(() => {
    tab = signed_in("admin").open_tab("/office")
    tab.click("Add desks")
    tab.type("Desk names", "A1 to A3")
    tab.type("Area", "East")
    tab.click(css("dialog label", text: "Window"))
    expect tab.is_visible("3 desks: A1, A2, A3")
    tab.click("Add")
    expect tab.texts(css(".desk-name")) == ["A1", "A2", "A3"]

    tab.click("Manage A2")
    tab.type("Name", "a3")
    tab.click("Save")
    expect tab.is_visible("There's already a desk called A3.")
    tab.type("Name", "Corner")
    tab.type("Area", " east")
    tab.type("Note", "Gets the sun")
    tab.click("Save")
    tab.click("Manage A1")
    tab.click("Remove desk")
    tab.click("Remove")
    expect tab.texts(css(".area h2")) == ["East"]
    expect tab.texts(css(".desk-name")) == ["A3", "Corner"] and tab.is_visible("Gets the sun")
  })
}

test "the filters leave the desks that have every feature and word" with test_tabs {
  play(() => {
    admin = signed_in("admin")
    admin.send(Server.desks.add("A1", "East", [:window]))
    admin.send(Server.desks.add("A2, B2", "East", [:quiet, :window]))
    tab = admin.open_tab("/office")
    tab.click("Window")
    tab.click("Quiet")
    expect tab.texts(css(".desk-name")) == ["A2", "B2"]
    tab.type("Find a desk or a person", "east b2")
    expect tab.texts(css(".desk-name")) == ["B2"]
    tab.type("Find a desk or a person", "west")
    expect tab.is_visible("No desk matches all of that.")
  })
}

test "a screen that's out of date can't undo an edit, or remove the edited desk" {
  play(() => {
    admin = signed_in("admin")
    admin.send(Server.desks.add("A1", "East", []))
    seen = copy admin.send(Server.desks.list())[0]
    rename = Edit.of(seen.details, Details { ..seen.details, name: "B1" })
    _ = admin.send(Server.desks.update(seen.id, rename))
    late_rename = Edit.of(seen.details, Details { ..seen.details, name: "C1" })
    expect admin.send(Server.desks.update(seen.id, late_rename)) fails _
    expect admin.send(Server.desks.remove(Seen.of(seen))) fails e and e.code == "changed_elsewhere"
    expect admin.send(Server.desks.list())[0].details.name == "B1"
  })
}
