import test_tabs { css }
import server/scenarios { anonymous }
import ./account { joined, signed_in }
import ./main { play }

with scenarios

test "the office shows each area's desks, in the order that people count them" with test_tabs {
  play(() => {
    admin = signed_in("admin")
    admin.send(Server.desks.add(["W10", "W2"], "West", [:window]))
    admin.send(Server.desks.add(["Z1"], "East", []))
    tab = admin.open_tab("/office")
    expect tab.texts(css(".area h2")) == ["East", "West"]
    expect tab.texts(css(".desk-name")) == ["Z1", "W2", "W10"]
  })
}

test "no desks are added if one of their names is taken" {
  play(() => {
    admin = signed_in("admin")
    admin.send(Server.desks.add(["A1"], "East", []))
    expect admin.send(Server.desks.add(["A2", "a1"], "West", [])) fails e
      and e.message == "There's already a desk called a1."
    expect admin.send(Server.desks.list()).size == 1
  })
}

test "someone who has only just joined can't see or add desks" {
  play(() => {
    stranger = joined("mal")
    expect anonymous().send(Server.desks.list()) fails e and e.kind is :signed_out
    expect stranger.send(Server.desks.list()) fails e and e.kind is :forbidden
    expect stranger.send(Server.desks.add(["A1"], "East", [])) fails e and e.kind is :forbidden
  })
}
