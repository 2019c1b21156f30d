// Putting empty desks on offer.
import tasks
import test_tabs { css }
import server/scenarios { checkpoint, wait }
import ./closing
import ./helpers/accounts { id_of }
import ./helpers/casts { Cast, offering_cast, seated_cast }
import ./helpers/inboxes { inbox }
import ./helpers/office { desk_id, invite_to, on_offer, seat, seating_chart }
import ./helpers/reshuffle { closing_in, latest_of, open_one, ranked_by }
import ./main { play, restart }
import ./people
import ./reshuffles
import ./seating

with scenarios

test "the spare, an occupied desk or one that isn't there can't be offered, and nothing opens" {
  play(() => {
    (admin, since) = (seated_cast().admin, checkpoint())
    expect open_one(admin, "ES") fails e and e.message == "S is the spare, so it can't be offered."
    expect open_one(admin, "AE") fails e
      and e.message == "Only an empty desk can be offered, and someone sits at A."
    expect admin.send(
      Server.reshuffles.open(closing_in(1h), desk_id(admin, "S"), Set.of([Text("gone")]))
    ) fails e and e.message == "One of the desks to offer has been removed."
    wait(1m)
    expect admin.send(Server.reshuffles.latest()) is none and inbox("ann", since) == []
  })
}

test "the opening mail says how many desks are on offer, if any" {
  play(() => {
    (Cast { admin, ann, .. }, since) = (seated_cast(), checkpoint())
    (picked, shown, sentence) = each(
      ("", "", ""),
      ("E", "E", " 1 empty desk is on offer."),
      ("FE", "EF", " 2 empty desks are on offer."),
    )
    _ = open_one(admin, picked)
    wait(1m)
    expect on_offer(ann) == shown
    expect inbox("ann", since) == [
      "Rank the desks that you'd rather have in “Spring swap”. You'll get one of them or keep your own, and nobody else sees your list.{sentence} The closing time is at the top of the page.\n\nhttps://app.example\n",
    ]
  })
}

test "nobody is given a desk on offer, by any route or after a restart, until the offer ends" {
  play(() => {
    (Cast { admin, ann, xi, .. }, id) = offering_cast()
    refusal = "E is on offer, so it has to stay empty while ranking is open."
    everyone = admin.send(Server.people.list())
    for _ in 0..2 {
      expect seat(admin, xi, "E") fails e and e.message == refusal
      expect seat(admin, ann, "E") fails e and e.message == refusal
      expect invite_to(admin, "eve", "E") fails e and e.message == refusal
      expect admin.send(Server.people.list()) == everyone
      restart()
    }

    seat(admin, xi, "F")
    admin.send(each(Server.reshuffles.cancel(id), Server.closing.close_now(id)))
    if each(false, true) { _ = open_one(admin) }
    expect on_offer(ann) == ""
    seat(admin, ann, "E")
    expect seating_chart(admin) == "B bo, C cy, D di, E ann, F xi"
  })
}

test "a desk that's offered just as someone is seated there is either on offer or theirs" {
  play(() => {
    Cast { admin, xi, .. } = seated_cast()
    (e, spare) = (desk_id(admin, "E"), desk_id(admin, "S"))
    racing = [
      Server.reshuffles.open(closing_in(1h), spare, Set.of([copy e])),
      Server.seating.seat(e, id_of(xi), none),
    ]
    simulate(only: [], () => {
      statuses = tasks.map_index(2, i => admin.post_call(racing[i]).status())
      expect statuses.count(it => it < 300) == 1 and statuses.all(it => it < 500)
    })

    expect (on_offer(admin) == "E") != seating_chart(admin).contains("E xi")
  })
}

// ## Through the page

test "a manager offers no desk, the ones that they pick, or all but the spare" with test_tabs {
  play(() => {
    Cast { admin, ann, .. } = seated_cast()
    tab = admin.open_tab("/")
    tab.click("Open a reshuffle")
    expect tab.count(css(".chip")) == 0
    wanted = each("", "F", "EF")
    if wanted == "" {
      tab.click("Offer all 2")
      tab.click("Offer none")
    }

    tab.type("Spare desk", "S, East")
    if wanted == "EF" { tab.click("Offer all 2") }
    if wanted == "F" {
      tab.type("Empty desks on offer", "east")
      expect tab.texts(css("[role=option]")) == ["E, East", "F, East"]
      tab.click(css("[role=option]", text: "F, East"))
    }

    tab.click("Open ranking")
    expect on_offer(ann) == wanted and latest_of(ann).spare_id == desk_id(ann, "S")
  })
}

test "a picked desk that's then made the spare isn't offered" with test_tabs {
  play(() => {
    Cast { admin, ann, .. } = seated_cast()
    tab = admin.open_tab("/")
    tab.click("Open a reshuffle")
    tab.click("Offer all 2")
    expect tab.texts(css(".chip")) == ["F, East ×", "S, East ×"]
    tab.type("Spare desk", "S, East")
    expect tab.texts(css(".chip")) == ["F, East ×"]
    tab.click("Open ranking")
    expect on_offer(ann) == "F"
  })
}

test "a manager is told if a desk is taken while their offer is on its way" with test_tabs {
  play(() => {
    Cast { admin, ann, .. } = seated_cast()
    tab = admin.open_tab("/")
    tab.click("Open a reshuffle")
    tab.click("Offer all 2")
    tab.set_network(:offline)
    tab.click("Open ranking")
    seat(admin, ann, "F")
    tab.set_network(:ok)
    wait(20s)
    expect tab.is_visible("Only an empty desk can be offered, and someone sits at F.")
    expect admin.send(Server.reshuffles.latest()) is none
  })
}

test "everyone sees the offer, and ranks it like any other desk" with test_tabs {
  play(() => {
    (Cast { admin, ann, .. }, id) = offering_cast()
    (tab, tiles) = (ann.open_tab("/"), css(".desk-owner-name"))
    expect tab.texts(tiles) == ["ann", "bo", "cy", "di", "On offer", "Empty", "Empty"]
    expect tab.has_text(css("main > .alert"), "1 empty desk is on offer. At closing, a random draw")
    expect not tab.is_visible("Rank F") and not tab.is_visible("Rank S")
    for desk in ["E", "B"] { tab.click("Rank {desk}") }
    expect ranked_by(ann) == "EB" and tab.texts(css(".choice small")) == ["East, on offer", "East"]
    tab.click("Office")
    expect tab.texts(tiles)[4] == "On offer"

    admin.send(Server.reshuffles.cancel(id))
    _ = open_one(admin)
    tab.visit("/")
    expect tab.texts(tiles)[4] == "Empty" and not tab.screen().contains("draw")
  })
}

test "a manager sees that a desk is on offer, wherever they could give it out" with test_tabs {
  play(() => {
    tab = offering_cast().0.admin.open_tab("/office")
    tab.click("Manage E")
    expect tab.has_text(css("dialog .alert"), "This desk is on offer")
      and not tab.is_visible("Seat")
    tab.visit("/people")
    tab.click("Invite someone")
    expect tab.texts(css("[name=desk_id] option"))
      == ["None yet", "E, East (on offer)", "F, East", "S, East"]
  })
}
