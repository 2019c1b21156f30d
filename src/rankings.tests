import tasks
import test_tabs { css }
import server/scenarios { becomes_true, wait }
import ./helpers/accounts { joined }
import ./helpers/casts { Cast, ranked_cast, seated_cast }
import ./helpers/office { desk_id, free_desk_of, invite_to, own_desk_id, seat }
import ./helpers/reshuffle { latest_of, open_one, rank, ranked_by }
import ./main { play, restart }
import ./people

with scenarios

test "each person has their own ranking, which outlasts a restart" {
  play(() => {
    Cast { admin, ann, bo, cy, .. } = seated_cast()
    _ = open_one(admin)
    rank(ann, "CBC")
    rank(bo, "D")
    restart()
    expect [ranked_by(ann), ranked_by(bo), ranked_by(cy), ranked_by(admin)] == ["CB", "D", "", ""]
    expect latest_of(cy).entered == 2
  })
}

test "only someone with a desk can rank, and only other people's desks" {
  play(() => {
    Cast { admin, ann, .. } = seated_cast()
    id = open_one(admin)
    expect rank(ann, "A") fails e and e.message == "A is already yours."
    expect rank(ann, each("E", "S")) fails e and e.message.contains("is empty")
    expect ann.send(Server.rankings.change(id, own_desk_id(ann), :add("nonsense"))) fails e
      and e.kind is :not_found
    as_if_ann = Server.rankings.change(id, own_desk_id(ann), :add(desk_id(ann, "B")))
    for outsider in [admin, joined("mal")] {
      expect outsider.send(as_if_ann) fails e and e.message == "You need a desk to take part."
    }
  })
}

test "desks that are added from several devices at once are all kept" {
  play(() => {
    Cast { admin, ann, .. } = seated_cast()
    _ = open_one(admin)
    _ = tasks.map_index(3, i => rank(ann, ["B", "C", "D"][i]))
    expect ranked_by(ann).bytes.sorted() == "BCD".bytes
  })
}

test "a screen that shows someone's old desk can't add to their ranking" {
  play(() => {
    Cast { admin, ann, .. } = seated_cast()
    late = Server.rankings.change(open_one(admin), own_desk_id(ann), :add(desk_id(ann, "B")))
    seat(admin, ann, "E")
    expect ann.send(late) fails e and e.message.contains("just been given another desk")
  })
}

test "someone who is reseated at a desk that they ranked keeps only the ones above it" {
  play(() => {
    Cast { admin, ann, .. } = seated_cast()
    (invitee, id) = (invite_to(admin, "eve", "E"), open_one(admin))
    rank(ann, "BED")
    admin.send(Server.people.withdraw(invitee))
    seat(admin, ann, "E")
    expect ranked_by(ann) == "B"
    ann.send(Server.rankings.confirm(id, desk_id(ann, "E")))
    expect ann.send(Server.rankings.mine())
      == MyRanking { own_desk_id: desk_id(ann, "E"), choices: [desk_id(ann, "B")] }
  })
}

// D may be better than E and worse than A, so it mustn't count if Ann is put back at A.
test "no desk can be added to a ranking that's on hold" {
  play(() => {
    Cast { admin, ann, .. } = seated_cast()
    _ = open_one(admin)
    rank(ann, "B")
    seat(admin, ann, "E")
    expect rank(ann, "D") fails e and e.message.starts_with("First confirm")
    seat(admin, ann, "A")
    expect ranked_by(ann) == "B"
  })
}

test "a manager can't find out who has entered by freeing their desk" {
  play(() => {
    Cast { admin, ann, .. } = seated_cast()
    _ = open_one(admin)
    rank(ann, "B")
    free_desk_of(admin, ann)
    expect latest_of(admin).entered == 1
  })
}

// ## Through the page

test "someone picks desks, reorders them and drops one" with test_tabs {
  play(() => {
    Cast { admin, ann, .. } = seated_cast()
    _ = open_one(admin)
    tab = ann.open_tab("/")
    expect tab.is_visible("Otherwise you keep A")
      and tab.has_text(css("hgroup"), "0 people have entered")
    for desk in ["D", "B", "C"] { tab.click("Rank {desk}") }
    expect tab.texts(css(".choice strong")) == ["D", "B", "C"]
    expect tab.texts(css(".desk-tag")) == ["Yours", "2", "3", "1", "Spare"]

    tab.press_in(css(".ranking li:last-child button:not(.ghost)"), "space")
    for key in ["up", "up", "space"] { tab.press(key) }
    expect ranked_by(ann) == "CDB"
    tab.click("Remove D")
    tab.reload()
    expect tab.texts(css(".choice strong")) == ["C", "B"]
      and tab.texts(css(".choice .rank")) == ["1", "2"]
    expect tab.has_text(css("hgroup"), "1 person has entered")

    tab.click("Rank B")
    tab.click("Rank C")
    expect tab.has_text(css("hgroup"), "0 people have entered")
  })
}

test "a manager who has no desk sees how many have entered, and can't pick a desk" with test_tabs {
  play(() => {
    tab = ranked_cast().0.admin.open_tab("/")
    expect tab.is_visible("You aren't taking part")
    expect tab.has_text(css("hgroup"), "3 people have entered so far.")
    expect tab.count(css(".desk")) == 7 and tab.count(css("button.desk")) == 0
  })
}

test "quick picks are saved in order, whatever the network does" with test_tabs {
  play(() => {
    Cast { admin, ann, .. } = seated_cast()
    _ = open_one(admin)
    tab = ann.open_tab("/")
    tab.set_network(each(:lost_request(1), :lost_reply(1), :repeat(5s), :late_request(5s)))
    for desk in ["D", "B", "C", "B"] { tab.click("Rank {desk}") }
    expect tab.texts(css(".choice strong")) == ["D", "C"]
    wait(1m)
    expect ranked_by(ann) == "DC" and tab.texts(css(".choice strong")) == ["D", "C"]
  })
}

test "a pick that can't be saved goes back, and says so" with test_tabs {
  play(() => {
    Cast { admin, ann, .. } = seated_cast()
    _ = open_one(admin)
    tab = ann.open_tab("/")
    tab.set_network(:offline)
    tab.click("Rank B")
    expect tab.is_visible("Saving…")
    wait(1m)
    expect tab.count(css(".choice")) == 0 and tab.has_text(css("body"), "can't be reached")
  })
}

test "a ranking is on hold after a reseating, until it's confirmed" with test_tabs {
  play(() => {
    Cast { admin, ann, bo, .. } = seated_cast()
    _ = open_one(admin)
    rank(ann, "BC")
    tab = ann.open_tab("/")
    seat(admin, ann, "E")
    free_desk_of(admin, bo)
    expect becomes_true(15s, () => tab.is_visible("Empty now, so it will be skipped"))
    expect tab.is_disabled("Rank D")
    tab.click("I'd still rather have these")
    tab.click("Rank D")
    expect ranked_by(ann) == "BCD"
    expect tab.count(css(".on-hold")) == 0 and tab.is_visible("Otherwise you keep E")
  })
}
