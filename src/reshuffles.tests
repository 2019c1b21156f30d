import calls { Seen }
import test_tabs { css, open_blank_tab }
import server/scenarios { wait }
import ../share/desk { Details }
import ./helpers/accounts { id_of, sign_in_by_form }
import ./helpers/casts { Cast, seated_cast }
import ./helpers/office { admin_with_desks, desk_id, joined_at }
import ./helpers/reshuffle { closing_in, latest_of, open_one }
import ./main { play }
import ./seating

with scenarios

test "a manager opens a reshuffle, moves its closing time, and cancels it" with test_tabs {
  play(() => {
    cast = seated_cast()
    tab = cast.admin.open_tab("/")
    tab.click("Open a reshuffle")
    expect tab.texts(css("dialog option")) == ["E, East", "F, East", "S, East"]
    tab.type("Ranking closes", "2027-02-26T17:00")
    tab.click("Open ranking")
    expect tab.is_visible("Choose a time that's still ahead.")
    tab.type("Ranking closes", "2027-03-05T17:00")
    tab.type("Spare desk", "S, East")
    tab.click("Open ranking")
    expect tab.texts(css("h1")) == ["2027 desk reshuffle"]
    expect latest_of(cast.ann).spare_id == desk_id(cast.ann, "S")

    tab.click("Manage")
    tab.click("Change the schedule…")
    tab.type("Ranking closes", "2027-03-08T12:30")
    tab.click("Save")
    expect "{latest_of(cast.ann).schedule.closes_at}".starts_with("2027-03-08T12:30:00")

    tab.click("Manage")
    tab.click("Cancel the reshuffle…")
    tab.click("Cancel it")
    expect cast.ann.open_tab("/", browser: "ann")
      .is_visible("“2027 desk reshuffle” was canceled, and nobody moved.")
  })
}

test "the page asks for two seated people and an empty desk before ranking opens" with test_tabs {
  play(() => {
    admin = admin_with_desks("A, B")
    _ = joined_at(admin, "ann", "A")
    tab = admin.open_tab("/")
    expect tab.is_visible("Set up the office") and not tab.is_visible("Open a reshuffle")
    _ = joined_at(admin, "bo", "B")
    tab.reload()
    tab.click("Open a reshuffle")
    expect tab.is_visible(
      "Every desk is taken. Add one more in the office to be the spare. A meeting room's table will do."
    )
    expect tab.is_disabled("Open ranking")
  })
}

test "a reshuffle needs an empty spare, and the last one to be over" {
  play(() => {
    admin = seated_cast().admin
    expect admin.send(Server.reshuffles.open(closing_in(1h), desk_id(admin, "A"))) fails e
      and e.message == "The spare has to be empty, and someone sits at A."
    id = open_one(admin)
    expect open_one(admin) fails e and e.message == "“Spring swap” is still under way."
    admin.send(Server.reshuffles.cancel(id))
    expect open_one(admin) != id
    expect admin.send(Server.reshuffles.cancel(id)) fails e and e.message.contains("canceled")
  })
}

test "an employee can't open, reschedule or cancel a reshuffle" {
  play(() => {
    Cast { admin, ann, .. } = seated_cast()
    expect open_one(ann) fails e and e.kind is :forbidden
    id = open_one(admin)
    change = Edit.of(latest_of(ann).schedule, closing_in(5h))
    expect ann.send(Server.reshuffles.reschedule(id, change)) fails e and e.kind is :forbidden
    expect ann.send(Server.reshuffles.cancel(id)) fails e and e.kind is :forbidden
  })
}

test "while ranking is open, desks stay as they are and the spare stays empty" {
  play(() => {
    Cast { admin, ann, .. } = seated_cast()
    _ = open_one(admin)
    empty = copy admin.send(Server.desks.list())[4]
    rename = Edit.of(empty.details, Details { ..empty.details, name: "G" })
    expect admin.send(Server.desks.update(empty.id, rename)) fails e
      and e.message.contains("until the reshuffle is over")
    expect admin.send(Server.desks.remove(Seen.of(empty))) fails e
      and e.message.contains("until the reshuffle is over")
    expect admin.send(
      Server.seating.seat(desk_id(admin, "S"), id_of(ann), desk_id(admin, "A"))
    ) fails e and e.message == "S is the spare, so it has to stay empty."
    admin.send(Server.desks.add("G", "East", []))
  })
}

test "during a reshuffle, a desk's dialog offers only what's allowed" with test_tabs {
  play(() => {
    admin = seated_cast().admin
    _ = open_one(admin)
    tab = admin.open_tab("/office")
    tab.click("Manage A")
    expect tab.is_visible("Free this desk") and not tab.is_visible("Save")
    tab.click("Close")
    tab.click("Manage S")
    expect tab.is_visible("This is the spare, so it has to stay empty.")
      and not tab.is_visible("Seat")
  })
}

test "the closing time is in each person's own zone, however far ahead it is" with test_tabs {
  play(() => {
    ann = seated_cast().ann
    (year, tab, anns) = (each(2027, 9999), open_blank_tab(), ann.open_tab("/", browser: "ann"))
    tab.set_time_zone("Asia/Tokyo")
    tab.visit("/")
    sign_in_by_form(tab, "admin", "a-password")
    tab.click("Open a reshuffle")
    tab.type("Ranking closes", "{year}-12-31T17:00")
    tab.click("Open ranking")
    wait(1m)
    expect tab.has_text(css("hgroup"), "Dec 31, {year}, 5:00")
    expect anns.has_text(css("hgroup"), "Dec 31, {year}, 8:00")
  })
}

test "ranking ends at the closing time, even if the closing hasn't run yet" {
  var db = State {}
  closes_at = Moment.epoch() + 1h
  db.reshuffles.put("r", Reshuffle {
    schedule: Schedule { title: "Swap", closes_at },
    spare_id: "s",
  })

  _ = still_open(db, "r", closes_at - 1ms)
  expect still_open(db, "r", closes_at) fails e and e.message == "Ranking has closed."
}
