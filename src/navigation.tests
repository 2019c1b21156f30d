// The links at the top of every screen.
import test_tabs { css }
import server/scenarios
import ./helpers/casts { Cast, offering_cast, seated_cast }
import ./helpers/reshuffle { open_one }
import ./main { play }
import ./reshuffles

with scenarios, test_tabs

const current_link = css("nav a[aria-current=page]")

test "Reshuffle opens the first screen from each of the others" {
  play(() => {
    Cast { admin, ann, .. } = seated_cast()
    _ = open_one(admin)
    from = each("/office", "/history", "/account", "/people")
    tab = if from == "/people" { admin.open_tab(from) } else { ann.open_tab(from) }
    tab.click("Reshuffle")
    expect tab.address() == "/" and tab.texts(css("h1")) == ["Spring swap"]
    expect tab.texts(current_link) == ["Reshuffle"]
  })
}

test "Reshuffle takes someone who has no desk to the welcome" {
  play(() => {
    Cast { admin, xi, .. } = seated_cast()
    _ = open_one(admin)
    tab = xi.open_tab("/account")
    tab.click("Reshuffle")
    expect tab.address() == "/" and tab.is_visible("Welcome, xi")
  })
}

test "the Tab key reaches Reshuffle, and Enter follows it" {
  play(() => {
    tab = seated_cast().ann.open_tab("/account")
    tab.focus("Desk Reshuffle")
    tab.press("tab")
    expect tab.is_focused("Reshuffle")
    tab.press("enter")
    expect tab.address() == "/"
  })
}

// This finds the links on the page, so it covers one that's added later. An address with no screen
// has no navigation, and so no current link.
test "every link in the navigation opens its screen, from every screen" {
  play(() => {
    Cast { admin, ann, .. } = seated_cast()
    tab = [admin, ann][each(0, 1)].open_tab("/")
    links = tab.texts(css("nav a"))
    expect links.size >= 3
    for from in links + ["Your account"] {
      for to in links {
        tab.click(from)
        tab.click(to)
        expect tab.texts(current_link) == [copy to]
      }
    }
  })
}

test "a screen that can't be shown says why, and leads back to the first" {
  play(() => {
    (Cast { admin, ann, .. }, id) = offering_cast()
    admin.send(Server.reshuffles.cancel(id))
    tab = ann.open_tab("/history")
    expect tab.is_visible("Once a reshuffle has closed, its moves are kept here.")
    for (address, reason) in [
      (Text("/history/{id}"), "That reshuffle has no results."),
      (Text("/people"), "You don't have permission to do that."),
      (Text("/nowhere"), "There's nothing at this address."),
    ] {
      tab.visit(address)
      expect tab.is_visible(reason)
      tab.click("Go to the reshuffle")
      expect tab.address() == "/" and tab.is_visible("No reshuffle is open")
    }
  })
}
