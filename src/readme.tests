// The example in README.md, step by step.
import test_tabs { css, open_tab }
import server/scenarios { checkpoint }
import ./helpers/accounts { mailed_code, sign_in_by_form }
import ./main { play }

test "Ann and Bo swap desks, as README.md shows" with scenarios, test_tabs {
  play(() => {
    (tab, since) = (open_tab("/"), checkpoint())
    sign_in_by_form(tab, "admin", "a-password")
    for control in ["Office", "Add desks"] { tab.click(control) }
    tab.type("Desk names", "A, B, S")
    tab.type("Area", "East")
    for control in ["Add", "People", "Invite someone"] { tab.click(control) }
    var codes = Map<Text, Text>()
    for (name, desk) in [("Ann", "A"), ("Bo", "B")] {
      tab.type("Their name", name)
      tab.type("Their email", "{name.lower_ascii()}@example.com")
      tab.type("Their desk", "{desk}, East")
      tab.click("Invite")
      codes[name.lower_ascii()] = mailed_code(name, since)
    }

    for control in ["Done", "Reshuffle", "Open a reshuffle", "Open ranking"] { tab.click(control) }
    private = open_tab("/", browser: "private")
    for (name, wanted) in [("ann", "B"), ("bo", "A")] {
      private.visit("/reset#{codes[name]}")
      private.type("Password", "another-password")
      for control in ["Set password", "Sign in with it"] { private.click(control) }
      sign_in_by_form(private, name, "another-password")
      private.click("Rank {wanted}")
    }

    for control in ["Manage", "Close ranking now…", "Close and swap"] { tab.click(control) }
    expect tab.texts(css(".step-person")) == ["Ann", "Bo", "Ann"]
    expect tab.texts(css(".step-desks")) == ["A → S (spare)", "B → A", "S (spare) → B"]

    for _ in 0..3 { tab.click("They've moved") }
    for control in ["Wrap up", "Office"] { tab.click(control) }
    expect tab.texts(css(".desk-owner-name")) == ["Bo", "Ann", "Empty"]
  })
}
