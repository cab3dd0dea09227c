// Follows the steps under "Trying it" in README.md, by the labels that it gives.
import test_tabs { BrowserTab, css, open_tab }
import server/scenarios { checkpoint }
import ./fixtures/accounts { mailed_code, sign_in_by_form }
import ./fixtures/tabs { choose, forecasts, received, totals }
import ./main { play }

with scenarios, test_tabs

fn paste_into(tab: BrowserTab, provider: Str, rows: Str) {
  tab.click("Catalog")
  tab.click(provider)
  tab.click("Paste several")
  tab.type("Rows to add", rows)
  tab.click("Add them")
}

test "the example leads from an empty book to two outside courses that count as one" {
  set_time_limit(2m)
  play(() => {
    tab = open_tab("/")
    tab.click("Sign in or join")
    sign_in_by_form(tab, "registrar", "a-password")
    tab.click("Catalog")
    for (kind, name) in [("department", "Mathematics"), ("college", "Harbor College")] {
      tab.type("New {kind}", name)
      tab.click("Add {kind}")
    }

    paste_into(tab, "Mathematics", "MATH 2, Calculus, 5")
    paste_into(tab, "Harbor College", "HC A, Limits, 3\nHC B, Derivatives, 3")

    since = checkpoint()
    tab.click("Your menu")
    tab.click("People")
    tab.click("Invite someone")
    tab.type("Their name", "Mia")
    tab.type("Their email", "mia@example.com")
    tab.type("Their department", "Mathematics")
    tab.click("Invite")

    mia = open_tab("/reset#{mailed_code("mia", since)}", browser: "private")
    mia.type("Password", "her-password")
    mia.click("Set password")
    mia.click("Sign in with it")
    sign_in_by_form(mia, "mia", "her-password")
    mia.click("Rulings")
    mia.click("Propose a ruling")
    choose(mia, "HC A", "Limits")
    choose(mia, "HC B", "Derivatives")
    mia.type("Home course", "MATH 2 Calculus")
    mia.click("Send to the registrar")

    tab.click(css("nav a[href='/rulings']"))
    tab.click("HC A + HC B → MATH 2")
    tab.click("Approve")

    tab.click("Your menu")
    tab.click("Sign out")
    tab.click("HC A Limits")
    expect totals(tab) == ["0", "0", "0 of 1"]
    expect forecasts(tab) == ["Take HC B at Harbor College to receive MATH 2.", "+5 credits"]
    tab.click("HC B Derivatives")
    expect received(tab) == ["MATH 2"] and totals(tab) == ["5", "1", "2 of 2"]
  })
}
