// Follows the example in README.md, step by step.
import test_tabs { BrowserTab, css, open_tab }
import server/scenarios
import ./account { join_by_form, sign_in_by_form }
import ./main { play }

with scenarios, test_tabs

fn press(tab: BrowserTab, buttons: [Str]) {
  for button in buttons { tab.click(button) }
}

test "a newcomer gets from an empty event to a record that both sides have signed" {
  set_time_limit(2m)
  play(() => {
    you = open_tab("/")
    sign_in_by_form(you, "admin", "a-password")
    you.click("Teams")
    for (side, team, model) in [("vehicle", "Alder", "Arrow"), ("charger", "Cobalt", "Cube")] {
      you.click("Add a {side} team")
      you.type("Team name", team)
      you.click("Add team")
      you.click("Add a {side} to {team}")
      you.type("Model", model)
      you.click("Add {side}")
    }

    press(you, ["Your account", "People", "Change admin@example.com", "Put on a team"])
    you.click(test_tabs.role(:menuitemradio, "Alder"))
    cy = open_tab("/", browser: "private window")
    join_by_form(cy, "Cy")
    press(cy, ["Teams", "Ask to join Cobalt"])
    you.reload()
    you.click("Accept Cy@example.com")

    press(you, ["Rounds", "Plan round 1", "Publish round 1"])
    you.click(css("nav a[href='/to-do']"))
    press(you, ["Record V1 with C1", "Record the result", "All five passed", "Sign and submit"])
    cy.click(css("nav a[href='/to-do']"))
    press(cy, ["Review V1 with C1", "Confirm and sign", "Scoreboard"])
    expect cy.is_visible("V1 with C1: Passed")

    for tab in [you, cy] {
      tab.click(css("nav a[href='/to-do']"))
      press(tab, ["Our printable record", "Print"])
      expect tab.screen().contains("Passed with 1 of 1 partner tested.")
      expect tab.texts(css(".signature b")) == ["Organizer", "Cy"]
      expect tab.is_visible("Provisional: the event is still open.")
    }
  })
}
