// Scenes run the real main on a simulated network, disk and clock. company.tests has their helpers.
import test_tabs { css, open_tab }
import server/scenarios
import ./account { joined }  // so that stet eval has it
import ./account { join_by_form, sign_in_by_form }
import ./company { pick_topic }

// Starts the server and runs a scene.
pub fn play(scene: fn()) { scenarios.run(main, settings: settings_for_scenes(), scene) }

pub fn settings_for_scenes() -> List<Text> {
  [
    "ADMIN_EMAIL=admin@example.com",
    "ADMIN_PASSWORD=a-password",
    "COMPANY_DOMAIN=example.com",
    "SMTP={scenarios.mail_relay_address("smtp")}",
    "MAIL_FROM=app@example.com",
    "SITE_URL=https://app.example",
  ]
}

test "README.md's example goes from a new server to an accepted answer" with scenarios, test_tabs {
  play(() => {
    tab = open_tab("/")
    sign_in_by_form(tab, "admin", "a-password")
    tab.click("Topics")
    tab.click("New topic")
    tab.type("Name", "Travel")
    tab.click("Save")
    for name in ["bo", "cy", "ann"] {
      tab.click("Sign out")
      join_by_form(tab, name)
    }

    tab.click("Ask")
    pick_topic(tab, "Travel")
    tab.type("Your question", "Who books trains?")
    tab.click("Send it out")
    expect tab.is_visible("Reached 2 colleagues")
    expect tab.texts(css(".circle li")) == ["bo Has it", "cy Has it"]

    tab.click("Sign out")
    sign_in_by_form(tab, "bo", "a-password")
    tab.click("Answer Who books trains?")
    tab.type("Your answer", "Ask Pat.")
    tab.click("Post answer")

    tab.click("Sign out")
    sign_in_by_form(tab, "ann", "a-password")
    tab.click("Who books trains?")
    tab.click("Accept bo's answer")
    tab.click("Accept it")
    expect tab.is_visible("Solved") and tab.is_visible("No longer has it")
    tab.click("Topics")
    expect tab.texts(css(".expert-name, .experts .number")) == ["bo", "1"]
  })
}
