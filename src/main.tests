// Scenes run the real main on a simulated network, disk and clock.
import test_tabs { css }
import server/scenarios
import ./busy_home { busy_home }
import ./cast { signed_in }

// Starts the server and runs a scene. Put any settings that the server needs here, as in "LIMIT=5".
pub fn play(scene: fn()) {
  settings: [Str] = [
    "ADMIN_EMAIL=admin@example.com",
    "ADMIN_PASSWORD=a-password",
    "SMTP={scenarios.mail_relay_address("smtp")}",
    "MAIL_FROM=app@example.com",
    "SITE_URL=https://app.example",
  ]

  scenarios.run(main, settings: settings, scene)
}

test "after a power cut, a busy home's board is as it was" with scenarios, test_tabs {
  play(() => {
    _ = busy_home()
    scenarios.power_loss()
    scenarios.start([])
    tab = signed_in("admin").open_tab("/")
    expect tab.texts(css(".stats dd")) == ["2", "2", "1", "1"]
    expect tab.texts(css("#waiting .holder strong"))
      == ["With Tom Hale", "With Tom Hale", "With Edith Hale", "With Mabel Fitzwilliam-Jones"]
  })
}
