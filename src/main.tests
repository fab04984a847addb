// Scenes run the real main on a simulated network, disk and clock.
import test_tabs { open_tab }
import time
import server/scenarios
import ./helpers/accounts { joined }  // so that stet eval has it

// Starts the server and runs a scene. Put any settings that the server needs here, as in "LIMIT=5".
pub fn play(files: [(Str, [u8])] = [], scene: fn()) {
  settings: [Str] = [
    "ADMIN_EMAIL=admin@example.com",
    "ADMIN_PASSWORD=a-password",
    "SMTP={scenarios.mail_relay_address("smtp")}",
    "MAIL_FROM=app@example.com",
    "SITE_URL=https://app.example",
  ]

  scenarios.run(main, settings: settings, files: files, scene)
}

// Jumps to a time in 2027, such as "06-05T09:00:00" in UTC.
pub fn set_clock(to: Str) {
  at = time.parse("2027-{to}Z") else panic("that isn't a time")
  scenarios.move_clock(Duration.from_ms(at.ms() - scenarios.checkpoint().at))
}

test "the server starts with no settings and no data" with scenarios, test_tabs {
  scenarios.run(main, () => { expect open_tab("/").is_visible("Create an account") })
}
