// Scenes run the real main on a simulated network, disk and clock.
import test_tabs { open_tab }
import time
import server/scenarios
import ./helpers/accounts { joined }  // so that stet eval has it

// Starts the server and runs a scene. Put any settings that the server needs here, as in "LIMIT=5".
pub fn play(files: [(Str, [u8])] = [], scene: fn()) {
  settings: [Str] = [
    "ADMIN_EMAIL=admin@example.com",
    "ADMIN_PASSWORD=a-password",
    "SMTP={scenarios.mail_relay_address("smtp")}",
    "MAIL_FROM=app@example.com",
    "SITE_URL=https://app.example",
  ]

  scenarios.run(main, settings: settings, files: files, scene)
}

// The same, on the files that an earlier build saved. `saved` is an embedded folder of them.
pub fn play_on_old_data(saved: [(Str, [u8])], scene: fn()) {
  paths = saved.map(((name, _)) => Text("data/{name}"))
  var files = List<(Str, [u8])>()
  for i, file in saved { files.push((paths[i], file.1)) }
  play(files: files, scene)
}

// Jumps to a time in 2027, such as "06-05T09:00:00" in UTC.
pub fn set_clock(to: Str) {
  at = time.parse("2027-{to}Z") else panic("that isn't a time")
  scenarios.move_clock(Duration.from_ms(at.ms() - scenarios.checkpoint().at))
}

// Kills the server, and starts it again on what it had saved.
pub fn restart() {
  scenarios.kill()
  scenarios.start([])
}

test "the server starts with no settings and no data" with scenarios, test_tabs {
  scenarios.run(main, () => { expect open_tab("/").is_visible("Create an account") })
}
