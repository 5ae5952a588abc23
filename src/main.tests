// Scenes run the real main on a simulated network, disk and clock.
import server/scenarios
import ./helpers { joined }  // so that stet eval has it

// Starts the server and runs a scene. It's Monday 2027-03-01, just after 04:00 in Bogotá.
pub fn play(scene: fn()) { play_on_store([], scene) }

// The same, with these files in its data folder.
pub fn play_on_store(saved: [(Str, [u8])], scene: fn()) {
  paths: List<Text> = saved.map(((name, _)) => "data/{name}")
  files = List.filled_by(saved.size, i => (paths[i][..], saved[i].1))
  settings: [Str] = [
    "ADMIN_EMAIL=admin@example.com",
    "ADMIN_PASSWORD=a-password",
    "SMTP={scenarios.mail_relay_address("smtp")}",
    "MAIL_FROM=app@example.com",
    "SITE_URL=https://app.example",
  ]

  scenarios.run(main, settings: settings, files: files, scene)
}
