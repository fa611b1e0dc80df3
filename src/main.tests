// Scenes run the real main on a simulated network, disk and clock. Their shared helpers are
// in scenes/.
import server/scenarios
import ./scenes/users { joined }  // so that stet eval has it

// Starts the server and runs a scene.
pub fn play(scene: fn()) { play_in_zone("UTC0", scene) }

pub fn play_in_zone(zone: Str, scene: fn()) { run(zone, [], true, scene) }

// The server's disk starts with these files. Without `autostart`, the scene starts the server.
pub fn play_on(files: [(Str, [u8])], autostart: Bool = true, scene: fn()) {
  run("UTC0", files, autostart, scene)
}

fn run(zone: Str, files: [(Str, [u8])], autostart: Bool, scene: fn()) {
  settings: [Str] = [
    "TZ={zone}",
    "ADMIN_EMAIL=admin@example.com",
    "ADMIN_PASSWORD=a-password",
    "SMTP={scenarios.mail_relay_address("smtp")}",
    "MAIL_FROM=app@example.com",
    "SITE_URL=https://app.example",
  ]

  scenarios.run(main, autostart: autostart, settings: settings, files: files, scene)
}
