// Scenes run the real main on a simulated network, disk and clock.
import calls { ExportCall }
import server/scenarios { TestClient }
import ./helpers/accounts { joined }  // so that stet eval has it

// Starts the server and runs a scene. Put any settings that the server needs here, as in "LIMIT=5".
pub fn play(scene: fn()) {
  settings: [Str] = [
    "ADMIN_EMAIL=admin@example.com",
    "ADMIN_PASSWORD=a-password",
    "SMTP={scenarios.mail_relay_address("smtp")}",
    "MAIL_FROM=app@example.com",
    "SITE_URL=https://app.example",
  ]

  scenarios.run(main, settings: settings, scene)
}

// Makes a change, and returns whether its caller was told that it was saved.
pub fn is_confirmed(caller: TestClient, call: ExportCall<()>) -> Bool {
  caller.send(call) catch _ { return false }
  true
}
