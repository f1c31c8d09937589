// Scenes run the real main on a simulated network, disk and clock.
import server/scenarios
import ./account { joined, signed_in }  // so that stet eval has them

// Put any settings that the server needs here, as in "LIMIT=5".
fn scene_settings() -> List<Text> {
  [
    "ADMIN_EMAIL=director@example.com",
    "ADMIN_PASSWORD=a-password",
    "SMTP={scenarios.mail_relay_address("smtp")}",
    "MAIL_FROM=app@example.com",
    "SITE_URL=https://app.example",
  ]
}

// Starts the server and runs a scene.
pub fn play(scene: fn()) {
  scenarios.run(main, settings: scene_settings().map(it => it[..]), scene)
}

// The same, on data that `earlier_build` has saved. To restart it, call `start(["RESTARTED=1"])`.
pub fn play_after<E>(earlier_build: concurrent fn() fails E, scene: fn()) {
  scenarios.run(
    () => {
      if Env.get("RESTARTED") is none {
        earlier_build() catch _ { return 1 }
      }

      main()
    },
    settings: scene_settings().map(it => it[..]),
    scene,
  )
}
