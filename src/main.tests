// Scenes run the real main on a simulated network, disk and clock.
import server/scenarios

// These are for `stet eval`.

// Starts the server, which has one teacher, and runs a scene.
pub fn play(scene: fn()) {
  scenarios.run(main, settings: ["TEACHER_USERNAME=teacher", "TEACHER_PASSWORD=a-password"], scene)
}
