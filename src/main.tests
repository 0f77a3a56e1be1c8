// Only this file can name `main`. The tests that run it are in scenes/, with a file for each topic.
import server/scenarios

pub fn with_token(secret: Str, scenario: fn()) {
  scenarios.run(
    main,
    settings: ["--listen", "127.0.0.1:8090", "INSTRUCTOR_TOKEN={secret}"],
    scenario,
  )
}

// The scene starts the relay itself, with `scenarios.start`.
pub fn with_token_unstarted(secret: Str, scenario: fn()) {
  scenarios.run(main, autostart: false, settings: ["INSTRUCTOR_TOKEN={secret}"], scenario)
}
