// A scene runs the real main on a simulated network and clock. Those here are about starting and
// stopping the server, and scenes/ has a file for each other subject.
import server/scenarios { checkpoint, run_command, send_sigterm }
import ./scenes/helpers { join, receive }

pub fn with_server(options: Str = "", scenario: fn()) {
  arguments = "--listen 127.0.0.1:8090 {options}"
  scenarios.run(main, settings: arguments.words().list(), scenario)
}

test "a shutdown tells the players, and doesn't wait for them" with scenarios {
  with_server(() => {
    _ = join("ann")
    since = checkpoint()
    send_sigterm()
    expect since.exit_codes() == [0]
    expect checkpoint().at - since.at < 1000
    expect receive("ann") == "The server is shutting down.\n"
  })
}

test "a time that isn't a whole number in its range is a bad option" with scenarios {
  scenarios.run(main, autostart: false, () => {
    for option in [
      "--turn-time 0",
      "--turn-time 601",
      "--turn-time 1.5",
      "--keep-time 0",
      "--keep-time 3601",
      "--keep-time 1.5",
      "--keep-time 2s",
      "--keep-time",
    ] {
      outcome = run_command("--listen 127.0.0.1:8090 {option}")
      expect outcome.exit_code == 2 and outcome.stdout == ""
    }
  })
}
