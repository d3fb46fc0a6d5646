// A scene is a test that runs the real main on a simulated network and clock. Those of starting and
// stopping are here, and scenes/ has a file for each other subject.
import server/scenarios { checkpoint, send_sigterm }
import ./scenes/helpers { join, receive }

with scenarios

pub fn with_server(scenario: fn()) {
  scenarios.run(main, settings: ["--listen", "127.0.0.1:8090"], scenario)
}

test "a shutdown doesn't wait for an idle judge" {
  with_server(() => {
    _ = join("Ann")
    since = checkpoint()
    send_sigterm()
    expect since.exit_codes() == [0]
    elapsed_ms = checkpoint().at - since.at
    expect elapsed_ms < 1000
    expect receive("Ann") == "The courthouse is closing.\n"
  })
}

test "without an address the program exits with 2, and on a port that's in use with 1" {
  with_server(() => {
    bare = scenarios.run_command("")
    expect bare.exit_code == 2 and bare.stdout == "" and bare.stderr.contains("--listen")
    second = scenarios.run_command("--listen 127.0.0.1:8090")
    expect second.exit_code == 1 and second.stdout == ""
    expect second.stderr.contains("already in use")
  })
}
