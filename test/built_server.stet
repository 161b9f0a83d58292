// Starts the built server for the scripts in this folder. This has no main, so it isn't one itself.
import exec
import settings
import system

// Starts the server with its data in `folder`, and waits until it says that it's ready.
pub fn start(folder: system.Setting = "data") -> exec.Child {
  program = settings.program("PROGRAM") else panic("PROGRAM isn't set")
  options = exec.Start {
    settings: [exec.EnvVar { name: "DATA", value: folder }],
    output: :pipe,
    error: :inherit,
    overrides: exec.any_environment(),
  }

  :started(server) = exec.start(program, options) else panic("the server didn't start")
  if Exec.stream(server, :output)?.next() is none { panic("the server didn't start") }
  server
}
