// Starts the built server for a script, which is run in an empty folder, with the program's path in
// PROGRAM, a free port in PORT, and its address in URL.
import exec
import settings

pub fn program() -> exec.Command { settings.program("PROGRAM") else panic("PROGRAM isn't set") }

// Waits until it says that it's ready, and returns none if it exits first.
pub fn try_to_start(options: exec.Start) -> exec.Child? {
  piped = exec.Start { ..options, output: :pipe, overrides: exec.any_environment() }
  :started(server) = exec.start(program(), piped) else panic("the server couldn't be run")
  if Exec.stream(server, :output)?.next() is none { return none }
  server
}

pub fn start(options: exec.Start = exec.Start { error: :inherit }) -> exec.Child {
  try_to_start(options) else panic("the server didn't start")
}

// With this limit on its memory. It takes each caller's address from x-forwarded-for.
pub fn with_memory(memory: Setting) -> exec.Start {
  exec.Start {
    settings: [
      exec.EnvVar { name: "STET_MEMORY", value: memory },
      exec.EnvVar { name: "STET_BEHIND_PROXY", value: "http" },
      exec.EnvVar { name: "HOSTS", value: "127.0.0.1" },
    ],
  }
}
