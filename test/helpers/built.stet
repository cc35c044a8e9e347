// Starts the built server for a script, which is run in an empty folder, with the program's path in
// PROGRAM, a free port in PORT, and its address in URL.
import exec
import settings

// Waits until it says that it's ready.
pub fn start(options: exec.Start = exec.Start { error: :inherit }) -> exec.Child {
  program = settings.program("PROGRAM") else panic("PROGRAM isn't set")
  piped = exec.Start { ..options, output: :pipe, overrides: exec.any_environment() }
  :started(server) = exec.start(program, piped) else panic("the server didn't start")
  if Exec.stream(server, :output)?.next() is none { panic("the server didn't start") }
  server
}

// With this limit on its memory. It takes each caller's address from x-forwarded-for.
pub fn with_memory(memory: Setting) -> exec.Start {
  exec.Start {
    settings: [
      exec.EnvVar { name: "STET_MEMORY", value: memory },
      exec.EnvVar { name: "STET_BEHIND_PROXY", value: "http" },
      exec.EnvVar { name: "HOSTS", value: "127.0.0.1" },
    ],
  }
}
