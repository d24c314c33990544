// Checks what the built program, PROGRAM, says about its command line when it has no terminal.
import exec

// Returns the exit code, standard output and standard error.
fn run(command: exec.Command) -> (Int, Text, Text) {
  ended = exec.run(command, timeout: 10s)
  :exited(code) = ended.status else panic("it didn't exit")
  (code, ended.unchecked_output.utf8_lossy(), ended.error.utf8_lossy())
}

fn expect_refusal(command: exec.Command, message: Str) {
  answer = run(command)
  if answer != (2, "", "dinghy: {message} (see --help)\n") { panic("{answer} isn't {message}") }
}

fn main() {
  program = Env.get("PROGRAM") else panic("PROGRAM isn't set")
  expect_refusal("{program} --seed abc", "--seed has to be an integer")
  expect_refusal("{program} --fast", "unknown option --fast")

  (code, help, errors) = run("{program} --help")
  if code != 0 or not help.contains("--seed N") or errors != "" {
    panic("--help gave {code}, {help} and {errors}")
  }
}
