// What the tests in commands/ share. They run the real main on a simulated machine.
import server/scenarios { CommandResult, run_command, write_file }

pub fn with_tool(scene: fn()) { scenarios.run(main, autostart: false, scene) }

pub fn run_paper(options: Str, contents: [u8]) -> CommandResult {
  write_file("paper.txt", contents)
  run_command("{options} --paper paper.txt".trim())
}

// Checks all that a paper prints. The texts are given without their last line ending.
pub fn check_paper(
  options: Str,
  contents: Str,
  answers: Str,
  reasons: Str = "",
  exit_code: u8 = 0,
  line_ending: Str = "\n",
) {
  stderr = if reasons.is_empty() { "" } else { "{reasons}\n" }
  with_tool(() => {
    expect run_paper(options, "{contents}\n".replace("\n", line_ending))
      == CommandResult { exit_code, stdout: "{answers}\n", stderr }
  })
}
