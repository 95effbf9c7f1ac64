// Helpers for the tests in src/command/, which run the real main on a simulated machine. Each file
// there covers one subject.
import server/scenarios { CommandResult, run_command }

pub const reboot_script = "network ring 5\nsource 1 20\nat 2 reboot 1\n"

pub fn with_tool(scene: fn()) {
  scenarios.run(main, autostart: false, files: [("reboot.txt", reboot_script)], scene)
}

pub fn refusal(message: Str) -> CommandResult {
  CommandResult { exit_code: 2, stderr: "floods: {message}\n" }
}

// The paragraphs that end a report, one for each scheme.
pub fn verdicts(arguments: Str, input: Str = "") -> List<Text> {
  answered = run_command(arguments, input: input)
  expect answered.exit_code == 0
  answered.stdout.split_text("\n\n").list().last_items(3).map(paragraph => Text(paragraph))
}
