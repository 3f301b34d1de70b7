// Runs the real main on a simulated machine, for the tests of the whole command.
import server/scenarios { CommandResult, run_command, write_file }
import ./main

// Plays the scene on a machine that has the tool, and a rule file of this name.
pub fn with_tool(file_name: Str, source: [u8], scene: fn()) {
  scenarios.run(main.main, autostart: false, () => {
    write_file(file_name, source)
    scene()
  })
}

// Runs the tool once, with the source in rules.glyphs.
pub fn run_on(source: [u8], arguments: Str, input: Str = "") -> CommandResult {
  var outcome = CommandResult {}
  with_tool("rules.glyphs", source, () => { outcome = run_command(arguments, input: input) })
  outcome
}
