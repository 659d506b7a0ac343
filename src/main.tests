// Runs the real main on a simulated machine. The tests of the report and of each option are in
// command/, and share these helpers.
import server/scenarios { CommandResult, run_command, write_file }
import ./samples { lamp_json, portrait_json }

pub fn with_tool(scene: fn()) {
  files = [("portrait.json", portrait_json.bytes), ("lamp.json", lamp_json.bytes)]
  scenarios.run(main, autostart: false, files: files, scene)
}

// Runs the command on a setup, and expects it to print just this report.
pub fn expect_report(json: Str, options: Str, report: Str) {
  with_tool(() => {
    write_file("setup.json", json)
    expect run_command("setup.json {options}".trim())
      == CommandResult { exit_code: 0, stdout: report }
  })
}

pub fn refused(exit_code: u8, message: Str) -> CommandResult {
  CommandResult { exit_code, stderr: "lightplan: {message}\n" }
}

test "a mistake gets a message and an exit code" with scenarios {
  with_tool(() => {
    write_file("bad.json", portrait_json.replace("0.18", "0"))
    expect run_command("bad.json")
      == refused(1, `bad.json: "lights[2].shape.diameter": must be from 0.001 to 100 meters`)
    expect run_command("x") == refused(2, `"x": no such file or folder`)
    expect run_command("portrait.json --iso 0").exit_code == 2
    expect run_command("portrait.json --shutter 1/0").exit_code == 2
    expect run_command("--help").stdout.contains("usage")
  })
}

test "a misspelled field is refused by name" with scenarios {
  with_tool(() => {
    write_file("bad.json", portrait_json.replace("tilt", "tlit"))
    expect run_command("bad.json") == refused(
      1,
      `bad.json: "lights[0].aim": line 7: tlit isn't allowed here. Did you mean tilt?`,
    )
  })
}
