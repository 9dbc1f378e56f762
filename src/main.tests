// These tests run the real main on a simulated machine. So do those in command/, which has a file
// for each subject and uses the helpers here.
import server/scenarios { CommandResult, run_command, start_command }
import ./samples { canal, canal_file }
import ./strip { Strip }

pub const canal_report: [u8] = embed "../examples/canal.txt"

const expected_files = embed "expected/"

pub fn canal_text() -> Text { canal_file.utf8_lossy() }

// A run that prints just this file of expected/.
pub fn prints(file: Str, exit_code: Int = 0) -> CommandResult {
  (_, bytes) = expected_files.first_where(((name, _)) => name == file) else panic("it's there")
  CommandResult { exit_code, stdout: bytes.utf8_lossy() }
}

pub fn with_tool(scene: fn()) {
  scenarios.run(main, autostart: false, files: [("canal.json", canal_text())], scene)
}

pub fn refused(message: Str) -> CommandResult {
  CommandResult { exit_code: 2, stderr: "quay: {message}\n" }
}

// Expects the example to be refused with this message, once `from` has been replaced with `to`.
pub fn expect_refusal(from: Str, to: Str, message: Str) {
  expect run_command("-", input: canal_text().replace(from, to)) == refused(message)
}

// Returns the report on the example, once `from` has been replaced with `to`.
pub fn report_with(from: Str, to: Str, exit_code: Int) -> Text {
  run = run_command("-", input: canal_text().replace(from, to))
  expect run.exit_code == exit_code and run.stderr == ""
  run.stdout
}

pub fn run_on(described: Wall, options: Str = "") -> CommandResult {
  run_command("{options} -", input: json.encode(described))
}

pub fn run_parked(described: Wall, strip: Strip, options: Str = "") -> CommandResult {
  run_on(Wall { ..described, parking: strip }, options)
}

test "the example's report" with scenarios {
  with_tool(() => {
    expect run_command("canal.json") == CommandResult { stdout: canal_report.utf8_lossy() }
  })
}

test "a count of losses says so if the trials ran out" with scenarios {
  with_tool(() => {
    more = "It may be able to lose more. To find out, raise --trials.\n"
    expect run_command("canal.json --trials 6").stdout
      .ends_with("any 1 of its 6 decayed piles.\n{more}")
    expect run_command("canal.json --trials 5").stdout
      .ends_with("even 1 of its 6 decayed piles.\n{more}")
    expect run_command("canal.json --trials=-1").exit_code == 2
  })
}

test "a wall of sound piles has none to lose" with scenarios {
  with_tool(() => {
    var sound = canal()
    for edit pile in sound.piles { pile.sound = true }
    expect run_command("-", input: json.encode(sound)).stdout.ends_with("\nNo pile is decayed.\n")
  })
}

test "--json gives the same results, with null for a pile that has failed" with scenarios {
  with_tool(() => {
    intact = json.parse(run_command("--json canal.json").stdout)
    expect intact.at("allowable").bool()
    expect intact.at("highest_allowable").at("load").at("traffic").float() == 4.909
    expect intact.at("limit").at("cause").at("kind").text() == "moves_too_far"
    expect intact
      .at("given")
      .at("piles")
      .item(0)
      .at("forces")
      .at("axial_kn")
      .float()
      .is_near(31.1, 0.05)
    expect intact.at("losses").at("can_lose").int() == 3

    run = run_command("--json -", input: canal_text().replace(": 140", ": 25"))
    rotten = json.parse(run.stdout)
    expect run.exit_code == 1 and not rotten.at("allowable").bool()
    expect rotten.at("limit").at("cause").at("pile").text() == "A1"
    expect rotten.at("failures").item(0).at("mode").text() == "buckling"
    expect rotten.at("given").at("piles").item(0).json() == `{"name":"A1","forces":null}`
  })
}

test "--json has null for each result that a wall with no balance lacks" with scenarios {
  with_tool(() => {
    var hinged = Wall { ..canal(), name: "one row" }
    hinged.piles.truncate(2)
    expect run_on(hinged, "--json") == prints("one_row.json", exit_code: 1)
  })
}

test "a name can't forge a line of the report" with scenarios {
  with_tool(() => {
    text = report_with(each("An invented", "D1"), `\nforged`, 0)
    expect text.contains("forged") and not text.contains("\nforged")
  })
}

test "a reader that goes away ends the tool with 141" with scenarios {
  with_tool(() => {
    process = start_command("canal.json")
    process.close_output()
    expect process.wait_for_exit(1m) == 141
  })
}
