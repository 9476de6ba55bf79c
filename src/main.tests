// These tests run the real main on a simulated machine. Those here are on its options and exit
// codes. The rest are in src/command/, in a file for each subject, and share the helpers below.
import server/scenarios { CommandResult, run_command, start_command, write_file }

pub const example_school: [u8] = embed "../examples/school.txt"
pub const example_lessons: [u8] = embed "../examples/lessons.txt"

// A curriculum whose maneuvers each need two successes, and nothing else.
pub fn basic_school(maneuvers: [Str]) -> Text {
  maneuvers.map(name => "maneuver {name}\n  successes 2\n").join("")
}

// Runs `scene` on a machine that has these two files, as "school" and "lessons".
pub fn with_files(school_text: [u8], log_text: [u8], scene: fn()) {
  scenarios.run(main, autostart: false, () => {
    write_file("school", school_text)
    write_file("lessons", log_text)
    scene()
  })
}

pub fn with_example(scene: fn()) { with_files(example_school, example_lessons, scene) }

// Runs the command on these two files.
pub fn expect_answer(school_text: Str, log_text: Str, expected: CommandResult, options: Str = "") {
  with_files(school_text, log_text, () => {
    expect run_command("{options} school lessons") == expected
  })
}

pub fn refusal(file: Str, line: Int, message: Str) -> CommandResult {
  CommandResult { exit_code: 1, stderr: "skills: {file}, line {line}: {message}\n" }
}

// Expects that line to be refused, with any message, and no history or report to be printed.
pub fn expect_refusal(school_text: [u8], log_text: [u8], file: Str, line: Int) {
  with_files(school_text, log_text, () => {
    refused = run_command("--history school lessons")
    expect (refused.exit_code, refused.stdout) == (1, "")
    expect refused.stderr.starts_with("skills: {file}, line {line}: ")
  })
}

test "--history lists the attempts ahead of the same report" with scenarios {
  with_example(() => {
    output = run_command("--history school lessons").stdout
    expect output.starts_with(
      "line 4   2027-01-02 09:05  moving-off  failure   no success to cancel\n"
    )
    expect output.ends_with("\n\n{run_command("school lessons").stdout}")
  })
}

test "a mistake in either file is named, and no standing is printed" with scenarios {
  with_example(() => {
    write_file("typo", concat([example_lessons, "2027-01-05 10:30 hillstart critical unaided\n"]))
    expect run_command("school typo") == CommandResult {
      exit_code: 1,
      stderr: "skills: typo, line 23: the curriculum has no maneuver called hillstart\n",
    }

    expect run_command("lessons school") == CommandResult {
      exit_code: 1,
      stderr: "skills: lessons, line 3: expected conditions or maneuver, and then a name\n",
    }
  })
}

test "a file that can't be read, or a wrong command line, exits with 2" with scenarios {
  with_example(() => {
    expect run_command("school x")
      == CommandResult { exit_code: 2, stderr: "skills: \"x\": no such file or folder\n" }
    expect run_command("school").exit_code == 2
  })
}

test "a report that can't be written exits with 3" with scenarios {
  with_example(() => {
    process = start_command("school lessons")
    process.close_output()
    expect process.wait_for_exit(1m) == 3
  })
}

test "--on names its day just above the summary" with scenarios {
  with_example(() => {
    plain = run_command("school lessons").stdout
    dated = "As of 2027-01-05\n{plain}"
    expect run_command("--on 2027-01-05 school lessons") == CommandResult { stdout: dated }
    expect run_command("--history --on 2027-01-05 school lessons").stdout
      == run_command("--history school lessons").stdout.replace(plain, dated)
  })
}

test "the first attempt that's later than --on is refused, though an introduction isn't"
    with scenarios {
  log_text = """
    2027-01-04 09:00 mirrors success unaided
    2027-01-04 23:59:59 mirrors success unaided
    2027-01-09 09:00 mirrors introduced
    2027-01-05 00:00 mirrors critical unaided
    """
  message = "this attempt is later than 2027-01-04, the day that was asked for"
  expected = refusal("lessons", 4, message)
  expect_answer(basic_school(["mirrors"]), log_text, expected, "--on 2027-01-04")
}

test "a bad day exits with 2, and names --on" with scenarios {
  bad = each("2027-02-29", "2027-1-5", "05/01/2027", "2027-01-05T09:00", "today", "")
  with_example(() => {
    refused = run_command("school lessons --on {bad}")
    expect (refused.exit_code, refused.stdout) == (2, "")
    expect refused.stderr.lines()[0].contains("--on")
  })
}
