// The command, which reads the files and prints the report. The other modules are the library.
import cli
import io
import time
import ./curriculum_file
import ./lesson_log
import ./lines { BadLine }
import ./report

// Replays a learner's lesson log, and explains where each maneuver stands.
data Options {
  history: Bool,         // first list what each attempt did
  on: time.Date?,        // give the standings at the end of this day
  curriculum: cli.File,  // the school's maneuvers
  log: cli.File,         // one learner's lessons
}

Options is cli.Cli { on as "--on DATE", curriculum as "CURRICULUM", log as "LOG" }

data BadFile { file: cli.File, line: BadLine }
data NoDay {}

fn explain(options: Options) -> Text {
  school = curriculum_file.read(io.read_text(options.curriculum.path())) catch BadLine(line) {
    fail BadFile { file: options.curriculum, line }
  }

  if school.has_day_limits() and options.on is none { fail NoDay {} }

  log = io.read_text(options.log.path())
  replay = lesson_log.replay(school, log, options.on) catch BadLine(line) {
    fail BadFile { file: options.log, line }
  }

  standings = report.standings(replay)
  if options.history { "{report.history(replay)}\n{standings}" } else { standings }
}

fn main() -> u8 {
  // There's no report unless both files were taken whole, and it's made from what they gave.
  claim before io.write_stdout(_) {
    curriculum_file.read returned _ and lesson_log.replay returned _
  }

  claim never uses Stdout except [io.write_stdout, cli.read, cli.report]
  claim before lesson_log.replay(school, _, _) {
    last curriculum_file.read returned read and identical(school, read)
  }

  // A school that has limits on days is never reported on without a day.
  claim before lesson_log.replay(school, _, on) { on is not none or not school.has_day_limits() }

  claim before report.standings(shown) {
    last lesson_log.replay returned replay and identical(shown, replay)
  }

  options = cli.read<Options>("skills") catch e { return cli.report(e) }
  text = explain(options) catch e {
    return match e {
      BadFile(bad) => io.report(1, "skills: {bad.file}, line {bad.line.number}: {bad.line.message}")
      NoDay(_) =>
        cli.report(cli.invalid("skills", "--on is required, since the curriculum has lapse-days"))
      io.Error(error) => io.report(2, "skills: {error}")
    }
  }

  io.write_stdout(text) catch e { return io.report(3, "skills: the report is incomplete: {e}") }
  0
}
