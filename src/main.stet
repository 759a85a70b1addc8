// oncall FILE... [--now TIME] [--until TIME]
//
// Reads the arguments and the files, and prints the result. No other module uses a port.
import cli
import io
import system
import ./changes
import ./input { BadLine, Line }
import ./minutes { Minute, Span }
import ./repair
import ./report
import ./spell

// Mends and extends an on-call calendar, and prints it with each person's changes.
data Options {
  files: Files,  // the team, absences, past duty and the calendar, or - for standard input
  now: Time?,    // nothing before this time changes (default: the present)
  until: Time?,  // extend the calendar to this time, such as 2027-02-01T09:00Z
}

Options is cli.Cli {
  files as "FILE", now as "--now TIME", until as "--until TIME"
}

type Files = List<cli.FileOrDash> where it.size > 0

data Time { minute: Minute }

Time is Shown {
  fn text(self) -> Text { minutes.format(@minute) }
}

Time is FromText {
  misfit = "must be a time such as 2027-01-06T09:00Z"
  fn read(text: Str) -> Time? { Time { minute: try minutes.parse(text) } }
}

// The ways that a run can fail. Each one holds the message for the user.
type Failure = gaps_remain(Text) | bad_input(Text) | write_failed(Text)

// The minute that's under way has begun, so it counts as past.
fn present() -> Minute { Clock.now().round_up(1m).seconds() / 60 }

// A shell's `>` empties a file before it's read, which would pass for a calendar with no turns.
fn refuse_output_as_input(files: Files) {
  if io.stat("/dev/stdout")?.kind != :file { return }
  for file in files {
    if io.is_same_file(file.path() else "/dev/stdin", "/dev/stdout") {
      message = "this is also the output. Save under a new name, and restore it if > emptied it"
      fail BadLine { place: file.text(), message }
    }
  }
}

fn read_lines(files: Files) -> List<Line> {
  refuse_output_as_input(files)

  var lines = List<Line>()
  for file in files {
    var number = 0
    io.reader_or_stdin(file.path()).each_line(text => {
      number += 1
      if input.read_line("{file.text()}:{number}", text) is some(line) { lines.push(line) }
    })
  }

  lines
}

fn run(options: Options) {
  // The rules of a repair hold inside the span that it's given, so that has to be the right one.
  claim before repair.repair(mended, ahead) {
    last input.assemble returned given
      and identical(mended, given)
      and (options.now?.minute == ahead.from
        or (options.now is none and last present returned minute and minute == ahead.from))
      and ahead.to
        == max(options.until?.minute else ahead.from, given.published?.to else ahead.from)
  }

  // Input can be slow to arrive, and all the time that it took is past.
  claim before present() { input.assemble returned _ }

  // The repaired calendar is the one that's written, from now or from its first published line.
  claim before report.calendar_text(shown, people, span) {
    last repair.repair(given, ahead) returned repaired
      and identical(shown, repaired)
      and identical(people, given.people)
      and span.from == min(ahead.from, given.published?.from else ahead.from)
      and span.to == ahead.to
  }

  // The changes are those from the published calendar to that one.
  claim before changes.changes_by_person(from, to, people, span) {
    last repair.repair(given, ahead) returned repaired
      and identical((from, to, span), (given.calendar, repaired, ahead))
      and identical(people, given.people)
  }

  // The warnings are about that calendar too, from now on.
  claim before spell.long_spells(people, shown, from) {
    last repair.repair(given, ahead) returned repaired
      and identical((shown, from), (repaired, ahead.from))
      and identical(people, given.people)
  }

  // Once the output is written, the run succeeds just if no gap lies ahead.
  claim if succeeds or fails :gaps_remain(_) {
    report.calendar_text called
      and changes.changes_by_person called
      and spell.long_spells called
      and io.write_stdout returned _
      and last repair.repair(_, ahead) returned repaired
      and (succeeds) == every minute in ahead.from..ahead.to { repaired.is_covered(minute) }
  }

  given = input.assemble(read_lines(options.files)) catch e {
    fail Failure.bad_input(match e {
      BadLine(bad) => "{bad.place}: {bad.message}"
      io.Error(reason) => "{reason}"
    })
  }

  now = options.now?.minute else present()
  until = options.until?.minute
  if until is some(end) and end <= now {
    fail Failure.bad_input("--until has to be after {minutes.format(now)}")
  }

  span = given.span(now, until)
    else fail Failure.bad_input("nothing is published after {minutes.format(now)}, so give --until")

  ahead = Span { from: now, to: span.to }
  calendar = repair.repair(given, ahead)
  turns = report.calendar_text(calendar, given.people, span)
  io.write_stdout("{turns}\n{report.changes_text(given, calendar, ahead)}") catch e {
    fail Failure.write_failed("the output is incomplete: {e.text()}")
  }

  gap_count = calendar.gap_count(ahead)
  if gap_count > 0 {
    fail Failure.gaps_remain("nobody is free to fill {gap_count.with_noun("gap", "gaps")}")
  }
}

// Prints the message on standard error, with any control characters escaped, and returns the code.
fn report_error(exit_code: u8, message: Str) -> u8 {
  io.report(exit_code, "oncall: {system.unquoted_line(message)}")
}

fn main() -> u8 {
  options = cli.read<Options>("oncall") catch e { return cli.report(e) }
  run(options) catch failure {
    return match failure {
      :gaps_remain(message) => report_error(1, message)
      :bad_input(message) => report_error(2, message)
      :write_failed(message) => report_error(3, message)
    }
  }

  0
}
