// These tests run the real main on a simulated machine. So do those in examples/, which has the
// owner's examples of the rules, with a file for each subject.
import random
import tasks
import server/scenarios { CommandResult, run_command, start_command, write_file }
import ./model
import ./world { World, date, random_world, stamp, tick_count }

const team = "person ana +01:00\nperson ben -08:00\n"
const published = """
  primary ana 2027-01-04T00:00Z 2027-01-08T00:00Z
  backup ben 2027-01-04T00:00Z 2027-01-08T00:00Z

  """

pub fn with_tool(scene: fn()) {
  scenarios.run(main, autostart: false, files: [("team", team), ("published", published)], scene)
}

pub fn refusal(message: Str) -> CommandResult {
  CommandResult { exit_code: 2, stderr: "oncall: {message}\n" }
}

// Runs the command on a file called team.txt, and checks all that it prints on standard output.
pub fn expect_run(text: Str, options: Str, exit_code: u8, output: Str) {
  with_tool(() => {
    write_file("team.txt", text)
    result = run_command("team.txt {options}")
    expect result.stdout == output
    expect result.exit_code == exit_code
  })
}

fn calendar_in(result: CommandResult) -> Text { result.stdout.cut_text("\n# Changes").0 }

test "a sound calendar is printed as it is" with scenarios {
  with_tool(() => {
    result = run_command("team published --now 2027-01-06T00:00Z")
    expect result.exit_code == 0 and result.stderr == ""
    expect calendar_in(result) == published
    expect run_command("team - --now 2027-01-06T00:00Z", input: published) == result
  })
}

test "an early --until cuts nothing off" with scenarios {
  with_tool(() => {
    result = run_command("team published --now 2027-01-06T00:00Z --until 2027-01-07T00:00Z")
    expect calendar_in(result) == published
  })
}

test "--until extends the calendar" with scenarios {
  with_tool(() => {
    result = run_command("team published --now 2027-01-06T00:00Z --until 2027-01-08T12:00Z")
    expect calendar_in(result).strip_prefix(published) == """
      primary ben 2027-01-08T00:00Z 2027-01-08T12:00Z
      backup ana 2027-01-08T00:00Z 2027-01-08T12:00Z

      """
    expect result.exit_code == 0
  })
}

test "the output is the next run's calendar, and then nothing changes" with scenarios {
  with_tool(() => {
    options = "--now 2027-01-06T00:00Z --until 2027-01-12T00:00Z"
    vacation = "away ana 2027-01-07\n"
    first = run_command("team published - {options}", input: vacation)
    expect first.stdout.contains("(away)")
    second = run_command("team - {options}", input: vacation + first.stdout)
    expect calendar_in(second) == calendar_in(first)
    expect second.stdout.count("no changes") == 2
  })
}

test "an earlier output, standard input and a file with CR LF are read as one" with scenarios {
  calendar = """
    primary ana 2027-01-06T00:00Z 2027-01-07T00:00Z
    backup ben 2027-01-06T00:00Z 2027-01-07T00:00Z
    primary cho 2027-01-07T00:00Z 2027-01-08T00:00Z
    backup ben 2027-01-07T00:00Z 2027-01-08T00:00Z

    # Changes as of 2027-01-06T00:00Z, on each person's own clock
    #
    # ana: burden 66 (was 0), nights 9h, holidays 0h
    #   + primary 2027-01-06T00:00Z to 2027-01-07T00:00Z
    #
    # ben: burden 66 (was 0), nights 18h, holidays 0h
    #   + backup  2027-01-06T01:00+01:00 to 2027-01-08T01:00+01:00
    #
    # cho: burden 66 (was 0), nights 9h, holidays 0h
    #   + primary 2027-01-07T00:00Z to 2027-01-08T00:00Z

    """
  output = """
    primary ana 2027-01-06T00:00Z 2027-01-07T00:00Z
    backup ben 2027-01-06T00:00Z 2027-01-06T23:00Z
    backup cho 2027-01-06T23:00Z 2027-01-07T00:00Z
    primary cho 2027-01-07T00:00Z 2027-01-08T00:00Z
    backup ana 2027-01-07T00:00Z 2027-01-07T23:00Z
    backup ben 2027-01-07T23:00Z 2027-01-08T00:00Z

    # Changes as of 2027-01-06T12:00Z, on each person's own clock
    #
    # ana: burden 97 (was 66), nights 17h, holidays 0h
    #   + backup  2027-01-07T00:00Z to 2027-01-07T23:00Z (for ben)
    #
    # ben: burden 33 (was 66), nights 9h, holidays 0h
    #   - backup  2027-01-07T00:00+01:00 to 2027-01-08T00:00+01:00 (away)
    #
    # cho: burden 68 (was 66), nights 10h, holidays 0h
    #   + backup  2027-01-06T23:00Z to 2027-01-07T00:00Z (for ben)

    """
  with_tool(() => {
    write_file("team.txt", "person ana Z\r\nperson ben +01:00\r\nperson cho Z  # new this year\r\n")
    write_file("calendar.txt", calendar)
    command = "calendar.txt - team.txt --now 2027-01-06T12:00Z"
    expect run_command(command, input: "away ben 2027-01-07\n")
      == CommandResult { exit_code: 0, stdout: output }
  })
}

test "a gap that lies ahead is reported, and the exit code is 1" with scenarios {
  with_tool(() => {
    result = run_command("- --now 2027-01-06T00:00Z --until 2027-01-07T00:00Z")
    expect calendar_in(result).lines() == [
      "gap primary 2027-01-06T00:00Z 2027-01-07T00:00Z",
      "gap backup 2027-01-06T00:00Z 2027-01-07T00:00Z",
    ]
    expect result.exit_code == 1 and result.stderr == "oncall: nobody is free to fill 2 gaps\n"
  })
}

test "a gap in the past is reported, but isn't a failure" with scenarios {
  with_tool(() => {
    earlier = "primary ben 2027-01-03T00:00Z 2027-01-04T00:00Z\n"
    result = run_command("team published - --now 2027-01-06T00:00Z", input: earlier)
    expect calendar_in(result)
      == "{earlier}gap backup 2027-01-03T00:00Z 2027-01-04T00:00Z\n{published}"
    expect result.exit_code == 0
  })
}

test "someone who has left is still gone in the last minute there is" with scenarios {
  last_minute = "9998-12-31T23:58Z 9998-12-31T23:59Z"
  leaver =
    "person ana {each("-23:59", "+23:59")}\nleaves ana {each("2027-01-06", "2027-01-06T09:00Z")}"
  with_tool(() => {
    result = run_command("- --now 9998-12-31T23:58Z", input: "{leaver}\nprimary ana {last_minute}")
    expect calendar_in(result) == "gap primary {last_minute}\ngap backup {last_minute}\n"
  })
}

test "bad input prints no calendar" with scenarios {
  with_tool(() => {
    expect run_command("x") == refusal(`"x": no such file or folder`)
    expect run_command("published") == refusal("published:1: no person line names ana")
    expect run_command("team -", input: "\nperson") == refusal("-:2: expected person NAME OFFSET")
    expect run_command("team published --now 2027-01-08T00:00Z")
      == refusal("nothing is published after 2027-01-08T00:00Z, so give --until")
    expect run_command("team --now 2027-01-08T00:00Z --until 2027-01-08T00:00Z")
      == refusal("--until has to be after 2027-01-08T00:00Z")
    expect run_command("team --now today").stderr.contains("must be a time such as")
    expect run_command("").exit_code == 2
  })
}

test "a file whose lines end in a bare CR isn't taken for one long comment" with scenarios {
  with_tool(() => {
    vacations = "# Vacations\raway ana 2027-01-07\r"
    expect run_command("team published - --now 2027-01-06T00:00Z", input: vacations)
      == refusal("-:1: lines have to end with LF or CR LF")
  })
}

test "without --now, the past ends with the minute that's under way" with scenarios {
  with_tool(() => {
    _ = tasks.sleep(Clock.now().round_up(1m) - Clock.now() + 10s)
    next_minute = minutes.format(Clock.now().seconds() / 60 + 1)
    expect run_command("team")
      == refusal("nothing is published after {next_minute}, so give --until")
  })
}

test "the time that passes while the input is typed is past duty too" with scenarios {
  with_tool(() => {
    _ = tasks.sleep(Clock.now().round_up(1m) - Clock.now() + 10s)
    started = present()
    process = start_command("team -")
    _ = tasks.sleep(10m)
    from = minutes.format(started)
    to = minutes.format(started + 60)
    process.type_text("primary ana {from} {to}\naway ana {from} {to}\n")
    process.close_input()
    expect process.wait_for_exit(1m) == 1
    expect process.stdout().lines()[0] == "primary ana {from} {minutes.format(started + 10)}"
  })
}

test "output that's lost is reported" with scenarios {
  with_tool(() => {
    process = start_command("team published --now 2027-01-06T00:00Z")
    process.close_output()
    expect process.wait_for_exit(1m) == 3
  })
}

// Lists the ticks between two times, which have to be written on the clock with these offsets.
fn ticks_between(from: Str, to: Str, offsets: [Int]) -> List<Int> {
  stamps = List.filled_by(tick_count + 1, tick => stamp(tick, offsets[min(tick, tick_count - 1)]))
  first = stamps.find_where(text => text == from) else panic("{from} is a tick")
  end = stamps.find_where(text => text == to) else panic("{to} is a tick")
  List.filled_by(end - first, index => first + index)
}

// Returns a sorted line for each thing that the output says about each tick.
fn printed_facts(world: World, output: Str) -> List<Text> {
  var facts = List<Text>(), id = -1
  for line in output.lines() {
    match line.words().list() {
      [] | ["#"] | ["#", "Changes", ..] => {}
      ["#", "no", "changes"] => facts.push("p{id} has no changes")
      ["#", _, "burden", ..] => {
        id += 1
        facts.push(line)
      }
      ["#", "!", ..] => facts.push("p{id} {line}")
      ["#", sign, role, from, "to", to, ..] => {
        reason = line.cut_text(to).1 else panic("the line has that word")
        for tick in ticks_between(from, to, world.members[id].offsets) {
          facts.push("{tick} p{id} {sign} {role}{reason}")
        }
      }
      [kind, name, from, to] => for tick in ticks_between(from, to, [0; tick_count]) {
        facts.push("{tick} {kind} {name}")
      }
      else => panic("an unknown line: {line}")
    }
  }

  facts.sorted()
}

test "the whole output matches a slow model" (seed: u32) with scenarios {
  var rng = random.new(seed)
  world = random_world(edit rng)
  expected = model.outcome(world)
  until = world.until.map(tick => " --until {stamp(tick)}") else ""
  with_tool(() => {
    result = run_command("- --now {stamp(world.now)}{until}", input: world.text)
    expect printed_facts(world, result.stdout) == expected.facts
    expect result.exit_code == expected.exit_code
  })
}

test "any output reads back as a calendar that needs no change" (seed: u32) with scenarios {
  var rng = random.new(seed)
  world = random_world(edit rng)
  others = world.text.lines().filter(line => line.cut(' ').0 is not "primary" | "backup" | "gap")
  command = "- --now {stamp(world.now)} --until {stamp(world.end)}"
  with_tool(() => {
    first = run_command(command, input: world.text)
    second = run_command(command, input: "{others.join("\n")}\n{first.stdout}")
    expect first.exit_code < 2 and second.exit_code == first.exit_code
    expect calendar_in(second) == calendar_in(first)
    expect second.stdout.count("no changes") == world.members.size
  })
}

test "each line may be in a file of its own" (seed: u32) with scenarios {
  var rng = random.new(seed)
  world = random_world(edit rng)
  options = "--now {stamp(world.now)} --until {stamp(world.end)}"
  with_tool(() => {
    var names = ""
    for index, line in world.text.lines() {
      write_file("line{index}", line)
      names.add("line{index} ")
    }

    expect run_command("{names}{options}") == run_command("- {options}", input: world.text)
  })
}

// With so few names and times, lines often tie, overlap, repeat or contradict each other.
fn crowded_line(edit rng: random.Rng) -> Text {
  name = if rng.below(4) == 0 { "ben" } else { "ana" }
  first = rng.below(3)
  last = first + rng.below(3)
  times = "{stamp(48 * first)} {stamp(48 * last + 48)}"
  match rng.below(16) {
    0 => "away {name} {times}"
    1 => "away {name} {date(first)} {date(last)}"
    2 => "leaves {name} {stamp(48 * last)}"
    3 => "leaves {name} {date(last)}"
    4 => "clock {name} {stamp(48 * first)} +0{last}:00"
    5 => "holiday {date(first)} {if last == first { "" } else { name }}"
    6 => "gap primary {times}"
    7 => "backup {name} {times}"
    8 => "joins {name} {date(first)}"
    9 => "rest {1 + first}d 12h {if last == first { "" } else { name }}"
    10 => "trainee {name} {date(last)}"
    11 => "clock {name} {date(first)} +0{last}:00"
    else => "primary {name} {times}"
  }
}

test "the order of the lines changes neither the output nor the exit code" (seed: u32)
    with scenarios {
  var rng = random.new(seed)
  var lines = List.filled_by(2 + rng.below(6), _ => crowded_line(edit rng))
  lines.extend(["person ana +01:00", "person ben -08:00", "person cho Z"])
  rng.shuffle(edit lines)
  with_tool(() => {
    command = "- --now {stamp(24)} --until {stamp(tick_count)}"
    forward = run_command(command, input: lines.join("\n"))
    backward = run_command(command, input: lines.reversed().join("\n"))
    expect (forward.stdout, forward.exit_code) == (backward.stdout, backward.exit_code)
  })
}

// Changes one byte of an input that has every kind of line, or cuts the input off there.
test "damaged input is refused or repaired, and never crashes the program" (
  position: u16,
  new_byte: u8?,
) with scenarios {
  var text = copy """
    {team}{published}clock ana 2027-01-07 +02:00
    away ana 2027-01-06 2027-01-07
    joins ben 2027-01-05
    leaves ben 2027-01-07T12:00Z
    trainee ben 2027-01-06
    holiday 2027-01-06 ben
    carried ana 12
    rest 7d 12h ana
    night 22:00 06:00
    weight night 3
    handover 2027-01-04T09:00Z 7d
    gap backup 2027-01-03T00:00Z 2027-01-04T00:00Z
    """.bytes
  index = Int(position) % text.size
  if new_byte is some(byte) { text[index] = byte } else { text.truncate(index) }
  with_tool(() => {
    result = run_command("- --now 2027-01-06T00:00Z", input: text)
    expect result.exit_code <= 2 and result.stdout.is_empty() == (result.exit_code == 2)
  })
}
