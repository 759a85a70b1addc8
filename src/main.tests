// These tests run the real main on a simulated machine.
import tasks
import server/scenarios { CommandResult, run_command, start_command }

const team = "person ana +01:00\nperson ben -08:00\n"
const published = """
  primary ana 2027-01-04T00:00Z 2027-01-08T00:00Z
  backup ben 2027-01-04T00:00Z 2027-01-08T00:00Z

  """

fn with_tool(scene: fn()) {
  scenarios.run(main, autostart: false, files: [("team", team), ("published", published)], scene)
}

fn refusal(message: Str) -> CommandResult {
  CommandResult { exit_code: 2, stderr: "oncall: {message}\n" }
}

fn calendar_in(result: CommandResult) -> Text { result.stdout.cut_text("\n# Changes").0 }

test "a sound calendar is printed as it is" with scenarios {
  with_tool(() => {
    result = run_command("team published --now 2027-01-06T00:00Z")
    expect result.exit_code == 0 and result.stderr == ""
    expect calendar_in(result) == published
    expect run_command("team - --now 2027-01-06T00:00Z", input: published) == result
  })
}

test "an early --until cuts nothing off" with scenarios {
  with_tool(() => {
    result = run_command("team published --now 2027-01-06T00:00Z --until 2027-01-07T00:00Z")
    expect calendar_in(result) == published
  })
}

test "--until extends the calendar" with scenarios {
  with_tool(() => {
    result = run_command("team published --now 2027-01-06T00:00Z --until 2027-01-08T12:00Z")
    expect calendar_in(result).strip_prefix(published) == """
      primary ben 2027-01-08T00:00Z 2027-01-08T12:00Z
      backup ana 2027-01-08T00:00Z 2027-01-08T12:00Z

      """
    expect result.exit_code == 0
  })
}

test "the output is the next run's calendar, and then nothing changes" with scenarios {
  with_tool(() => {
    options = "--now 2027-01-06T00:00Z --until 2027-01-12T00:00Z"
    vacation = "away ana 2027-01-07\n"
    first = run_command("team published - {options}", input: vacation)
    expect first.stdout.contains("(away)")
    second = run_command("team - {options}", input: vacation + first.stdout)
    expect calendar_in(second) == calendar_in(first)
    expect second.stdout.count("no changes") == 2
  })
}

test "a gap that lies ahead is reported, and the exit code is 1" with scenarios {
  with_tool(() => {
    result = run_command("- --now 2027-01-06T00:00Z --until 2027-01-07T00:00Z")
    expect calendar_in(result).lines() == [
      "gap primary 2027-01-06T00:00Z 2027-01-07T00:00Z",
      "gap backup 2027-01-06T00:00Z 2027-01-07T00:00Z",
    ]
    expect result.exit_code == 1 and result.stderr == "oncall: nobody is free to fill 2 gaps\n"
  })
}

test "a gap in the past is reported, but isn't a failure" with scenarios {
  with_tool(() => {
    earlier = "primary ben 2027-01-03T00:00Z 2027-01-04T00:00Z\n"
    result = run_command("team published - --now 2027-01-06T00:00Z", input: earlier)
    expect calendar_in(result)
      == "{earlier}gap backup 2027-01-03T00:00Z 2027-01-04T00:00Z\n{published}"
    expect result.exit_code == 0
  })
}

test "bad input prints no calendar" with scenarios {
  with_tool(() => {
    expect run_command("x") == refusal(`"x": no such file or folder`)
    expect run_command("published") == refusal("published:1: no person line names ana")
    expect run_command("team -", input: "\nperson") == refusal("-:2: expected person NAME OFFSET")
    expect run_command("team published --now 2027-01-08T00:00Z")
      == refusal("nothing is published after 2027-01-08T00:00Z, so give --until")
    expect run_command("team --now 2027-01-08T00:00Z --until 2027-01-08T00:00Z")
      == refusal("--until has to be after 2027-01-08T00:00Z")
    expect run_command("team --now today").stderr.contains("must be a time such as")
    expect run_command("").exit_code == 2
  })
}

test "without --now, the past ends with the minute that's under way" with scenarios {
  with_tool(() => {
    _ = tasks.sleep(Clock.now().round_up(1m) - Clock.now() + 10s)
    next_minute = minutes.format(Clock.now().seconds() / 60 + 1)
    expect run_command("team")
      == refusal("nothing is published after {next_minute}, so give --until")
  })
}

test "output that's lost is reported" with scenarios {
  with_tool(() => {
    process = start_command("team published --now 2027-01-06T00:00Z")
    process.close_output()
    expect process.wait_for_exit(1m) == 3
  })
}
