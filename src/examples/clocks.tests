// How a person's clock changes, and which `clock` lines are refused.
import server/scenarios { run_command, write_file }
import ../main { expect_run, refusal, with_tool }

test "a clock line that would take effect before one for an earlier day is refused" with scenarios {
  text = """
    person ana Z
    person ben Z
    clock ana 2027-03-10T22:00+04:00 +04:00
    clock ana 2027-03-11 +11:00
    away ana 2027-04-05
    """
  message = "this clock line takes effect before the one at team.txt:3, which is for an earlier day"
  with_tool(() => {
    write_file("team.txt", text)
    expect run_command("team.txt --now 2027-04-04T00:00Z --until 2027-04-06T00:00Z")
      == refusal("team.txt:4: {message}, so give a TIME for each")
  })
}

test "two clock lines with the same DATE are refused" with scenarios {
  text = """
    person ana Z
    person ben Z
    clock ana 2027-03-11 +04:00
    clock ana 2027-03-11 +11:00
    """
  message = "this clock line has the same DATE as the one at team.txt:3"
  with_tool(() => {
    write_file("team.txt", text)
    expect run_command("team.txt --now 2027-04-04T00:00Z --until 2027-04-05T00:00Z")
      == refusal("team.txt:4: {message}, so give a TIME for each")
  })
}

test "a day away and a last day go by each person's clock, even as it changes" with scenarios {
  text = """
    person ana +02:00
    person ben Z
    person cho Z
    person dev -04:00
    clock ana 2027-10-31T01:00Z +01:00
    away ana 2027-10-31
    leaves dev 2027-10-31
    carried cho 100
    primary ana 2027-10-30T00:00Z 2027-11-02T00:00Z
    backup dev 2027-10-30T00:00Z 2027-11-02T00:00Z
    """
  output = """
    primary ana 2027-10-30T00:00Z 2027-10-30T22:00Z
    backup dev 2027-10-30T00:00Z 2027-11-01T04:00Z
    primary ben 2027-10-30T22:00Z 2027-10-31T23:00Z
    primary ana 2027-10-31T23:00Z 2027-11-02T00:00Z
    backup ben 2027-11-01T04:00Z 2027-11-02T00:00Z

    # Changes as of 2027-10-30T12:00Z, on each person's own clock
    #
    # ana: burden 128 (was 198), nights 17h, holidays 0h
    #   - primary 2027-10-31T00:00+02:00 to 2027-11-01T00:00+01:00 (away)
    #
    # ben: burden 95 (was 0), nights 15h, holidays 0h
    #   + primary 2027-10-30T22:00Z to 2027-10-31T23:00Z (for ana)
    #   + backup  2027-11-01T04:00Z to 2027-11-02T00:00Z (for dev)
    #
    # cho: burden 100 (was 100), nights 0h, holidays 0h
    #   no changes
    #
    # dev: burden 72 (was 99), nights 20h, holidays 0h
    #   - backup  2027-11-01T00:00-04:00 to 2027-11-01T20:00-04:00 (left the team)

    """
  expect_run(text, "--now 2027-10-30T12:00Z", 0, output)
}
