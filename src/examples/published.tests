// What becomes of published turns and gaps that overlap.
import server/scenarios { run_command, write_file }
import ../main { expect_run, refusal, with_tool }

test "past gaps and doubled roles stand, and from now on they're mended" with scenarios {
  text = """
    person ana Z
    person ben Z
    person cho Z
    gap primary 2027-01-04T00:00Z 2027-01-06T00:00Z
    backup cho 2027-01-04T00:00Z 2027-01-05T00:00Z
    primary ana 2027-01-05T00:00Z 2027-01-07T00:00Z
    primary ana 2027-01-06T00:00Z 2027-01-08T00:00Z
    backup ana 2027-01-05T00:00Z 2027-01-07T00:00Z
    gap backup 2027-01-07T00:00Z 2027-01-08T00:00Z
    """
  output = """
    gap primary 2027-01-04T00:00Z 2027-01-05T00:00Z
    backup cho 2027-01-04T00:00Z 2027-01-05T00:00Z
    primary ana 2027-01-05T00:00Z 2027-01-07T00:00Z
    backup ana 2027-01-05T00:00Z 2027-01-06T00:00Z
    gap backup 2027-01-05T00:00Z 2027-01-06T00:00Z
    backup ben 2027-01-06T00:00Z 2027-01-07T00:00Z
    primary ana 2027-01-07T00:00Z 2027-01-08T00:00Z
    backup ben 2027-01-07T00:00Z 2027-01-08T00:00Z

    # Changes as of 2027-01-06T00:00Z, on each person's own clock
    #
    # ana: burden 231 (was 264), nights 36h, holidays 0h
    #   - backup  2027-01-06T00:00Z to 2027-01-07T00:00Z (already primary)
    #
    # ben: burden 66 (was 0), nights 18h, holidays 0h
    #   + backup  2027-01-06T00:00Z to 2027-01-07T00:00Z (for ana)
    #   + backup  2027-01-07T00:00Z to 2027-01-08T00:00Z
    #
    # cho: burden 33 (was 33), nights 9h, holidays 0h
    #   no changes

    """
  expect_run(text, "--now 2027-01-06T00:00Z --until 2027-01-07T00:00Z", 0, output)
}

test "two people in one role for a minute are refused, and both lines are named" with scenarios {
  calendar = """
    backup ana 2027-01-06T00:00Z 2027-01-07T00:01Z
    backup ben 2027-01-07T00:00Z 2027-01-08T00:00Z
    """
  with_tool(() => {
    write_file("team.txt", "person ana Z\nperson ben Z\n")
    write_file("calendar.txt", calendar)
    expect run_command("team.txt calendar.txt --now 2027-01-06T00:00Z")
      == refusal("calendar.txt:2: ana is already backup at 2027-01-07T00:00Z, by calendar.txt:1")
  })
}
