// When a stretch's two people trade roles.
import server/scenarios
import ../main { expect_run }

test "three people take turns at being primary" with scenarios {
  text = """
    person ana Z
    person ben Z
    person cho Z
    """
  output = """
    primary ana 2027-01-01T00:00Z 2027-01-02T00:00Z
    backup ben 2027-01-01T00:00Z 2027-01-02T00:00Z
    primary cho 2027-01-02T00:00Z 2027-01-03T00:00Z
    backup ben 2027-01-02T00:00Z 2027-01-03T00:00Z
    primary ben 2027-01-03T00:00Z 2027-01-04T00:00Z
    backup ana 2027-01-03T00:00Z 2027-01-04T00:00Z
    primary ana 2027-01-04T00:00Z 2027-01-05T00:00Z
    backup cho 2027-01-04T00:00Z 2027-01-05T00:00Z
    primary cho 2027-01-05T00:00Z 2027-01-06T00:00Z
    backup ben 2027-01-05T00:00Z 2027-01-06T00:00Z
    primary ben 2027-01-06T00:00Z 2027-01-07T00:00Z
    backup ana 2027-01-06T00:00Z 2027-01-07T00:00Z

    # Changes as of 2027-01-01T00:00Z, on each person's own clock
    #
    # ana: burden 198 (was 0), nights 36h, holidays 0h
    #   + primary 2027-01-01T00:00Z to 2027-01-02T00:00Z
    #   + backup  2027-01-03T00:00Z to 2027-01-04T00:00Z
    #   + primary 2027-01-04T00:00Z to 2027-01-05T00:00Z
    #   + backup  2027-01-06T00:00Z to 2027-01-07T00:00Z
    #
    # ben: burden 231 (was 0), nights 45h, holidays 0h
    #   + backup  2027-01-01T00:00Z to 2027-01-03T00:00Z
    #   + primary 2027-01-03T00:00Z to 2027-01-04T00:00Z
    #   + backup  2027-01-05T00:00Z to 2027-01-06T00:00Z
    #   + primary 2027-01-06T00:00Z to 2027-01-07T00:00Z
    #
    # cho: burden 165 (was 0), nights 27h, holidays 0h
    #   + primary 2027-01-02T00:00Z to 2027-01-03T00:00Z
    #   + backup  2027-01-04T00:00Z to 2027-01-05T00:00Z
    #   + primary 2027-01-05T00:00Z to 2027-01-06T00:00Z

    """
  expect_run(text, "--now 2027-01-01T00:00Z --until 2027-01-07T00:00Z", 0, output)
}

test "four people take turns even if a primary weighs no more than a backup" with scenarios {
  text = """
    person ana Z
    person ben Z
    person cho Z
    person dev Z
    weight primary 1
    """
  output = """
    primary ana 2027-01-01T00:00Z 2027-01-02T00:00Z
    backup ben 2027-01-01T00:00Z 2027-01-02T00:00Z
    primary cho 2027-01-02T00:00Z 2027-01-03T00:00Z
    backup dev 2027-01-02T00:00Z 2027-01-03T00:00Z
    primary ben 2027-01-03T00:00Z 2027-01-04T00:00Z
    backup ana 2027-01-03T00:00Z 2027-01-04T00:00Z
    primary dev 2027-01-04T00:00Z 2027-01-05T00:00Z
    backup cho 2027-01-04T00:00Z 2027-01-05T00:00Z

    # Changes as of 2027-01-01T00:00Z, on each person's own clock
    #
    # ana: burden 66 (was 0), nights 18h, holidays 0h
    #   + primary 2027-01-01T00:00Z to 2027-01-02T00:00Z
    #   + backup  2027-01-03T00:00Z to 2027-01-04T00:00Z
    #
    # ben: burden 66 (was 0), nights 18h, holidays 0h
    #   + backup  2027-01-01T00:00Z to 2027-01-02T00:00Z
    #   + primary 2027-01-03T00:00Z to 2027-01-04T00:00Z
    #
    # cho: burden 66 (was 0), nights 18h, holidays 0h
    #   + primary 2027-01-02T00:00Z to 2027-01-03T00:00Z
    #   + backup  2027-01-04T00:00Z to 2027-01-05T00:00Z
    #
    # dev: burden 66 (was 0), nights 18h, holidays 0h
    #   + backup  2027-01-02T00:00Z to 2027-01-03T00:00Z
    #   + primary 2027-01-04T00:00Z to 2027-01-05T00:00Z

    """
  expect_run(text, "--now 2027-01-01T00:00Z --until 2027-01-05T00:00Z", 0, output)
}

test "a trade may leave the second ahead by just what the stretch weighs on the first"
    with scenarios {
  text = """
    person ana Z
    person ben +09:00
    primary ana 2027-01-01T00:00Z 2027-01-02T00:00Z
    backup ben 2027-01-01T00:00Z 2027-01-02T00:00Z
    carried ben 99
    """
  output = """
    primary ana 2027-01-01T00:00Z 2027-01-02T00:00Z
    backup ben 2027-01-01T00:00Z 2027-01-02T00:00Z
    primary ben 2027-01-02T00:00Z 2027-01-03T00:00Z
    backup ana 2027-01-02T00:00Z 2027-01-03T00:00Z

    # Changes as of 2027-01-02T00:00Z, on each person's own clock
    #
    # ana: burden 99 (was 66), nights 18h, holidays 0h
    #   + backup  2027-01-02T00:00Z to 2027-01-03T00:00Z
    #
    # ben: burden 198 (was 132), nights 18h, holidays 0h
    #   + primary 2027-01-02T09:00+09:00 to 2027-01-03T09:00+09:00

    """
  expect_run(text, "--now 2027-01-02T00:00Z --until 2027-01-03T00:00Z", 0, output)
}

test "an hour more than that, and they don't trade" with scenarios {
  text = """
    person ana Z
    person ben +09:00
    primary ana 2027-01-01T00:00Z 2027-01-02T00:00Z
    backup ben 2027-01-01T00:00Z 2027-01-02T00:00Z
    carried ben 100
    """
  output = """
    primary ana 2027-01-01T00:00Z 2027-01-02T00:00Z
    backup ben 2027-01-01T00:00Z 2027-01-02T00:00Z
    primary ana 2027-01-02T00:00Z 2027-01-03T00:00Z
    backup ben 2027-01-02T00:00Z 2027-01-03T00:00Z

    # Changes as of 2027-01-02T00:00Z, on each person's own clock
    #
    # ana: burden 132 (was 66), nights 18h, holidays 0h
    #   + primary 2027-01-02T00:00Z to 2027-01-03T00:00Z
    #
    # ben: burden 166 (was 133), nights 18h, holidays 0h
    #   + backup  2027-01-02T09:00+09:00 to 2027-01-03T09:00+09:00

    """
  expect_run(text, "--now 2027-01-02T00:00Z --until 2027-01-03T00:00Z", 0, output)
}

test "they don't trade if the second is away for an hour" with scenarios {
  text = """
    person ana Z
    person ben Z
    primary ana 2027-01-01T00:00Z 2027-01-02T00:00Z
    backup ben 2027-01-01T00:00Z 2027-01-02T00:00Z
    carried ben 40
    away ben 2027-01-02T12:00Z 2027-01-02T13:00Z
    """
  output = """
    primary ana 2027-01-01T00:00Z 2027-01-02T00:00Z
    backup ben 2027-01-01T00:00Z 2027-01-02T00:00Z
    primary ana 2027-01-02T00:00Z 2027-01-03T00:00Z
    backup ben 2027-01-02T00:00Z 2027-01-02T12:00Z
    gap backup 2027-01-02T12:00Z 2027-01-02T13:00Z
    backup ben 2027-01-02T13:00Z 2027-01-03T00:00Z

    # Changes as of 2027-01-02T00:00Z, on each person's own clock
    #
    # ana: burden 132 (was 66), nights 18h, holidays 0h
    #   + primary 2027-01-02T00:00Z to 2027-01-03T00:00Z
    #
    # ben: burden 105 (was 73), nights 18h, holidays 0h
    #   + backup  2027-01-02T00:00Z to 2027-01-02T12:00Z
    #   + backup  2027-01-02T13:00Z to 2027-01-03T00:00Z

    """
  expect_run(text, "--now 2027-01-02T00:00Z --until 2027-01-03T00:00Z", 1, output)
}

test "a later turn doesn't count as having been primary" with scenarios {
  text = """
    person ana Z
    person ben Z
    person cho Z
    primary ana 2027-01-01T00:00Z 2027-01-02T00:00Z
    backup ben 2027-01-01T00:00Z 2027-01-02T00:00Z
    carried cho 500
    carried ana 10
    primary ben 2027-01-03T00:00Z 2027-01-04T00:00Z
    backup cho 2027-01-03T00:00Z 2027-01-04T00:00Z
    """
  output = """
    primary ana 2027-01-01T00:00Z 2027-01-02T00:00Z
    backup ben 2027-01-01T00:00Z 2027-01-02T00:00Z
    primary ben 2027-01-02T00:00Z 2027-01-03T00:00Z
    backup ana 2027-01-02T00:00Z 2027-01-03T00:00Z
    primary ben 2027-01-03T00:00Z 2027-01-04T00:00Z
    backup cho 2027-01-03T00:00Z 2027-01-04T00:00Z

    # Changes as of 2027-01-02T00:00Z, on each person's own clock
    #
    # ana: burden 109 (was 76), nights 18h, holidays 0h
    #   + backup  2027-01-02T00:00Z to 2027-01-03T00:00Z
    #
    # ben: burden 165 (was 99), nights 27h, holidays 0h
    #   + primary 2027-01-02T00:00Z to 2027-01-03T00:00Z
    #
    # cho: burden 533 (was 533), nights 9h, holidays 0h
    #   no changes

    """
  expect_run(text, "--now 2027-01-02T00:00Z", 0, output)
}

test "a stretch that was cut out is traded like a new one" with scenarios {
  text = """
    person ana Z
    person ben Z
    person cho Z
    person dev Z
    primary ana 2027-01-01T00:00Z 2027-01-02T00:00Z
    backup ben 2027-01-01T00:00Z 2027-01-02T00:00Z
    carried ben 40
    primary cho 2027-01-02T00:00Z 2027-01-03T00:00Z
    backup dev 2027-01-02T00:00Z 2027-01-03T00:00Z
    away cho 2027-01-02
    away dev 2027-01-02
    """
  output = """
    primary ana 2027-01-01T00:00Z 2027-01-02T00:00Z
    backup ben 2027-01-01T00:00Z 2027-01-02T00:00Z
    primary ben 2027-01-02T00:00Z 2027-01-03T00:00Z
    backup ana 2027-01-02T00:00Z 2027-01-03T00:00Z

    # Changes as of 2027-01-02T00:00Z, on each person's own clock
    #
    # ana: burden 99 (was 66), nights 18h, holidays 0h
    #   + backup  2027-01-02T00:00Z to 2027-01-03T00:00Z (for dev)
    #
    # ben: burden 139 (was 73), nights 18h, holidays 0h
    #   + primary 2027-01-02T00:00Z to 2027-01-03T00:00Z (for cho)
    #
    # cho: burden 0 (was 66), nights 0h, holidays 0h
    #   - primary 2027-01-02T00:00Z to 2027-01-03T00:00Z (away)
    #
    # dev: burden 0 (was 33), nights 0h, holidays 0h
    #   - backup  2027-01-02T00:00Z to 2027-01-03T00:00Z (away)

    """
  expect_run(text, "--now 2027-01-02T00:00Z", 0, output)
}

test "they don't trade if an hour of the backup is published" with scenarios {
  text = """
    person ana Z
    person ben Z
    person cho Z
    primary ana 2027-01-01T00:00Z 2027-01-02T00:00Z
    backup ben 2027-01-01T00:00Z 2027-01-02T00:00Z
    carried ben 40
    carried cho 500
    backup cho 2027-01-02T12:00Z 2027-01-02T13:00Z
    """
  output = """
    primary ana 2027-01-01T00:00Z 2027-01-02T00:00Z
    backup ben 2027-01-01T00:00Z 2027-01-02T00:00Z
    primary ana 2027-01-02T00:00Z 2027-01-03T00:00Z
    backup ben 2027-01-02T00:00Z 2027-01-02T12:00Z
    backup cho 2027-01-02T12:00Z 2027-01-02T13:00Z
    backup ben 2027-01-02T13:00Z 2027-01-03T00:00Z

    # Changes as of 2027-01-02T00:00Z, on each person's own clock
    #
    # ana: burden 132 (was 66), nights 18h, holidays 0h
    #   + primary 2027-01-02T00:00Z to 2027-01-03T00:00Z
    #
    # ben: burden 105 (was 73), nights 18h, holidays 0h
    #   + backup  2027-01-02T00:00Z to 2027-01-02T12:00Z
    #   + backup  2027-01-02T13:00Z to 2027-01-03T00:00Z
    #
    # cho: burden 501 (was 501), nights 0h, holidays 0h
    #   no changes

    """
  expect_run(text, "--now 2027-01-02T00:00Z --until 2027-01-03T00:00Z", 0, output)
}

test "a stretch that's planned on the evening before is still traded" with scenarios {
  text = """
    person ana Z
    person ben Z
    person cho Z
    primary cho 2027-01-05T00:00Z 2027-01-06T00:00Z
    primary ana 2027-01-06T00:00Z 2027-01-07T00:00Z
    backup ben 2027-01-05T00:00Z 2027-01-07T00:00Z
    """
  output = """
    primary cho 2027-01-05T00:00Z 2027-01-06T00:00Z
    backup ben 2027-01-05T00:00Z 2027-01-07T00:00Z
    primary ana 2027-01-06T00:00Z 2027-01-07T00:00Z
    primary ben 2027-01-07T00:00Z 2027-01-08T00:00Z
    backup ana 2027-01-07T00:00Z 2027-01-08T00:00Z

    # Changes as of 2027-01-06T20:00Z, on each person's own clock
    #
    # ana: burden 99 (was 66), nights 18h, holidays 0h
    #   + backup  2027-01-07T00:00Z to 2027-01-08T00:00Z
    #
    # ben: burden 132 (was 66), nights 27h, holidays 0h
    #   + primary 2027-01-07T00:00Z to 2027-01-08T00:00Z
    #
    # cho: burden 66 (was 66), nights 9h, holidays 0h
    #   no changes

    """
  expect_run(text, "--now 2027-01-06T20:00Z --until 2027-01-08T00:00Z", 0, output)
}

test "a calendar that's extended three hours past a handover is still traded" with scenarios {
  text = """
    person ana Z
    person ben Z
    person cho Z
    primary cho 2027-01-05T03:00Z 2027-01-06T03:00Z
    primary ana 2027-01-06T03:00Z 2027-01-07T03:00Z
    backup ben 2027-01-05T03:00Z 2027-01-07T03:00Z
    """
  output = """
    primary cho 2027-01-05T03:00Z 2027-01-06T03:00Z
    backup ben 2027-01-05T03:00Z 2027-01-07T03:00Z
    primary ana 2027-01-06T03:00Z 2027-01-07T03:00Z
    primary ben 2027-01-07T03:00Z 2027-01-08T03:00Z
    backup ana 2027-01-07T03:00Z 2027-01-08T03:00Z

    # Changes as of 2027-01-06T03:00Z, on each person's own clock
    #
    # ana: burden 99 (was 66), nights 18h, holidays 0h
    #   + backup  2027-01-07T03:00Z to 2027-01-08T03:00Z
    #
    # ben: burden 132 (was 66), nights 27h, holidays 0h
    #   + primary 2027-01-07T03:00Z to 2027-01-08T03:00Z
    #
    # cho: burden 66 (was 66), nights 9h, holidays 0h
    #   no changes

    """
  expect_run(text, "--now 2027-01-06T03:00Z --until 2027-01-08T03:00Z", 0, output)
}

test "a trade goes by the open stretch, if under a quarter is published at each end"
    with scenarios {
  text = """
    person ana Z
    person ben Z
    person cho Z
    person dev Z
    primary ana 2027-01-06T00:00Z 2027-01-07T00:00Z
    backup ben 2027-01-06T00:00Z 2027-01-07T00:00Z
    primary cho 2027-01-07T00:00Z 2027-01-10T00:00Z
    backup dev 2027-01-07T00:00Z 2027-01-10T00:00Z
    carried ben 61
    away cho 2027-01-07T05:45Z 2027-01-07T18:15Z
    away dev 2027-01-07T05:45Z 2027-01-07T18:15Z
    away cho 2027-01-08T06:00Z 2027-01-08T18:15Z
    away dev 2027-01-08T06:00Z 2027-01-08T18:15Z
    away cho 2027-01-09T05:45Z 2027-01-09T18:15Z
    away dev 2027-01-09T05:45Z 2027-01-09T18:15Z
    """
  output = """
    primary ana 2027-01-06T00:00Z 2027-01-07T00:00Z
    backup ben 2027-01-06T00:00Z 2027-01-07T00:00Z
    primary cho 2027-01-07T00:00Z 2027-01-07T05:45Z
    backup dev 2027-01-07T00:00Z 2027-01-07T05:45Z
    primary ana 2027-01-07T05:45Z 2027-01-07T18:15Z
    backup ben 2027-01-07T05:45Z 2027-01-07T18:15Z
    primary cho 2027-01-07T18:15Z 2027-01-08T06:00Z
    backup dev 2027-01-07T18:15Z 2027-01-08T06:00Z
    primary ana 2027-01-08T06:00Z 2027-01-08T18:15Z
    backup ben 2027-01-08T06:00Z 2027-01-08T18:15Z
    primary cho 2027-01-08T18:15Z 2027-01-09T05:45Z
    backup dev 2027-01-08T18:15Z 2027-01-09T05:45Z
    primary ben 2027-01-09T05:45Z 2027-01-09T18:15Z
    backup ana 2027-01-09T05:45Z 2027-01-09T18:15Z
    primary cho 2027-01-09T18:15Z 2027-01-10T00:00Z
    backup dev 2027-01-09T18:15Z 2027-01-10T00:00Z

    # Changes as of 2027-01-07T00:00Z, on each person's own clock
    #
    # ana: burden 134 (was 66), nights 13h, holidays 0h
    #   + primary 2027-01-07T05:45Z to 2027-01-07T18:15Z (for cho)
    #   + primary 2027-01-08T06:00Z to 2027-01-08T18:15Z (for cho)
    #   + backup  2027-01-09T05:45Z to 2027-01-09T18:15Z (for dev)
    #
    # ben: burden 149 (was 94), nights 13h, holidays 0h
    #   + backup  2027-01-07T05:45Z to 2027-01-07T18:15Z (for dev)
    #   + backup  2027-01-08T06:00Z to 2027-01-08T18:15Z (for dev)
    #   + primary 2027-01-09T05:45Z to 2027-01-09T18:15Z (for cho)
    #
    # cho: burden 117 (was 198), nights 24h, holidays 0h
    #   - primary 2027-01-07T05:45Z to 2027-01-07T18:15Z (away)
    #   - primary 2027-01-08T06:00Z to 2027-01-08T18:15Z (away)
    #   - primary 2027-01-09T05:45Z to 2027-01-09T18:15Z (away)
    #
    # dev: burden 58 (was 99), nights 24h, holidays 0h
    #   - backup  2027-01-07T05:45Z to 2027-01-07T18:15Z (away)
    #   - backup  2027-01-08T06:00Z to 2027-01-08T18:15Z (away)
    #   - backup  2027-01-09T05:45Z to 2027-01-09T18:15Z (away)

    """
  expect_run(text, "--now 2027-01-07T00:00Z", 0, output)
}
