// When a trainee is backup, and when they may be primary.
import server/scenarios
import ../main { expect_run }

test "a newcomer is backup until their training ends, and is then primary" with scenarios {
  text = """
    person ana Z
    person ben Z
    person cho Z
    person dev Z
    primary ana 2027-01-04T00:00Z 2027-01-05T00:00Z
    backup ben 2027-01-04T00:00Z 2027-01-05T00:00Z
    carried cho 50
    joins dev 2027-01-05
    trainee dev 2027-01-07
    """
  output = """
    primary ana 2027-01-04T00:00Z 2027-01-05T00:00Z
    backup ben 2027-01-04T00:00Z 2027-01-05T00:00Z
    primary ben 2027-01-05T00:00Z 2027-01-06T00:00Z
    backup dev 2027-01-05T00:00Z 2027-01-06T00:00Z
    primary cho 2027-01-06T00:00Z 2027-01-07T00:00Z
    backup ana 2027-01-06T00:00Z 2027-01-07T00:00Z
    primary ana 2027-01-07T00:00Z 2027-01-08T00:00Z
    backup dev 2027-01-07T00:00Z 2027-01-08T00:00Z
    primary dev 2027-01-08T00:00Z 2027-01-09T00:00Z
    backup ben 2027-01-08T00:00Z 2027-01-09T00:00Z
    primary ben 2027-01-09T00:00Z 2027-01-10T00:00Z
    backup cho 2027-01-09T00:00Z 2027-01-10T00:00Z

    # Changes as of 2027-01-05T00:00Z, on each person's own clock
    #
    # ana: burden 165 (was 66), nights 27h, holidays 0h
    #   + backup  2027-01-06T00:00Z to 2027-01-07T00:00Z
    #   + primary 2027-01-07T00:00Z to 2027-01-08T00:00Z
    #
    # ben: burden 198 (was 33), nights 36h, holidays 0h
    #   + primary 2027-01-05T00:00Z to 2027-01-06T00:00Z
    #   + backup  2027-01-08T00:00Z to 2027-01-09T00:00Z
    #   + primary 2027-01-09T00:00Z to 2027-01-10T00:00Z
    #
    # cho: burden 149 (was 50), nights 18h, holidays 0h
    #   + primary 2027-01-06T00:00Z to 2027-01-07T00:00Z
    #   + backup  2027-01-09T00:00Z to 2027-01-10T00:00Z
    #
    # dev: burden 181 (was 49), nights 27h, holidays 0h
    #   + backup  2027-01-05T00:00Z to 2027-01-06T00:00Z
    #   + backup  2027-01-07T00:00Z to 2027-01-08T00:00Z
    #   + primary 2027-01-08T00:00Z to 2027-01-09T00:00Z

    """
  expect_run(text, "--now 2027-01-05T00:00Z --until 2027-01-10T00:00Z", 0, output)
}

test "a trainee's turn to be primary doesn't make them trade" with scenarios {
  text = """
    person ana Z
    person ben Z
    person cho Z
    primary ana 2027-01-04T00:00Z 2027-01-05T00:00Z
    backup ben 2027-01-04T00:00Z 2027-01-05T00:00Z
    carried ben 40
    carried cho 200
    trainee ben 2027-01-31
    """
  output = """
    primary ana 2027-01-04T00:00Z 2027-01-05T00:00Z
    backup ben 2027-01-04T00:00Z 2027-01-05T00:00Z
    primary ana 2027-01-05T00:00Z 2027-01-06T00:00Z
    backup ben 2027-01-05T00:00Z 2027-01-06T00:00Z

    # Changes as of 2027-01-05T00:00Z, on each person's own clock
    #
    # ana: burden 132 (was 66), nights 18h, holidays 0h
    #   + primary 2027-01-05T00:00Z to 2027-01-06T00:00Z
    #
    # ben: burden 106 (was 73), nights 18h, holidays 0h
    #   + backup  2027-01-05T00:00Z to 2027-01-06T00:00Z
    #
    # cho: burden 200 (was 200), nights 0h, holidays 0h
    #   no changes

    """
  expect_run(text, "--now 2027-01-05T00:00Z --until 2027-01-06T00:00Z", 0, output)
}

test "a trainee keeps a published turn as primary, but isn't offered a cut one" with scenarios {
  text = """
    person ana Z
    person ben Z
    person cho Z
    person dev Z
    primary dev 2027-01-04T00:00Z 2027-01-05T00:00Z
    primary ana 2027-01-05T00:00Z 2027-01-06T00:00Z
    backup ben 2027-01-04T00:00Z 2027-01-06T00:00Z
    away ana 2027-01-05
    carried cho 500
    trainee dev 2027-01-31
    """
  output = """
    primary dev 2027-01-04T00:00Z 2027-01-05T00:00Z
    backup ben 2027-01-04T00:00Z 2027-01-06T00:00Z
    primary cho 2027-01-05T00:00Z 2027-01-06T00:00Z

    # Changes as of 2027-01-04T00:00Z, on each person's own clock
    #
    # ana: burden 0 (was 66), nights 0h, holidays 0h
    #   - primary 2027-01-05T00:00Z to 2027-01-06T00:00Z (away)
    #
    # ben: burden 66 (was 66), nights 18h, holidays 0h
    #   no changes
    #
    # cho: burden 566 (was 500), nights 9h, holidays 0h
    #   + primary 2027-01-05T00:00Z to 2027-01-06T00:00Z (for ana)
    #
    # dev: burden 66 (was 66), nights 9h, holidays 0h
    #   no changes

    """
  expect_run(text, "--now 2027-01-04T00:00Z", 0, output)
}

test "training ends on the trainee's own clock, and doesn't divide a stretch" with scenarios {
  text = """
    person ana +09:00
    person ben Z
    person cho Z
    carried ben 300
    carried cho 400
    trainee ana 2027-01-05
    handover 2027-01-05T06:00Z 12h
    """
  output = """
    primary ben 2027-01-05T06:00Z 2027-01-05T18:00Z
    backup ana 2027-01-05T06:00Z 2027-01-05T18:00Z
    primary ana 2027-01-05T18:00Z 2027-01-06T06:00Z
    backup ben 2027-01-05T18:00Z 2027-01-06T06:00Z

    # Changes as of 2027-01-05T06:00Z, on each person's own clock
    #
    # ana: burden 49 (was 0), nights 9h, holidays 0h
    #   + backup  2027-01-05T15:00+09:00 to 2027-01-06T03:00+09:00
    #   + primary 2027-01-06T03:00+09:00 to 2027-01-06T15:00+09:00
    #
    # ben: burden 346 (was 300), nights 9h, holidays 0h
    #   + primary 2027-01-05T06:00Z to 2027-01-05T18:00Z
    #   + backup  2027-01-05T18:00Z to 2027-01-06T06:00Z
    #
    # cho: burden 400 (was 400), nights 0h, holidays 0h
    #   no changes

    """
  expect_run(text, "--now 2027-01-05T06:00Z --until 2027-01-06T06:00Z", 0, output)
}

test "someone is a trainee up to the TIME that's given, but not at it" with scenarios {
  text = """
    person ana Z
    person ben Z
    person cho Z
    person dev Z
    carried ben 10
    carried cho 300
    carried dev 400
    trainee ana 2027-01-05T01:15+01:00
    trainee ben 2027-01-05T01:00+01:00
    """
  output = """
    primary ben 2027-01-05T00:00Z 2027-01-06T00:00Z
    backup ana 2027-01-05T00:00Z 2027-01-06T00:00Z

    # Changes as of 2027-01-05T00:00Z, on each person's own clock
    #
    # ana: burden 33 (was 0), nights 9h, holidays 0h
    #   + backup  2027-01-05T00:00Z to 2027-01-06T00:00Z
    #
    # ben: burden 76 (was 10), nights 9h, holidays 0h
    #   + primary 2027-01-05T00:00Z to 2027-01-06T00:00Z
    #
    # cho: burden 300 (was 300), nights 0h, holidays 0h
    #   no changes
    #
    # dev: burden 400 (was 400), nights 0h, holidays 0h
    #   no changes

    """
  expect_run(text, "--now 2027-01-05T00:00Z --until 2027-01-06T00:00Z", 0, output)
}

test "a trainee is passed over even if someone else then goes over their limit" with scenarios {
  text = """
    person ana Z
    person ben Z
    person cho Z
    primary ana 2027-01-04T00:00Z 2027-01-05T00:00Z
    backup ben 2027-01-04T00:00Z 2027-01-05T00:00Z
    rest 1d 1d
    trainee cho 2027-01-31
    """
  output = """
    primary ana 2027-01-04T00:00Z 2027-01-05T00:00Z
    backup ben 2027-01-04T00:00Z 2027-01-05T00:00Z
    primary ben 2027-01-05T00:00Z 2027-01-06T00:00Z
    backup cho 2027-01-05T00:00Z 2027-01-06T00:00Z

    # Changes as of 2027-01-05T00:00Z, on each person's own clock
    #
    # ana: burden 66 (was 66), nights 9h, holidays 0h
    #   no changes
    #
    # ben: burden 99 (was 33), nights 18h, holidays 0h
    #   + primary 2027-01-05T00:00Z to 2027-01-06T00:00Z
    #   ! no rest 2027-01-04T00:00Z to 2027-01-06T00:00Z (48h on call)
    #
    # cho: burden 33 (was 0), nights 9h, holidays 0h
    #   + backup  2027-01-05T00:00Z to 2027-01-06T00:00Z

    """
  expect_run(text, "--now 2027-01-05T00:00Z --until 2027-01-06T00:00Z", 0, output)
}

test "a second trainee line for one person is refused" with scenarios {
  text = """
    person ana Z
    person ben Z
    person cho Z
    trainee cho 2027-01-31
    trainee cho 2027-02-28
    """
  expect_run(text, "--now 2027-01-05T00:00Z --until 2027-01-06T00:00Z", 2, "")
}

test "a trainee is primary if nobody else is free, and the backup isn't promoted" with scenarios {
  text = """
    person ana Z
    person ben Z
    person cho Z
    trainee cho 2027-01-31
    primary ana 2027-01-06T00:00Z 2027-01-08T00:00Z
    backup ben 2027-01-06T00:00Z 2027-01-08T00:00Z
    away ana 2027-01-06T12:00Z 2027-01-08T00:00Z
    away cho 2027-01-07
    """
  output = """
    primary ana 2027-01-06T00:00Z 2027-01-06T12:00Z
    backup ben 2027-01-06T00:00Z 2027-01-08T00:00Z
    primary cho 2027-01-06T12:00Z 2027-01-07T00:00Z
    gap primary 2027-01-07T00:00Z 2027-01-08T00:00Z

    # Changes as of 2027-01-06T00:00Z, on each person's own clock
    #
    # ana: burden 38 (was 132), nights 7h, holidays 0h
    #   - primary 2027-01-06T12:00Z to 2027-01-08T00:00Z (away)
    #
    # ben: burden 66 (was 66), nights 18h, holidays 0h
    #   no changes
    #
    # cho: burden 28 (was 0), nights 2h, holidays 0h
    #   + primary 2027-01-06T12:00Z to 2027-01-07T00:00Z (for ana)

    """
  expect_run(text, "--now 2027-01-06T00:00Z", 1, output)
}
