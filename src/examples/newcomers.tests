// When a newcomer starts, and with what head start.
import server/scenarios
import ../main { expect_run }

test "a newcomer's turn is cut until they join, and they start level" with scenarios {
  text = """
    person ana Z
    person ben Z
    person cho Z
    person old Z
    person new +01:00
    joins new 2027-01-07
    away new 2027-01-06
    carried ana 100
    carried ben 101
    carried cho 150
    carried old 9000
    leaves old 2027-01-05
    away cho 2027-01-06 2027-01-07
    primary new 2027-01-06T00:00Z 2027-01-08T00:00Z
    backup ben 2027-01-06T00:00Z 2027-01-08T00:00Z
    """
  output = """
    primary ana 2027-01-06T00:00Z 2027-01-06T23:00Z
    backup ben 2027-01-06T00:00Z 2027-01-08T00:00Z
    primary new 2027-01-06T23:00Z 2027-01-08T00:00Z
    primary cho 2027-01-08T00:00Z 2027-01-09T00:00Z
    backup ana 2027-01-08T00:00Z 2027-01-09T00:00Z

    # Changes as of 2027-01-06T00:00Z, on each person's own clock
    #
    # ana: burden 195 (was 100), nights 17h, holidays 0h
    #   + primary 2027-01-06T00:00Z to 2027-01-06T23:00Z (for new)
    #   + backup  2027-01-08T00:00Z to 2027-01-09T00:00Z
    #
    # ben: burden 167 (was 167), nights 18h, holidays 0h
    #   no changes
    #
    # cho: burden 216 (was 150), nights 9h, holidays 0h
    #   + primary 2027-01-08T00:00Z to 2027-01-09T00:00Z
    #
    # new: burden 218 (was 259), nights 10h, holidays 0h
    #   - primary 2027-01-06T01:00+01:00 to 2027-01-07T00:00+01:00 (not yet joined)
    #
    # old: burden 9000 (was 9000), nights 0h, holidays 0h
    #   no changes

    """
  expect_run(text, "--now 2027-01-06T00:00Z --until 2027-01-09T00:00Z", 0, output)
}

test "each newcomer's head start is from the calendar as it's filled" with scenarios {
  text = """
    person ana Z
    person ben Z
    person cho Z
    person dev Z
    person eve Z
    joins cho 2027-01-08
    joins dev 2027-01-09T00:00Z
    joins eve 2027-01-09
    carried eve 40
    carried ben 1
    rest 2d 1d
    """
  output = """
    primary ana 2027-01-06T00:00Z 2027-01-07T00:00Z
    backup ben 2027-01-06T00:00Z 2027-01-07T00:00Z
    primary ben 2027-01-07T00:00Z 2027-01-08T00:00Z
    backup ana 2027-01-07T00:00Z 2027-01-08T00:00Z
    primary cho 2027-01-08T00:00Z 2027-01-09T00:00Z
    backup ana 2027-01-08T00:00Z 2027-01-09T00:00Z
    primary dev 2027-01-09T00:00Z 2027-01-10T00:00Z
    backup ben 2027-01-09T00:00Z 2027-01-10T00:00Z
    primary ana 2027-01-10T00:00Z 2027-01-11T00:00Z
    backup ben 2027-01-10T00:00Z 2027-01-11T00:00Z

    # Changes as of 2027-01-06T00:00Z, on each person's own clock
    #
    # ana: burden 198 (was 0), nights 36h, holidays 0h
    #   + primary 2027-01-06T00:00Z to 2027-01-07T00:00Z
    #   + backup  2027-01-07T00:00Z to 2027-01-09T00:00Z
    #   + primary 2027-01-10T00:00Z to 2027-01-11T00:00Z
    #   ! no rest 2027-01-06T00:00Z to 2027-01-09T00:00Z (72h on call)
    #
    # ben: burden 166 (was 1), nights 36h, holidays 0h
    #   + backup  2027-01-06T00:00Z to 2027-01-07T00:00Z
    #   + primary 2027-01-07T00:00Z to 2027-01-08T00:00Z
    #   + backup  2027-01-09T00:00Z to 2027-01-11T00:00Z
    #
    # cho: burden 165 (was 0), nights 9h, holidays 0h
    #   + primary 2027-01-08T00:00Z to 2027-01-09T00:00Z
    #
    # dev: burden 198 (was 0), nights 9h, holidays 0h
    #   + primary 2027-01-09T00:00Z to 2027-01-10T00:00Z
    #
    # eve: burden 172 (was 40), nights 0h, holidays 0h
    #   no changes

    """
  expect_run(text, "--now 2027-01-06T00:00Z --until 2027-01-11T00:00Z", 0, output)
}
