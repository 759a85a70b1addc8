// When a handover moves, and when it stays.
import server/scenarios
import ../main { expect_run }

test "a handover that's soon after now stays, even if an hour before it is cut out" with scenarios {
  text = """
    person ana Z
    person ben Z
    person cho Z
    person dev Z
    primary ana 2027-01-06T00:00Z 2027-01-07T00:00Z
    backup dev 2027-01-06T00:00Z 2027-01-08T00:00Z
    primary cho 2027-01-07T00:00Z 2027-01-08T00:00Z
    carried ben 70
    away cho 2027-01-07
    away dev 2027-01-07
    away dev 2027-01-06T21:00Z 2027-01-06T22:00Z
    carried cho 500
    """
  output = """
    primary ana 2027-01-06T00:00Z 2027-01-07T00:00Z
    backup dev 2027-01-06T00:00Z 2027-01-06T21:00Z
    backup ben 2027-01-06T21:00Z 2027-01-06T22:00Z
    backup dev 2027-01-06T22:00Z 2027-01-07T00:00Z
    primary ben 2027-01-07T00:00Z 2027-01-08T00:00Z
    backup ana 2027-01-07T00:00Z 2027-01-08T00:00Z

    # Changes as of 2027-01-06T20:00Z, on each person's own clock
    #
    # ana: burden 99 (was 66), nights 18h, holidays 0h
    #   + backup  2027-01-07T00:00Z to 2027-01-08T00:00Z (for dev)
    #
    # ben: burden 137 (was 70), nights 9h, holidays 0h
    #   + backup  2027-01-06T21:00Z to 2027-01-06T22:00Z (for dev)
    #   + primary 2027-01-07T00:00Z to 2027-01-08T00:00Z (for cho)
    #
    # cho: burden 500 (was 566), nights 0h, holidays 0h
    #   - primary 2027-01-07T00:00Z to 2027-01-08T00:00Z (away)
    #
    # dev: burden 32 (was 66), nights 9h, holidays 0h
    #   - backup  2027-01-06T21:00Z to 2027-01-06T22:00Z (away)
    #   - backup  2027-01-07T00:00Z to 2027-01-08T00:00Z (away)

    """
  expect_run(text, "--now 2027-01-06T20:00Z", 0, output)
}

test "a handover stays if moving it would put people over their limit" with scenarios {
  text = """
    person ana Z
    person ben Z
    person cho Z
    person dev Z
    person eve Z
    person fay Z
    rest 7d 2d
    handover 2027-01-04T09:00Z 7d
    """
  output = """
    primary ana 2027-01-10T09:00Z 2027-01-11T09:00Z
    backup ben 2027-01-10T09:00Z 2027-01-11T09:00Z
    primary cho 2027-01-11T09:00Z 2027-01-18T09:00Z
    backup dev 2027-01-11T09:00Z 2027-01-18T09:00Z

    # Changes as of 2027-01-10T09:00Z, on each person's own clock
    #
    # ana: burden 66 (was 0), nights 9h, holidays 0h
    #   + primary 2027-01-10T09:00Z to 2027-01-11T09:00Z
    #
    # ben: burden 33 (was 0), nights 9h, holidays 0h
    #   + backup  2027-01-10T09:00Z to 2027-01-11T09:00Z
    #
    # cho: burden 462 (was 0), nights 63h, holidays 0h
    #   + primary 2027-01-11T09:00Z to 2027-01-18T09:00Z
    #
    # dev: burden 231 (was 0), nights 63h, holidays 0h
    #   + backup  2027-01-11T09:00Z to 2027-01-18T09:00Z
    #
    # eve: burden 0 (was 0), nights 0h, holidays 0h
    #   no changes
    #
    # fay: burden 0 (was 0), nights 0h, holidays 0h
    #   no changes

    """
  expect_run(text, "--now 2027-01-10T09:00Z --until 2027-01-18T09:00Z", 0, output)
}

test "handovers move from early to late, for as long as the shortest limit allows" with scenarios {
  text = """
    person ana Z
    person ben Z
    person cho Z
    person dev Z
    rest 14d 2d
    rest 8d 2d dev
    handover 2027-01-04T09:00Z 7d
    """
  output = """
    primary ana 2027-01-10T09:00Z 2027-01-18T09:00Z
    backup ben 2027-01-10T09:00Z 2027-01-18T09:00Z
    primary cho 2027-01-18T09:00Z 2027-01-19T09:00Z
    backup dev 2027-01-18T09:00Z 2027-01-19T09:00Z

    # Changes as of 2027-01-10T09:00Z, on each person's own clock
    #
    # ana: burden 528 (was 0), nights 72h, holidays 0h
    #   + primary 2027-01-10T09:00Z to 2027-01-18T09:00Z
    #
    # ben: burden 264 (was 0), nights 72h, holidays 0h
    #   + backup  2027-01-10T09:00Z to 2027-01-18T09:00Z
    #
    # cho: burden 66 (was 0), nights 9h, holidays 0h
    #   + primary 2027-01-18T09:00Z to 2027-01-19T09:00Z
    #
    # dev: burden 33 (was 0), nights 9h, holidays 0h
    #   + backup  2027-01-18T09:00Z to 2027-01-19T09:00Z

    """
  expect_run(text, "--now 2027-01-10T09:00Z --until 2027-01-19T09:00Z", 0, output)
}

test "a handover that's soon after now moves to the start of a stretch that it cuts"
    with scenarios {
  text = """
    person ana Z
    person ben Z
    person cho Z
    person dev Z
    carried dev 10
    primary ana 2027-01-06T00:00Z 2027-01-08T00:00Z
    backup ben 2027-01-06T00:00Z 2027-01-08T00:00Z
    away ana 2027-01-06T22:00Z 2027-01-08T00:00Z
    away cho 2027-01-07T20:00Z 2027-01-08T00:00Z
    """
  output = """
    primary ana 2027-01-06T00:00Z 2027-01-06T22:00Z
    backup ben 2027-01-06T00:00Z 2027-01-08T00:00Z
    primary cho 2027-01-06T22:00Z 2027-01-07T20:00Z
    primary dev 2027-01-07T20:00Z 2027-01-08T00:00Z

    # Changes as of 2027-01-06T20:00Z, on each person's own clock
    #
    # ana: burden 58 (was 132), nights 7h, holidays 0h
    #   - primary 2027-01-06T22:00Z to 2027-01-08T00:00Z (away)
    #
    # ben: burden 66 (was 66), nights 18h, holidays 0h
    #   no changes
    #
    # cho: burden 62 (was 0), nights 9h, holidays 0h
    #   + primary 2027-01-06T22:00Z to 2027-01-07T20:00Z (for ana)
    #
    # dev: burden 22 (was 10), nights 2h, holidays 0h
    #   + primary 2027-01-07T20:00Z to 2027-01-08T00:00Z (for ana)

    """
  expect_run(text, "--now 2027-01-06T20:00Z", 0, output)
}
