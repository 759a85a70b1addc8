// How a limit changes the order of offers, and which spells are reported.
import server/scenarios
import ../main { expect_run }

test "someone who needs their rest is passed over, however light their burden" with scenarios {
  text = """
    rest 1d 1d
    person ana Z
    person ben Z
    person cho Z
    person dev Z
    person eve Z
    carried ben 500
    carried cho 600
    carried dev 700
    carried eve 800
    primary ana 2027-01-05T00:00Z 2027-01-06T00:00Z
    backup eve 2027-01-05T00:00Z 2027-01-06T00:00Z
    """
  output = """
    primary ana 2027-01-05T00:00Z 2027-01-06T00:00Z
    backup eve 2027-01-05T00:00Z 2027-01-06T00:00Z
    primary ben 2027-01-06T00:00Z 2027-01-07T00:00Z
    backup cho 2027-01-06T00:00Z 2027-01-07T00:00Z
    primary ana 2027-01-07T00:00Z 2027-01-08T00:00Z
    backup dev 2027-01-07T00:00Z 2027-01-08T00:00Z
    primary ben 2027-01-08T00:00Z 2027-01-09T00:00Z
    backup cho 2027-01-08T00:00Z 2027-01-09T00:00Z
    primary ana 2027-01-09T00:00Z 2027-01-10T00:00Z
    backup dev 2027-01-09T00:00Z 2027-01-10T00:00Z

    # Changes as of 2027-01-06T00:00Z, on each person's own clock
    #
    # ana: burden 198 (was 66), nights 27h, holidays 0h
    #   + primary 2027-01-07T00:00Z to 2027-01-08T00:00Z
    #   + primary 2027-01-09T00:00Z to 2027-01-10T00:00Z
    #
    # ben: burden 632 (was 500), nights 18h, holidays 0h
    #   + primary 2027-01-06T00:00Z to 2027-01-07T00:00Z
    #   + primary 2027-01-08T00:00Z to 2027-01-09T00:00Z
    #
    # cho: burden 666 (was 600), nights 18h, holidays 0h
    #   + backup  2027-01-06T00:00Z to 2027-01-07T00:00Z
    #   + backup  2027-01-08T00:00Z to 2027-01-09T00:00Z
    #
    # dev: burden 766 (was 700), nights 18h, holidays 0h
    #   + backup  2027-01-07T00:00Z to 2027-01-08T00:00Z
    #   + backup  2027-01-09T00:00Z to 2027-01-10T00:00Z
    #
    # eve: burden 833 (was 833), nights 9h, holidays 0h
    #   no changes

    """
  expect_run(text, "--now 2027-01-06T00:00Z --until 2027-01-10T00:00Z", 0, output)
}

test "a later published turn counts toward a spell, and one that was cut doesn't" with scenarios {
  text = """
    rest 1d 1d
    rest 4d 1d eve
    person ana Z
    person ben Z
    person cho Z
    person dev Z
    person eve Z
    carried cho 200
    carried dev 300
    primary dev 2027-01-06T00:00Z 2027-01-07T00:00Z
    primary ana 2027-01-07T00:00Z 2027-01-08T00:00Z
    primary ben 2027-01-08T00:00Z 2027-01-09T00:00Z
    backup eve 2027-01-06T00:00Z 2027-01-09T00:00Z
    away dev 2027-01-06
    away ben 2027-01-06
    away ana 2027-01-08
    primary ana 2027-01-09T00:00Z 2027-01-10T00:00Z
    away ben 2027-01-08
    away cho 2027-01-09
    """
  output = """
    primary cho 2027-01-06T00:00Z 2027-01-07T00:00Z
    backup eve 2027-01-06T00:00Z 2027-01-09T00:00Z
    primary ana 2027-01-07T00:00Z 2027-01-08T00:00Z
    primary cho 2027-01-08T00:00Z 2027-01-09T00:00Z
    primary ana 2027-01-09T00:00Z 2027-01-10T00:00Z
    backup ben 2027-01-09T00:00Z 2027-01-10T00:00Z

    # Changes as of 2027-01-06T00:00Z, on each person's own clock
    #
    # ana: burden 132 (was 132), nights 18h, holidays 0h
    #   no changes
    #
    # ben: burden 33 (was 66), nights 9h, holidays 0h
    #   - primary 2027-01-08T00:00Z to 2027-01-09T00:00Z (away)
    #   + backup  2027-01-09T00:00Z to 2027-01-10T00:00Z
    #
    # cho: burden 332 (was 200), nights 18h, holidays 0h
    #   + primary 2027-01-06T00:00Z to 2027-01-07T00:00Z (for dev)
    #   + primary 2027-01-08T00:00Z to 2027-01-09T00:00Z (for ben)
    #
    # dev: burden 300 (was 366), nights 0h, holidays 0h
    #   - primary 2027-01-06T00:00Z to 2027-01-07T00:00Z (away)
    #
    # eve: burden 99 (was 99), nights 27h, holidays 0h
    #   no changes

    """
  expect_run(text, "--now 2027-01-06T00:00Z", 0, output)
}

test "three people can't all rest, so each is told, and they still trade" with scenarios {
  text = """
    rest 1d 1d
    person ana +01:00
    person ben Z
    person cho Z
    carried ben 500
    carried cho 900
    """
  output = """
    primary ana 2027-01-06T00:00Z 2027-01-07T00:00Z
    backup ben 2027-01-06T00:00Z 2027-01-07T00:00Z
    primary cho 2027-01-07T00:00Z 2027-01-08T00:00Z
    backup ana 2027-01-07T00:00Z 2027-01-08T00:00Z
    primary ben 2027-01-08T00:00Z 2027-01-09T00:00Z
    backup cho 2027-01-08T00:00Z 2027-01-09T00:00Z
    primary ana 2027-01-09T00:00Z 2027-01-10T00:00Z
    backup ben 2027-01-09T00:00Z 2027-01-10T00:00Z

    # Changes as of 2027-01-06T00:00Z, on each person's own clock
    #
    # ana: burden 165 (was 0), nights 27h, holidays 0h
    #   + primary 2027-01-06T01:00+01:00 to 2027-01-07T01:00+01:00
    #   + backup  2027-01-07T01:00+01:00 to 2027-01-08T01:00+01:00
    #   + primary 2027-01-09T01:00+01:00 to 2027-01-10T01:00+01:00
    #   ! no rest 2027-01-06T01:00+01:00 to 2027-01-08T01:00+01:00 (48h on call)
    #
    # ben: burden 632 (was 500), nights 27h, holidays 0h
    #   + backup  2027-01-06T00:00Z to 2027-01-07T00:00Z
    #   + primary 2027-01-08T00:00Z to 2027-01-09T00:00Z
    #   + backup  2027-01-09T00:00Z to 2027-01-10T00:00Z
    #   ! no rest 2027-01-08T00:00Z to 2027-01-10T00:00Z (48h on call)
    #
    # cho: burden 999 (was 900), nights 18h, holidays 0h
    #   + primary 2027-01-07T00:00Z to 2027-01-08T00:00Z
    #   + backup  2027-01-08T00:00Z to 2027-01-09T00:00Z
    #   ! no rest 2027-01-07T00:00Z to 2027-01-09T00:00Z (48h on call)

    """
  expect_run(text, "--now 2027-01-06T00:00Z --until 2027-01-10T00:00Z", 0, output)
}

test "short breaks don't end a spell, and a personal limit replaces the general one"
    with scenarios {
  text = """
    handover 2027-01-06T00:00Z 8h
    rest 16h 12h
    person ana Z
    person ben Z
    person cho Z
    carried ben 500
    rest 2d 1h cho
    primary ana 2027-01-05T08:00Z 2027-01-05T16:00Z
    primary ben 2027-01-05T16:00Z 2027-01-06T00:00Z
    backup cho 2027-01-05T08:00Z 2027-01-07T08:00Z
    """
  output = """
    primary ana 2027-01-05T08:00Z 2027-01-05T16:00Z
    backup cho 2027-01-05T08:00Z 2027-01-07T08:00Z
    primary ben 2027-01-05T16:00Z 2027-01-06T00:00Z
    primary ana 2027-01-06T00:00Z 2027-01-06T08:00Z
    primary ben 2027-01-06T08:00Z 2027-01-06T16:00Z
    primary ana 2027-01-06T16:00Z 2027-01-07T00:00Z
    primary ben 2027-01-07T00:00Z 2027-01-07T08:00Z

    # Changes as of 2027-01-06T00:00Z, on each person's own clock
    #
    # ana: burden 66 (was 16), nights 9h, holidays 0h
    #   + primary 2027-01-06T00:00Z to 2027-01-06T08:00Z
    #   + primary 2027-01-06T16:00Z to 2027-01-07T00:00Z
    #   ! no rest 2027-01-05T08:00Z to 2027-01-07T00:00Z (24h on call)
    #
    # ben: burden 566 (was 520), nights 9h, holidays 0h
    #   + primary 2027-01-06T08:00Z to 2027-01-06T16:00Z
    #   + primary 2027-01-07T00:00Z to 2027-01-07T08:00Z
    #   ! no rest 2027-01-05T16:00Z to 2027-01-07T08:00Z (24h on call)
    #
    # cho: burden 66 (was 66), nights 18h, holidays 0h
    #   no changes

    """
  expect_run(text, "--now 2027-01-06T00:00Z", 0, output)
}

test "a spell is reported whole if it ends after now, even with no changes" with scenarios {
  text = """
    rest 1d 12h
    person ana Z
    person ben Z
    person cho +05:30
    carried ben 900
    primary ben 2027-01-01T00:00Z 2027-01-04T00:00Z
    primary ana 2027-01-04T00:00Z 2027-01-06T00:00Z
    backup ana 2027-01-01T00:00Z 2027-01-03T00:00Z
    backup cho 2027-01-03T00:00Z 2027-01-07T00:00Z
    away ben 2027-01-06T00:00Z 2027-01-06T17:15Z
    """
  output = """
    primary ben 2027-01-01T00:00Z 2027-01-04T00:00Z
    backup ana 2027-01-01T00:00Z 2027-01-03T00:00Z
    backup cho 2027-01-03T00:00Z 2027-01-07T00:00Z
    primary ana 2027-01-04T00:00Z 2027-01-06T00:00Z
    primary ana 2027-01-06T00:00Z 2027-01-06T17:15Z
    primary ben 2027-01-06T17:15Z 2027-01-07T00:00Z

    # Changes as of 2027-01-06T00:00Z, on each person's own clock
    #
    # ana: burden 247 (was 198), nights 43h, holidays 0h
    #   + primary 2027-01-06T00:00Z to 2027-01-06T17:15Z
    #   ! no rest 2027-01-04T00:00Z to 2027-01-06T17:15Z (66h on call)
    #
    # ben: burden 1116 (was 1098), nights 29h, holidays 0h
    #   + primary 2027-01-06T17:15Z to 2027-01-07T00:00Z
    #
    # cho: burden 132 (was 132), nights 36h, holidays 0h
    #   no changes
    #   ! no rest 2027-01-03T05:30+05:30 to 2027-01-07T05:30+05:30 (96h on call)

    """
  expect_run(text, "--now 2027-01-06T00:00Z", 0, output)
}

test "a limit that's shorter than the handover interval is refused" with scenarios {
  text = """
    handover 2027-01-04T09:00Z 7d
    rest 6d 1d
    person ana Z
    person ben Z
    """
  expect_run(text, "--now 2027-01-06T00:00Z --until 2027-01-11T00:00Z", 2, "")
}
