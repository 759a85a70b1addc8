// What a turn weighs, and who gets it as a result.
import server/scenarios
import ../main { expect_run }

test "the team's own night, weights and holidays decide who gets a stretch" with scenarios {
  text = """
    person ana +09:00
    person ben Z
    person cho -08:00
    night 23:00 06:00
    weight night 3
    weight holiday 5
    weight primary 4
    holiday 2027-01-06 ana ben
    """
  output = """
    primary cho 2027-01-06T00:00Z 2027-01-07T00:00Z
    backup ana 2027-01-06T00:00Z 2027-01-07T00:00Z

    # Changes as of 2027-01-06T00:00Z, on each person's own clock
    #
    # ana: burden 106 (was 0), nights 7h, holidays 15h
    #   + backup  2027-01-06T09:00+09:00 to 2027-01-07T09:00+09:00
    #
    # ben: burden 0 (was 0), nights 0h, holidays 0h
    #   no changes
    #
    # cho: burden 152 (was 0), nights 7h, holidays 0h
    #   + primary 2027-01-05T16:00-08:00 to 2027-01-06T16:00-08:00

    """
  expect_run(text, "--now 2027-01-06T00:00Z --until 2027-01-07T00:00Z", 0, output)
}
