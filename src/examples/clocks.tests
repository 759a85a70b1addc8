// How a person's clock changes, and which `clock` lines are refused.
import server/scenarios { run_command, write_file }
import ../main { refusal, with_tool }

test "a clock line that would take effect before one for an earlier day is refused" with scenarios {
  text = """
    person ana Z
    person ben Z
    clock ana 2027-03-10T22:00+04:00 +04:00
    clock ana 2027-03-11 +11:00
    away ana 2027-04-05
    """
  message = "this clock line takes effect before the one at team.txt:3, which is for an earlier day"
  with_tool(() => {
    write_file("team.txt", text)
    expect run_command("team.txt --now 2027-04-04T00:00Z --until 2027-04-06T00:00Z")
      == refusal("team.txt:4: {message}, so give a TIME for each")
  })
}

test "two clock lines with the same DATE are refused" with scenarios {
  text = """
    person ana Z
    person ben Z
    clock ana 2027-03-11 +04:00
    clock ana 2027-03-11 +11:00
    """
  message = "this clock line has the same DATE as the one at team.txt:3"
  with_tool(() => {
    write_file("team.txt", text)
    expect run_command("team.txt --now 2027-04-04T00:00Z --until 2027-04-05T00:00Z")
      == refusal("team.txt:4: {message}, so give a TIME for each")
  })
}
