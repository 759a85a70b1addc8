import ./helpers { input_of }

// Returns the first person's weighted hours, night hours and holiday hours.
fn hours(text: Str) -> (Int, Int, Int) {
  given = input_of(text)
  load = given.policy.loads(given.people, given.calendar)[0]
  (load.weighted / 60, load.nights / 60, load.holidays / 60)
}

const morning = "backup ana 2027-01-06T09:00Z 2027-01-06T12:00Z"
const whole_day = "ana 2027-01-06T00:00Z 2027-01-07T00:00Z"

test "the same hours are day for one person and night for another" {
  expect hours("person ana +01:00\n{morning}") == (3, 0, 0)
  expect hours("person ana -08:00\n{morning}") == (6, 3, 0)
}

test "the weights multiply" {
  expect hours("person ana Z\nbackup {whole_day}") == (15 + 9 * 2, 9, 0)
  expect hours("person ana Z\nprimary {whole_day}\nholiday 2027-01-06") == (15 * 4 + 9 * 8, 9, 24)
  expect hours("""
    person ana Z
    primary {whole_day}
    holiday 2027-01-06
    night 01:00 05:00
    weight night 3
    weight holiday 5
    weight primary 7
    """)
    == ((20 + 4 * 3) * 5 * 7, 4, 24)
}

test "a holiday is a local day, and only for those who are named" {
  team = "person ana +09:00\nperson ben Z\nbackup {whole_day}"
  expect hours("{team}\nholiday 2027-01-07 ben ana").2 == 9
  expect hours("{team}\nholiday 2027-01-07 ben").2 == 0
}

test "a night is an hour shorter or longer when the clock changes" {
  turn = "person ana +01:00\nbackup ana 2027-03-27T12:00Z 2027-03-28T12:00Z"
  expect hours("{turn}\nclock ana 2027-03-28T01:00Z +02:00").1 == 8
  expect hours("{turn}\nclock ana 2027-03-28T01:00Z Z").1 == 10
}

test "burden that was carried before counts too" {
  expect hours("person ana Z\ncarried ana 40\n{morning}") == (43, 0, 0)
}
