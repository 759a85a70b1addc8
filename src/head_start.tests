import ./burden { figures }
import ./helpers { between, input_of }
import ./repair

// Returns each person's burden in hours, by the calendar as it's given.
fn burdens(text: Str) -> List<Int> {
  given = input_of(text)
  figures(given.policy, given.people, given.calendar).map(theirs => theirs.burden / 60)
}

const team = "person ana Z\nperson ben Z\nperson new Z\ncarried ana 10\ncarried ben 21"
const joins = "joins new 2027-01-06T12:00Z"

test "a head start is the others' mean, rounded down, on top of what's carried" {
  expect burdens("{team}\n{joins}") == [10, 21, 15]
  expect burdens("{team}\n{joins}\ncarried new 100") == [10, 21, 115]
}

test "only the duty before joining counts toward it" {
  expect burdens("{team}\n{joins}\nprimary ana 2027-01-06T09:00Z 2027-01-06T20:00Z") == [32, 21, 18]
}

test "someone who's away counts, and someone who has just left doesn't" {
  expect burdens("{team}\n{joins}\naway ben 2027-01-06")[2] == 15
  expect burdens("{team}\n{joins}\nleaves ben 2027-01-06T12:01Z")[2] == 15
  expect burdens("{team}\n{joins}\nleaves ben 2027-01-06T12:00Z")[2] == 10
}

test "an earlier newcomer counts with their head start, and one who joins with them doesn't" {
  expect burdens("{team}\n{joins}\njoins ben 2027-01-06T11:59Z") == [10, 31, 20]
  expect burdens("{team}\n{joins}\njoins ben 2027-01-06T12:00Z") == [10, 31, 10]
}

test "with nobody else there's no head start" {
  expect burdens("person new Z\ncarried new 7\n{joins}") == [7]
}

test "there's a head start on the first date there is, and on the last" {
  first = each("0001-01-01", "9998-12-31")
  expect burdens(
    "person ana Z\ncarried ana 9\nperson new {each("-23:59", "+23:59")}\njoins new {first}"
  ) == [9, 9]
}

test "a large team's burdens may add up to more than an Int holds" {
  // Each newcomer replaces the last and carries a trillion more, and then 400 join the last one.
  var text = "person zoe Z\njoins zoe 2030-01-01\n"
  for id in 0..800 {
    text.add("person p{id} Z\njoins p{id} {minutes.format(min(id, 400))}\n")
    if id < 400 { text.add("carried p{id} 1000000000000\n") }
    if id < 399 { text.add("leaves p{id} {minutes.format(id + 2)}\n") }
  }

  expect burdens(text).last() == 400_000_000_000_000
}

test "one of six who joins on July 1 has half a year's nights" {
  people = List.filled_by(6, id => "person p{id} Z").join("\n")
  given = input_of("{people}\njoins p5 2027-07-01")
  calendar = repair.repair(given, between("2027-01-01T00:00Z", "2028-01-01T00:00Z"))
  nights = figures(given.policy, given.people, calendar).map(theirs => theirs.nights / 60)
  expect nights == [1206, 1206, 1197, 1206, 1206, 549]
}
