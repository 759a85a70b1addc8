import ./helpers { at }
import ./minutes { all_time }

fn take_day_off(edit member: Person, date: Str) {
  day = minutes.parse_day(date) else panic("that's a date")
  member.mark(:date(day.from), :date(day.to), :away)
}

fn until_forever(text: Str) -> Span { Span { from: at(text), to: all_time.to } }

test "a day off runs from midnight to midnight on the person's own clock" {
  var mei = Person("mei", 9 * 60)
  take_day_off(edit mei, "2027-01-11")
  expect mei.status_at(at("2027-01-10T14:59Z")) == :free
  expect mei.status_at(at("2027-01-10T15:00Z")) == :away
  expect mei.status_end(until_forever("2027-01-10T15:00Z")) == at("2027-01-11T15:00Z")
  expect mei.status_at(at("2027-01-11T15:00Z")) == :free
}

test "a day off has 25 hours when the clock goes back" {
  var ana = Person("ana", 120)
  ana.offsets.set(until_forever("2027-10-31T01:00Z"), 60)
  take_day_off(edit ana, "2027-10-31")
  around = at("2027-10-29T00:00Z")
  expect List.filled_by(100, hour => ana.status_at(around + hour * 60)).count(s => s == :away) == 25
}

test "someone who has left isn't just away" {
  var ana = Person("ana", 0)
  take_day_off(edit ana, "2027-01-11")
  ana.mark(:time(at("2027-01-11T12:00Z")), :time(all_time.to), :left)
  expect ana.status_at(at("2027-01-11T11:59Z")) == :away
  expect ana.status_at(at("2027-01-11T12:00Z")) == :left
}

test "a day off that the clock skips takes no time" {
  var sina = Person("sina", -10 * 60)
  sina.offsets.set(until_forever("2011-12-30T10:00Z"), 14 * 60)
  take_day_off(edit sina, "2011-12-30")
  expect sina.status_once_joined.run_end(all_time) == all_time.to
    and sina.status_at(all_time.from) == :free
}
