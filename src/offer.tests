import ./helpers { between, input_of }

const wednesday = between("2027-01-06T00:00Z", "2027-01-07T00:00Z")
const team = "person ana Z\nperson ben Z\nperson cho Z"

// Returns who is offered the stretch as primary, and how many hours of it they take. What each
// person carries is set so that they have these burdens, to within an hour, whatever their turns.
fn taker(text: Str, burdens: [Int], stretch: Span = wednesday) -> (Text, Int)? {
  var given = input_of(text)
  for id, load in given.policy.loads(given.people, given.calendar) {
    given.people[id].carried_hours = burdens[id] - load.weighted / 60
  }

  offer = try best_offer(Draft(given.people, given.policy, given.calendar), :primary, stretch)
  (given.people[offer.person].name, offer.parts.sum(part => part.length()) / 60)
}

test "the least burden comes first" { expect taker(team, [2, 1, 3]) == ("ben", 24) }

test "a tie goes to whoever the stretch weighs least on, and then by name" {
  morning = between("2027-01-06T09:00Z", "2027-01-06T12:00Z")
  expect taker("person ana -08:00\nperson ben Z", [0, 0], morning) == ("ben", 3)
  expect taker("{team}\nholiday 2027-01-06 ana ben", [0, 0, 0]) == ("cho", 24)
  expect taker(team, [0, 0, 0]) == ("ana", 24)
}

test "whoever is away, or is the backup, is passed over" {
  busy = "away ana 2027-01-06\nbackup ben 2027-01-06T00:00Z 2027-01-07T00:00Z"
  expect taker("{team}\n{busy}", [1, 2, 3]) == ("cho", 24)
  expect taker("{team}\n{busy}\nleaves cho 2027-01-05", [1, 2, 3]) is none
}

test "someone who is free for half of a stretch takes that much" {
  expect taker("{team}\naway ana 2027-01-06T06:00Z 2027-01-06T18:00Z", [1, 2, 3]) == ("ana", 12)
}

test "someone who is free for under half comes after those who are free for more" {
  away = "away ana 2027-01-06T06:00Z 2027-01-06T18:01Z"
  expect taker("{team}\n{away}", [1, 2, 3]) == ("ben", 24)
  expect taker("person ana Z\n{away}", [1]) == ("ana", 11)
}

const limited = "{team}\nrest 1d 1d"

test "someone who would be a minute over comes after someone who's free for just a minute" {
  duty = each("2027-01-05T00:00Z 2027-01-05T00:01Z", "2027-01-07T23:59Z 2027-01-08T00:00Z")
  others = "away ben 2027-01-06T00:01Z 2027-01-07T00:00Z\naway cho 2027-01-06"
  expect taker("{limited}\n{others}\nbackup ana {duty}", [1, 2, 3]) == ("ben", 0)
}

test "a spell that's a whole rest away doesn't count, however long it is" {
  duty = each("2027-01-01T00:00Z 2027-01-05T00:00Z", "2027-01-08T00:00Z 2027-01-12T00:00Z")
  expect taker("{limited}\nbackup ana {duty}", [1, 2, 3]) == ("ana", 24)
}

test "if everyone would be over, half the stretch counts first, then the excess, then the burden" {
  tired = """
    {limited}
    primary ana 2027-01-04T00:00Z 2027-01-06T00:00Z
    backup ben 2027-01-05T00:00Z 2027-01-06T00:00Z
    backup cho 2027-01-07T00:00Z 2027-01-08T00:00Z
    """
  expect taker(tired, [1, 2, 3]) == ("ben", 24)
  expect taker(tired, [1, 3, 2]) == ("cho", 24)
  expect taker("{tired}\naway cho 2027-01-06T00:00Z 2027-01-06T12:00Z", [1, 2, 3]) == ("cho", 12)
  expect taker("{tired}\naway cho 2027-01-06T00:00Z 2027-01-06T13:00Z", [1, 2, 3]) == ("ben", 24)
}

test "an absence inside a stretch can be a rest, and then each side is a spell of its own" {
  split = """
    {team}
    rest 1d 6h
    backup ana 2027-01-05T09:00Z 2027-01-06T00:00Z
    backup ana 2027-01-07T00:00Z 2027-01-07T15:00Z
    """
  expect taker("{split}\naway ana 2027-01-06T09:00Z 2027-01-06T15:00Z", [1, 2, 3]) == ("ana", 18)
  ends = each("08:59Z 2027-01-06T14:59Z", "09:01Z 2027-01-06T15:01Z", "08:00Z 2027-01-06T13:59Z")
  expect taker("{split}\naway ana 2027-01-06T{ends}", [1, 2, 3]) == ("ben", 24)
}

const training = "{team}\ntrainee ana 2027-01-31"

test "a trainee is passed over for primary, and the others keep their order" {
  expect taker(training, [0, 900, 901]) == ("ben", 24)
  expect taker(training, [0, 901, 900]) == ("cho", 24)
}

test "only a stretch's first minute says who's a trainee" {
  expect taker("{team}\ntrainee ana 2027-01-06T00:01Z", [1, 2, 3]) == ("ben", 24)
  expect taker("{team}\ntrainee ana 2027-01-06T00:00Z", [1, 2, 3]) == ("ana", 24)
}

test "a trainee comes after someone who would be over, and is free for just a minute" {
  others = """
    rest 1d 1d
    primary ben 2027-01-05T00:00Z 2027-01-06T00:00Z
    away ben 2027-01-06T00:01Z 2027-01-07T00:00Z
    away cho 2027-01-06
    """
  expect taker("{training}\n{others}", [1, 2, 3]) == ("ben", 0)
}

test "if only trainees are free, they're offered the stretch in the usual order" {
  trainees = "{training}\ntrainee ben 2027-01-31\naway cho 2027-01-06"
  expect taker(trainees, [2, 1, 0]) == ("ben", 24)
  tired = "rest 1d 1d\nbackup ben 2027-01-05T00:00Z 2027-01-06T00:00Z"
  expect taker("{trainees}\n{tired}", [2, 1, 0]) == ("ana", 24)
}
