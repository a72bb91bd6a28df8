import ./helpers { crossings, days_of, year }

// The verdicts on the first ten days of the year: Y qualifies, n doesn't, and ? is uncertain.
fn first_days(rule: Rule, diary: Str, documents: Str) -> Text {
  in_diary = days_of(crossings(diary))
  in_documents = days_of(crossings(documents))
  List.filled_by(10, at => letter(rule.judge(in_diary[at], in_documents[at]))).join("")
}

table letter(verdict: Verdict) -> Text {
  :qualifying    => "Y"
  :uncertain     => "?"
  :nonqualifying => "n"
}

fn rule(region: Region, presence: Presence) -> Rule { Rule { region, presence, threshold: 330 } }

fn visit(code: Str) -> Text {
  "01-03 leaves PT, 01-03 enters {code}, 01-06 leaves {code}, 01-07 enters PT"
}

test "each way of counting treats the days of travel differently" {
  trip = visit("US")
  expect first_days(rule(:abroad, :whole_day), trip, trip) == "YYnnnnnYYY"
  expect first_days(rule(:abroad, :at_midnight), trip, trip) == "YYnnnnYYYY"
  expect first_days(rule(:abroad, :any_part), trip, trip) == "YYYnnnYYYY"
  expect first_days(rule(:country(:united_states), :whole_day), trip, trip) == "nnnYYnnnnn"
  expect first_days(rule(:country(:united_states), :at_midnight), trip, trip) == "nnYYYnnnnn"
  expect first_days(rule(:country(:united_states), :any_part), trip, trip) == "nnYYYYnnnn"
}

test "a night between two foreign countries is abroad only if the adviser allows it" {
  trip = visit("ES")
  strict = rule(:abroad, :whole_day)
  lenient = Rule { ..strict, allows_overnight: true }
  expect first_days(strict, trip, trip) == "YYYYYnnYYY"
  expect first_days(lenient, trip, trip) == "YYYYYYYYYY"
  expect first_days(lenient, visit("US"), visit("US")) == "YYnnnnnYYY"

  slow = trip.replace("01-07", "01-08")
  expect first_days(lenient, slow, slow) == "YYYYYnnnYY"
}

test "a territory or the open sea isn't abroad" {
  code = each("PR", "GU", "XZ")
  expect first_days(rule(:abroad, :whole_day), visit(code), visit(code)) == "YYnnnnnYYY"
}

test "a disagreement is uncertain only on the days that it would change" {
  later = visit("US").replace("01-03", "01-05")
  expect first_days(rule(:abroad, :whole_day), visit("US"), later) == "YY??nnnYYY"
  expect first_days(rule(:abroad, :any_part), visit("ES"), "") == "YYYYYYYYYY"
  expect first_days(rule(:country(:portugal), :any_part), visit("ES"), "") == "YYY???YYYY"
}

test "the diary can't supply a return that the documents lack" {
  out = "01-03 leaves PT, 01-03 enters US"
  expect first_days(rule(:abroad, :whole_day), visit("US"), out) == "YY????????"
}

test "a threshold is met at its own number, by certain days alone" {
  expect Tally { qualifying: 330, uncertain: 0, nonqualifying: 35 }.outcome(330) == :met
  expect Tally { qualifying: 329, uncertain: 36, nonqualifying: 0 }.outcome(330) == :undecided
  expect Tally { qualifying: 329, uncertain: 1, nonqualifying: 35 }.outcome(330) == :undecided
  expect Tally { qualifying: 328, uncertain: 1, nonqualifying: 36 }.outcome(330) == :not_met
}

test "a night beside stopovers is uncertain where their order could change the day" {
  lenient = Rule { ..rule(:abroad, :whole_day), allows_overnight: true }
  stops = "01-03 enters PR, 01-03 leaves PR, 01-03 enters ES, 01-03 leaves ES"
  before = "01-03 leaves PT, {stops}, 01-04 enters FR, 01-20 leaves FR, 01-20 enters PT"
  after = "01-02 leaves PT, {stops}, 01-03 enters FR, 01-20 leaves FR, 01-20 enters PT"
  (trip, by, expected) = each(
    (before, lenient, "YYn?YYYYYY"),
    (after, lenient, "Y?nYYYYYYY"),
    (before, Rule { ..lenient, presence: :at_midnight }, "YY?YYYYYYY"),
    (before, Rule { ..lenient, presence: :any_part }, "YYYYYYYYYY"),
    (before, Rule { ..lenient, allows_overnight: false }, "YYnnYYYYYY"),
    (before.replace("PR", "GB"), lenient, "YYYYYYYYYY"),
    (before.replace("ES", "US"), lenient, "YYnnYYYYYY"),
    (before.replace("01-04", "01-05"), lenient, "YYnnnYYYYY"),
  )
  expect first_days(by, trip, trip) == expected
}

test "a lone stopover fixes where the night's journey began" {
  lenient = Rule { ..rule(:abroad, :whole_day), allows_overnight: true }
  trip = "01-01 leaves PT, 01-01 enters US, 01-03 leaves US, 01-03 enters CA, 01-03 leaves CA, 01-04 enters PT"
  expect first_days(lenient, trip, trip) == "nnnYYYYYYY"
}

// She truly flew overnight to America, and the flight from there to Portugal is a day late.
test "a night that ends on a broken day isn't taken to end at the arrival that fits best" {
  lenient = Rule { ..rule(:abroad, :whole_day), allows_overnight: true }
  trip = "01-03 leaves PT, 01-04 enters US, 01-04 leaves PT, 01-04 enters ES, 01-05 leaves US, 01-05 enters PT"
  expect first_days(lenient, trip, trip) == "YY??nYYYYY"
}
