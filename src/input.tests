import unicode

const sample: [u8] = embed "../sample/spring.json"

// Returns the message for the sample with one mistake in it.
fn refusal(right: Str, wrong: Str) -> Text {
  _ = parse(sample.replace(right, wrong)) catch e { return "{e}" }
  "accepted"
}

test "names are replaced by what they stand for" {
  transfer = parse(sample).transfers[0]
  expect transfer.new_route.legs.map(leg => leg.fare) == [240, 250]
  expect transfer.old_route.calendar.holidays.size == 4
  expect transfer.new_route.calendar.holidays.size == 5
  expect transfer.passes.map(pass => pass.section.operator.refund.fee) == [220, 520]
}

test "an unknown name is reported with what used it" {
  expect refusal(`"City Bus": `, `"Town Bus": `)
    == `section Minato-Institute: there's no operator named "City Bus"`
  expect refusal(`"legs": []`, `"legs": ["Ferry"]`)
    == `employee G002: there's no section named "Ferry"`
  expect refusal(`"plant": `, `"works": `) == `employee G001: there's no calendar named "plant"`
}

test "a value that makes no sense is refused" {
  expect refusal(`"fare": 330`, `"fare": -1`)
    == `"sections.*.fare, line 16": must be 0 to 1000000000`
  expect refusal(`"fare": 330`, `"fare": 330.5`)
    == `"sections.*.fare, line 16": must be a whole number`
  expect refusal(`["Kawabe", "Plant"]`, `["Plant"]`)
    == `"sections.*.stops, line 28": must have at least two stops`
  expect refusal("2027-10-01", "2027-05-24") == `"period": must start and settle before it renews`
  expect refusal("2027-06-03", "2027-06-31")
    == `"employees[1].moves": must be a date, such as 2026-01-02`
  expect refusal("G002", "G001 ")
    == `"employees[1].id": can't be empty, or start or end with a space`
}

test "a misspelled field or a repeated name isn't passed over" {
  expect refusal("extra_days", "extra_day")
    == `"calendars.*": line 7: extra_day isn't allowed here. Did you mean extra_days?`
  expect refusal(`"Aoba-Kawabe": `, `"Aoba-Minato": `) == `"sections.*, line 22": appears twice`
}

test "a year's advance is accepted, and a far-off renewal isn't" {
  expect refusal("2027-10-01", "2028-04-01") == "accepted"
  expect refusal("2027-10-01", each("2028-05-01", "9999-12-31"))
    == `"period": must be shorter than 13 months`
}

test "a settlement can be on the first day of the advance, and no earlier" {
  expect refusal("2027-05-24", "2027-04-01") == "accepted"
  expect refusal("2027-05-24", each("2027-03-31", "2026-05-24"))
    == `"period": can't settle before it starts`
}

// An operator that no section uses.
fn refusal_of_exchange(terms: Str) -> Text {
  ferry = `"Ferry": {"refund": {"method": "months", "fee": 0}, "exchange": ` + terms + "}, "
  refusal(`"City Bus": `, ferry + `"City Bus": `)
}

test "exchange terms are optional, and reach each of the operator's sections" {
  terms = `"exchange": {"method": "round_trips", "fee": 10, "grace_days": 3, "within_days": 31}, `
  transfer = parse(sample.replace(`"City Bus": {`, `"City Bus": {` + terms)).transfers[0]
  expect transfer.new_route.legs[1].operator.exchange
    == ExchangeTerms { method: :round_trips, fee: 10, grace_days: 3, within_days: 31 }
  expect parse(sample).transfers[0].new_route.legs[1].operator.exchange is none
}

test "bad exchange terms are refused, even if nobody could use them" {
  expect refusal_of_exchange(`{"method": "ten_days", "fee": 0, "within_days": 1}`) == "accepted"

  (terms, reason) = each(
    (`{"method": "ten_days", "fee": 220}`, "within_days"),
    (`{"method": "ten_days", "fee": 220, "within_days": 0}`, "within_days"),
    (`{"method": "ten_days", "fee": 220, "within_days": 32}`, "within_days"),
    (`{"method": "ten_days", "fee": 220, "within_days": 7.5}`, "within_days"),
    (`{"method": "weeks", "fee": 220, "within_days": 7}`, "method"),
    (`{"method": "ten_days", "fee": -1, "within_days": 7}`, "fee"),
    (`{"method": "ten_days", "fee": 220, "grace_days": -1, "within_days": 7}`, "grace_days"),
    (`{"method": "ten_days", "fee": 220, "within_days": 7, "limit": 1}`, "isn't allowed"),
    ("null", "exchange"),
  )

  expect refusal_of_exchange(terms).contains(reason)
}

test "a counter is optional, and its calendar reaches each of the operator's sections" {
  transfer =
    parse(sample.replace(`"City Bus": {`, `"City Bus": {"counter": "plant", `)).transfers[0]
  expect transfer.passes[1].section.operator.counter == Frozen.of(transfer.new_route.calendar)
  expect transfer.new_route.legs[1].operator.counter == Frozen.of(transfer.new_route.calendar)
  expect transfer.new_route.legs[0].operator.counter is none
}

// An operator that no section uses.
fn refusal_of_counter(counter: Str) -> Text {
  ferry = `"Ferry": {"refund": {"method": "months", "fee": 0}, "counter": ` + counter + "}, "
  refusal(`"City Bus": `, ferry + `"City Bus": `)
}

test "a counter has to name a calendar, even if nobody could go to it" {
  expect refusal_of_counter(`"plant"`) == "accepted"
  expect refusal_of_counter(`"kiosk"`) == `operator Ferry: there's no calendar named "kiosk"`
  expect refusal_of_counter(`""`) == `operator Ferry: there's no calendar named ""`
  expect refusal_of_counter(each("null", "1", `{}`)).contains("counter")
}

test "a zero too few or too many, in any of the sample's fares or offers, is refused" {
  (name, entry) = each(json.decode<Document>(sample).sections.map((name, entry) => (name, entry)))
  amounts = [(`"fare": `, entry.fare)] + entry.offers.map(offer => (`"price": `, offer.price))
  (field, yen) = each(amounts)
  slipped = each(yen / 10, yen * 10)
  expect refusal("{field}{yen}", "{field}{slipped}").starts_with("section {name} offers")
}

// A section that nobody uses.
fn refusal_of_section(stops: [Text], fare: Int, offers: List<Offer>) -> Text {
  fields =
    "\"stops\": {json.encode(copy stops)}, \"fare\": {fare}, \"offers\": {json.encode(offers)}"
  refusal(`"sections": {`, `"sections": {"Extra": {"operator": "City Bus", ` + fields + "}, ")
}

type Fare = Int where 0 <= it <= 10_000
type Fares = Int where 0 <= it <= 200

// Each offer is a whole number of fares for each month, or a yen to either side of that.
test "a section is accepted just when every offer is 6 to 150 fares a month" (
  fare: Fare,
  drawn: List<(Months, Fares)>,
) {
  off_by = each(-1, 0, 1)
  offers = drawn.first_items(3)
    .map(((months, fares)) => Offer { months, price: max(months * fares * fare + off_by, 0) })
  is_likely = offers.all(offer => {
    offer.price / offer.months >= 6 * fare and offer.price.ceil_div(offer.months) <= 150 * fare
  })

  answer = refusal_of_section(["A", "B"], fare, offers)
  expect if is_likely { answer == "accepted" } else { answer.starts_with("section Extra offers") }
}

fn refusal_of_ids(first: Str, second: Str) -> Text {
  _ = parse(
    sample.replace(`"G001"`, json.quote(first)).replace(`"G002"`, json.quote(second))
  ) catch e {
    return "{e}"
  }

  "accepted"
}

fn char_at(code: Int) -> Char { Char.of(u32(code)) else panic("it isn't a surrogate") }

// Lists every character of the categories Cc and Cf.
fn hidden_chars() -> List<Char> {
  var chars = List<Char>()
  for category in ["Cc", "Cf"] {
    ranges = unicode.category_ranges(category) else panic("it's a category")
    for range in ranges.chunks(2) {
      for code in range[0]..=range[1] { chars.push(char_at(code)) }
    }
  }

  chars
}

test "no id has a control or format character, wherever it's put" {
  expect hidden_chars().size > 200
  for char in hidden_chars() {
    for id in ["{char}G001", "G0{char}01", "G001{char}"] {
      expect refusal_of_ids("G001", id).contains("id")
    }
  }
}

test "an id may have any character inside it that isn't a control or format one" (char: Char) {
  if not hidden_chars().has(char) { expect refusal_of_ids("G001", "G0{char}01") == "accepted" }
}

// NFKC turns each full-width form into its ordinary one.
test "two ids are one just when they differ by nothing but full-width forms" {
  wide = char_at(each(0xff00..=0xff5f))
  for code in 0x20..=0x7e {
    plain = char_at(code)
    is_same = unicode.nfkc("{wide}") == "{plain}"
    for (first, second) in [("G{plain}1", "G{wide}1"), ("G{wide}1", "Ｇ{plain}1")] {
      expect refusal_of_ids(first, second)
        == if is_same { "employee {second} is listed more than once" } else { "accepted" }
    }
  }
}

const spaces: List<Char> = [' ', '\u{a0}', '\u{2003}', '\u{3000}']

test "no stop is empty, or differs from another by what can't be seen" {
  var slips: List<Text> = [""]
  for space in spaces { slips.append(["{space}", "{space}Gate", "Gate{space}"]) }
  for char in hidden_chars() { slips.append(["{char}Gate", "Ga{char}te", "Gate{char}"]) }

  at = each(0..3)
  for slip in slips {
    var stops: List<Text> = ["Plant", "Dorm"]
    stops.insert(at, slip)
    expect refusal_of_section(stops, 200, []).starts_with("section Extra: the stop")
  }
}

test "a stop may have any character inside it that isn't a control or format one" (drawn: Char) {
  for char in [drawn] + spaces {
    if not hidden_chars().has(char) {
      expect refusal_of_section(["Plant", "North{char}Dorm"], 200, []) == "accepted"
    }
  }
}
