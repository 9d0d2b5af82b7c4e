// Builds input files for the command's tests, as changes to sample/spring.json.
import json

pub const sample: Str = embed "../sample/spring.json"

// The sample, with these employees in place of its own, and with four more of Bay Rail's sections.
pub fn intake(employees: [Text]) -> Text {
  tariffs = with_sections(sample.cut_text(`"employees"`).0, [
    section("Minato-Aoba", "Bay Rail", ["Minato", "Kawabe", "Sakura", "Aoba"], 330, [(3, 28_500)]),
    section("Aoba-Beyond", "Bay Rail", ["Aoba", "Sakura", "Kawabe", "Minato", "Beyond"], 360, [
      (1, 10_800),
      (3, 30_800),
    ]),
    section("Minato-Hama", "Bay Rail", ["Minato", "Iso", "Hama"], 260, [
      (1, 7_800),
      (3, 22_200),
      (6, 37_400),
    ]),
    section("Yama-Mori", "Bay Rail", ["Yama", "Mori"], 200, [(1, 6_000), (3, 17_100), (6, 28_800)]),
  ])

  "{tariffs}\"employees\": [{employees.join(", ")}]}"
}

// Each offer is a term in months, and a price.
pub fn section(name: Str, operator: Str, stops: [Text], fare: Int, offers: [(Int, Int)]) -> Text {
  listed = offers.map(((months, price)) => "\{\"months\": {months}, \"price\": {price}}")
  """
    "{name}": \{"operator": "{operator}", "stops": {json.encode(copy stops)}, "fare": {fare},
    "offers": [{listed.join(", ")}]}
    """
}

pub fn employee(id: Str, moves: Str, old_legs: [Text], new_legs: [Text], passes: [Text]) -> Text {
  """
    \{"id": "{id}", "moves": "{moves}", "passes": [{passes.join(", ")}],
    "old_route": \{"calendar": "training", "legs": {json.encode(copy old_legs)}},
    "new_route": \{"calendar": "plant", "legs": {json.encode(copy new_legs)}}}
    """
}

pub fn held(section: Str, starts: Str, months: Int, price: Int) -> Text {
  "\{\"section\": \"{section}\", \"starts\": \"{starts}\", \"months\": {months}, \"price\": {price}}"
}

pub const to_minato = held("Aoba-Minato", "2027-04-01", 6, 48_000)
pub const to_kawabe = held("Aoba-Kawabe", "2027-04-01", 6, 34_000)

// Someone who rides Aoba-Minato until the move, on half a year's pass.
pub fn from_minato(id: Str, moves: Str, new_legs: [Text]) -> Text {
  employee(id, moves, ["Aoba-Minato"], new_legs, [to_minato])
}

// The sample's G002 rides Aoba-Minato until June 3, and walks from then on.
pub fn like_g002(id: Str = "G002", passes: [Text] = [to_minato]) -> Text {
  employee(id, "2027-06-03", ["Aoba-Minato"], [], passes)
}

pub fn with_sections(input: Str, sections: [Text]) -> Text {
  with_entry(input, "sections", sections.join(", "))
}

// Gives Bay Rail exchange terms.
pub fn with_exchange(input: Str, within_days: Int) -> Text {
  terms = "\{\"method\": \"ten_days\", \"fee\": 220, \"within_days\": {within_days}}"
  with_entry(input, "Bay Rail", "\"exchange\": {terms}")
}

// Gives an operator a counter that keeps this calendar.
pub fn with_counter(input: Str, operator: Str, calendar: Str) -> Text {
  with_calendar = with_entry(input, "calendars", "\"counter\": {calendar}")
  with_entry(with_calendar, operator, `"counter": "counter"`)
}

pub fn with_settlement(input: Str, day: Str) -> Text {
  input.replace(`"settles": "2027-05-24"`, "\"settles\": \"{day}\"")
}

// Puts the entry first in the object that has this name.
fn with_entry(input: Str, object: Str, entry: Str) -> Text {
  opening = "\"{object}\": \{"
  expect input.count(opening) == 1
  input.replace(opening, "{opening}{entry}, ")
}
