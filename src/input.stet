// Reads the command's JSON file, and replaces the names in it with what they stand for.

import json { Json }
import time { Date }
import ./passes/calendar { Calendar }
import ./passes/commute { Period, Route, Transfer }
import ./passes/pass { Pass }
import ./passes/payroll { RepeatedEmployee }
import ./passes/slips { refuse_unlikely_offers }
import ./passes/tariff { ExchangeTerms, Months, Offer, Operator, RefundTerms, Section, Stops, Yen }
import ./spelling { has_hidden_char, is_blank_or_padded, quote_visibly, without_full_width }

pub data Input { period: Period, transfers: List<Transfer> }

pub data UnknownName { used_by: Text, kind: Text, name: Text }

pub UnknownName is Shown {
  fn text(self) -> Text { "{@used_by}: there's no {@kind} named {json.quote(@name)}" }
}

pub data FormulaId { id: Text }

pub FormulaId is Shown {
  fn text(self) -> Text {
    "the id {json.quote(@id)} can't start with =, +, - or @, which a spreadsheet takes for a formula"
  }
}

pub data HiddenCharInId { id: Text }

pub HiddenCharInId is Shown {
  fn text(self) -> Text {
    "the id {quote_visibly(@id)} can't have a control or format character"
  }
}

pub data MisspelledStop { section: Text, stop: Text }

pub MisspelledStop is Shown {
  fn text(self) -> Text {
    "section {@section}: the stop {quote_visibly(@stop)} can't be empty, start or end with a space, "
      + "or have a control or format character"
  }
}

data Document is Json {
  period: Period,
  calendars: Map<Text, Calendar>,
  operators: Map<Text, OperatorEntry>,
  sections: Map<Text, SectionEntry>,
  employees: List<EmployeeEntry>,
}

data OperatorEntry { refund: RefundTerms, exchange: ExchangeTerms? = none, counter: Text? = none }
OperatorEntry is Json { null_is_none = false }

data SectionEntry { operator: Text, stops: Stops, fare: Yen, offers: List<Offer> }
data RouteEntry { calendar: Text, legs: List<Text> }
data PassEntry { section: Text, starts: Date, months: Months, price: Yen }

data EmployeeEntry {
  id: EmployeeId,
  moves: Date,
  old_route: RouteEntry,
  new_route: RouteEntry,
  passes: List<PassEntry>,
}

// A stray space would hide that someone is listed twice.
type EmployeeId = Text
  where not is_blank_or_padded(it), "can't be empty, or start or end with a space"

pub fn parse(source: [u8]) -> Input {
  document = json.decode_strict<Document>(source)
  sections = document.resolve_sections()
  transfers = document.employees.map(employee => employee.resolve(sections, document.calendars))
  refuse_repeated_ids(document.employees)
  Input { period: document.period, transfers }
}

// The library only refuses the very same id twice.
fn refuse_repeated_ids(employees: [EmployeeEntry]) {
  var seen = Set<Text>()
  for EmployeeEntry { id, .. } in employees {
    if not seen.add(without_full_width(id)) { fail RepeatedEmployee { employee: id } }
  }
}

fn Document.resolve_operators(self) -> Map<Text, Operator> {
  var operators = Map<Text, Operator>()
  for name, entry in @operators {
    counter = entry.counter.map(
      calendar => Frozen.of(look_up(@calendars, calendar, "calendar", "operator {name}"))
    )
    operators[name] = Operator { name, refund: entry.refund, exchange: entry.exchange, counter }
  }

  operators
}

fn Document.resolve_sections(self) -> Map<Text, Section> {
  operators = @resolve_operators()
  var sections = Map<Text, Section>()
  for name, entry in @sections {
    operator = look_up(operators, entry.operator, "operator", "section {name}")

    // Such a stop wouldn't match another section's, so a pass that still serves would be given up.
    for stop in entry.stops {
      if is_blank_or_padded(stop) or has_hidden_char(stop) {
        fail MisspelledStop { section: name, stop }
      }
    }

    section = Section { name, operator, stops: entry.stops, fare: entry.fare, offers: entry.offers }
    refuse_unlikely_offers(section)
    sections[name] = section
  }

  sections
}

fn EmployeeEntry.resolve(
  self,
  sections: Map<Text, Section>,
  calendars: Map<Text, Calendar>,
) -> Transfer {
  // The id goes into payroll's CSV as it is. A `where` couldn't quote it in the message.
  if @id[0] is '=' | '+' | '-' | '@' { fail FormulaId { id: @id } }
  if has_hidden_char(@id) { fail HiddenCharInId { id: @id } }

  used_by = "employee {@id}"
  Transfer {
    employee: @id,
    moves: @moves,
    old_route: @old_route.resolve(sections, calendars, used_by),
    new_route: @new_route.resolve(sections, calendars, used_by),
    passes: @passes.map(pass => pass.resolve(sections, used_by)),
  }
}

fn RouteEntry.resolve(
  self,
  sections: Map<Text, Section>,
  calendars: Map<Text, Calendar>,
  used_by: Str,
) -> Route {
  Route {
    legs: @legs.map(leg => look_up(sections, leg, "section", used_by)),
    calendar: look_up(calendars, @calendar, "calendar", used_by),
  }
}

fn PassEntry.resolve(self, sections: Map<Text, Section>, used_by: Str) -> Pass {
  section = look_up(sections, @section, "section", used_by)
  Pass { section, starts: @starts, months: @months, price: @price }
}

fn look_up<T: Copy + Owned>(named: Map<Text, T>, name: Str, kind: Str, used_by: Str) -> T {
  named.get(name) else fail UnknownName { used_by, kind, name }
}
