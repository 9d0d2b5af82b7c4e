// Reads the command's JSON file, replaces the names in it with what they stand for, and puts each
// section and id through the checks in checks.stet.

import json { Json }
import time { Date }
import ./checks { EmployeeId }
import ./passes/calendar { Calendar }
import ./passes/commute { Period, Route, Transfer }
import ./passes/pass { Pass }
import ./passes/tariff { ExchangeTerms, Months, Offer, Operator, RefundTerms, Section, Stops, Yen }

pub data Input { period: Period, transfers: List<Transfer> }

pub data UnknownName { used_by: Text, kind: Text, name: Text }

pub UnknownName is Shown {
  fn text(self) -> Text { "{@used_by}: there's no {@kind} named {json.quote(@name)}" }
}

data Document is Json {
  period: Period,
  calendars: Map<Text, Calendar>,
  operators: Map<Text, OperatorEntry>,
  sections: Map<Text, SectionEntry>,
  employees: List<EmployeeEntry>,
}

data OperatorEntry { refund: RefundTerms, exchange: ExchangeTerms? = none, counter: Text? = none }
OperatorEntry is Json { null_is_none = false }

data SectionEntry { operator: Text, stops: Stops, fare: Yen, offers: List<Offer> }
data RouteEntry { calendar: Text, legs: List<Text> }
data PassEntry { section: Text, starts: Date, months: Months, price: Yen }

data EmployeeEntry {
  id: EmployeeId,
  moves: Date,
  old_route: RouteEntry,
  new_route: RouteEntry,
  passes: List<PassEntry>,
}

// Only the first mistake is reported, so the order of these steps shows in the message.
pub fn parse(source: [u8]) -> Input {
  document = json.decode_strict<Document>(source)
  operators = document.resolve_operators()

  var sections = Map<Text, Section>()
  for name, entry in document.sections {
    section = entry.resolve(name, operators)
    checks.refuse_section_slips(section)
    sections[name] = section
  }

  transfers = document.employees.map(employee => {
    checks.refuse_unsafe_id(employee.id)
    employee.resolve(sections, document.calendars)
  })

  checks.refuse_repeated_ids(transfers)
  Input { period: document.period, transfers }
}

fn Document.resolve_operators(self) -> Map<Text, Operator> {
  var operators = Map<Text, Operator>()
  for name, entry in @operators {
    counter = entry.counter.map(
      calendar => Frozen.of(look_up(@calendars, calendar, "calendar", "operator {name}"))
    )
    operators[name] = Operator { name, refund: entry.refund, exchange: entry.exchange, counter }
  }

  operators
}

fn SectionEntry.resolve(self, name: Str, operators: Map<Text, Operator>) -> Section {
  operator = look_up(operators, @operator, "operator", "section {name}")
  Section { name, operator, stops: @stops, fare: @fare, offers: @offers }
}

fn EmployeeEntry.resolve(
  self,
  sections: Map<Text, Section>,
  calendars: Map<Text, Calendar>,
) -> Transfer {
  used_by = "employee {@id}"
  Transfer {
    employee: @id,
    moves: @moves,
    old_route: @old_route.resolve(sections, calendars, used_by),
    new_route: @new_route.resolve(sections, calendars, used_by),
    passes: @passes.map(pass => pass.resolve(sections, used_by)),
  }
}

fn RouteEntry.resolve(
  self,
  sections: Map<Text, Section>,
  calendars: Map<Text, Calendar>,
  used_by: Str,
) -> Route {
  Route {
    legs: @legs.map(leg => look_up(sections, leg, "section", used_by)),
    calendar: look_up(calendars, @calendar, "calendar", used_by),
  }
}

fn PassEntry.resolve(self, sections: Map<Text, Section>, used_by: Str) -> Pass {
  section = look_up(sections, @section, "section", used_by)
  Pass { section, starts: @starts, months: @months, price: @price }
}

fn look_up<T: Copy + Owned>(named: Map<Text, T>, name: Str, kind: Str, used_by: Str) -> T {
  named.get(name) else fail UnknownName { used_by, kind, name }
}
