// The slips in ids, stops and offers that the command refuses, and that `resettle` would believe.

import json
import ./passes/commute { Transfer }
import ./passes/payroll { RepeatedEmployee }
import ./passes/slips { refuse_unlikely_offers }
import ./passes/tariff { Section }
import ./spelling { has_hidden_char, is_blank_or_padded, quote_visibly, without_full_width }

pub data FormulaId { id: Text }

pub FormulaId is Shown {
  fn text(self) -> Text {
    "the id {json.quote(@id)} can't start with =, +, - or @, which a spreadsheet takes for a formula"
  }
}

pub data HiddenCharInId { id: Text }

pub HiddenCharInId is Shown {
  fn text(self) -> Text {
    "the id {quote_visibly(@id)} can't have a control or format character"
  }
}

pub data MisspelledStop { section: Text, stop: Text }

pub MisspelledStop is Shown {
  fn text(self) -> Text {
    "section {@section}: the stop {quote_visibly(@stop)} can't be empty, start or end with a space, "
      + "or have a control or format character"
  }
}

// An id is checked in three steps. This one runs as the JSON is read, and so can say where a blank
// id is. A stray space would hide that someone is listed twice.
pub type EmployeeId = Text
  where not is_blank_or_padded(it), "can't be empty, or start or end with a space"

// The second step's messages quote the id, which a `where` couldn't. It goes into payroll's CSV as
// it is.
pub fn refuse_unsafe_id(id: EmployeeId) {
  if id[0] is '=' | '+' | '-' | '@' { fail FormulaId { id } }
  if has_hidden_char(id) { fail HiddenCharInId { id } }
}

// The last step compares the ids. The library only refuses the very same one twice.
pub fn refuse_repeated_ids(transfers: [Transfer]) {
  var seen = Set<Text>()
  for Transfer { employee, .. } in transfers {
    if not seen.add(without_full_width(employee)) { fail RepeatedEmployee { employee } }
  }
}

pub fn refuse_section_slips(section: Section) {
  // Such a stop wouldn't match another section's, so a pass that still serves would be given up.
  for stop in section.stops {
    if is_blank_or_padded(stop) or has_hidden_char(stop) {
      fail MisspelledStop { section: section.name, stop }
    }
  }

  refuse_unlikely_offers(section)
}
