import ./resettle { resettle }
import ./samples { bus, line, on, pass_for, rail, rail_abcd, rail_bc, settled_on, transfer_on }

fn resettle_with(passes: [Pass]) {
  _ = resettle(settled_on("05-20"), Transfer { ..transfer_on("06-01", [rail_abcd], []), passes })
}

const half_year = pass_for(rail_abcd, "04-01", 6)

test "two passes from one day over one stretch are refused, however the second is written" {
  var section = line(rail, each("ABCD", "DCBA"), 300, [9_000, 25_000, 45_000])
  section.name = "Again"
  again = pass_for(section, "04-01", each(1, 6))
  expect resettle_with([half_year, pass_for(rail_bc, "04-01", 6), again]) fails RepeatedPass {
    employee: "E1",
    starts: on("04-01"),
    section: "ABCD",
    other_section: "Again",
  }
}

test "passes that only overlap are accepted" {
  other = each(
    pass_for(rail_abcd, "04-02", 6),
    pass_for(rail_bc, "04-01", 6),
    pass_for(line(rail, "AXYD", 330, [10_000, 28_500, 48_000]), "04-01", 6),
    pass_for(line(bus, "ABCD", 330, [10_000, 28_500, 48_000]), "04-01", 6),
  )

  expect resettle_with([half_year, other]) succeeds
  expect resettle_with([other, half_year]) succeeds
}
