import ./resettle { resettle }
import ./samples { bus, line, on, pass_for, rail, rail_abcd, rail_bc, settled_on, transfer_on }

fn resettle_with(passes: [Pass]) {
  _ = resettle(settled_on("05-20"), Transfer { ..transfer_on("06-01", [rail_abcd], []), passes })
}

const half_year = pass_for(rail_abcd, "04-01", 6)

test "two passes from one day over one stretch are refused, however the second is written" {
  var section = line(rail, each("ABCD", "DCBA"), 300, [9_000, 25_000, 45_000])
  section.name = "Again"
  again = pass_for(section, "04-01", each(1, 6))
  expect resettle_with([half_year, pass_for(rail_bc, "04-01", 6), again]) fails RepeatedPass {
    employee: "E1",
    starts: on("04-01"),
    section: "ABCD",
    other_section: "Again",
  }
}

test "passes that only overlap are accepted" {
  other = each(
    pass_for(rail_abcd, "04-02", 6),
    pass_for(rail_bc, "04-01", 6),
    pass_for(line(rail, "AXYD", 330, [10_000, 28_500, 48_000]), "04-01", 6),
    pass_for(line(bus, "ABCD", 330, [10_000, 28_500, 48_000]), "04-01", 6),
  )

  expect resettle_with([half_year, other]) succeeds
  expect resettle_with([other, half_year]) succeeds
}

test "a price is held to the lowest for its term, wherever that's listed" {
  var pass = half_year
  pass.section.offers.insert(each(0, 3), Offer { months: 6, price: 40_001 })
  pass.price = each(20_001, 80_002)
  expect resettle_with([pass]) succeeds

  pass.price = each(0, 20_000, 80_003)
  expect resettle_with([pass]) fails UnlikelyPrice {
    employee: "E1",
    section: "ABCD",
    listed: 40_001,
    ..,
  }
}

test "any price is believed for a term that isn't listed" {
  expect resettle_with([Pass { ..half_year, months: 12, price: each(0, 1_000_000_000) }]) succeeds
}

test "a pass has to last until the period's first day, but not until the settlement" {
  expect resettle_with([pass_for(rail_abcd, "03-02", 1)]) succeeds
  expect resettle_with([
    half_year,
    pass_for(rail_bc, each("03-01", "01-31"), 1),
  ]) fails PassBeforePeriod { employee: "E1", section: "BC", .. }
}

test "a caller can check a section's offers, which resettle itself believes" {
  expect refuse_unlikely_offers(rail_abcd) succeeds

  slipped = Section { ..rail_abcd, fare: 33 }
  expect refuse_unlikely_offers(slipped) fails UnlikelyOffer {
    section: "ABCD",
    offer: Offer { months: 1, price: 10_000 },
    fare: 33,
  }

  expect resettle_with([pass_for(slipped, "04-01", 6)]) succeeds
}
