// Compares adjustments with a slow model, which tries every calendar day for each surrender and
// each purchase. It has its own terms, calendars, sections and refunds, and counts days from
// Thursday, January 1, 2026.
import random { Rng }
import time { Date }
import ./calendar { Calendar, Weekday }
import ./commute { Period, Route, Transfer }
import ./pass { Pass }
import ./resettle { resettle }
import ./samples { bus, line, rail, tram }
import ./slips { PassBeforePeriod }
import ./tariff { ExchangeTerms, Offer, Operator, RefundMethod, RefundTerms, Section }

const month_starts = first_of_each_month()
const month_of = List.filled_by(5 * 365, day => month_starts.count(first => first <= day) - 1)
const from_thursday: List<Weekday> = [:thu, :fri, :sat, :sun, :mon, :tue, :wed]

fn first_of_each_month() -> List<Int> {
  var firsts: List<Int> = [0]
  for year in 2026..=2031 {
    for days in [31, if year == 2028 { 29 } else { 28 }, 31, 30, 31, 30, 31, 31, 30, 31, 30, 31] {
      firsts.push(firsts[firsts.size - 1] + days)
    }
  }

  firsts
}

fn date_of(day: Int) -> Date {
  month = month_of[day]
  Date { year: 2026 + month / 12, month: month % 12 + 1, day: day - month_starts[month] + 1 }
}

fn day_after_term(starts: Int, months: Int) -> Int {
  month = month_of[starts]
  min(month_starts[month + months] + starts - month_starts[month], month_starts[month + months + 1])
}

data Dates { starts: Int, settles: Int, moves: Int, renews: Int }
data Workplace { weekdays: List<Weekday>, holidays: List<Int>, extra_days: List<Int> }
data Held { section: Section, starts: Int, months: Int, price: Int }

// The sections of one line may lie inside each other, but not inside another line's.
data Line { old_legs: List<Section>, new_legs: List<Section>, held: Held? }

data World {
  dates: Dates,
  old_work: Workplace,
  new_work: Workplace,
  lines: List<Line>,
  counters: Map<Text, Workplace> = Map(),  // by operator
}

fn Workplace.works(self, day: Int) -> Bool {
  if @extra_days.has(day) { return true }
  if @holidays.has(day) { return false }
  @weekdays.has(from_thursday[day % 7])
}

fn World.is_open(self, section: Section, day: Int) -> Bool {
  counter = @counters.get(section.operator.name) else return true
  counter.works(day)
}

// A section's name spells its stops.
fn Held.reaches(self, leg: Section) -> Bool {
  backward = leg.name.char_list().reversed().map(stop => "{stop}").join("")
  @section.name.contains(leg.name) or @section.name.contains(backward)
}

fn Held.ends(self) -> Int { day_after_term(@starts, @months) }

fn Held.refund(self, day: Int) -> Int { @refund_by(@section.operator.refund, day) }

fn Held.refund_by(self, terms: RefundTerms, day: Int) -> Int {
  if day < @starts { return max(@price - terms.fee, 0) }

  var months = 1
  while day >= day_after_term(@starts, months) { months += 1 }
  periods = 3 * (months - 1) + min((day - day_after_term(@starts, months - 1)) / 10 + 1, 3)
  round_trips = (day - @starts + 1) * 2 * @section.fare
  var used = match terms.method {
    :months if months == @months => @price
    :months => cheapest_passes(@section.offers, months) else @price
    :ten_days => periods * 10 * ((@price - 1) / (30 * @months) + 1)
    :round_trips => round_trips
  }

  if day - @starts < terms.grace_days { used = min(used, round_trips) }
  max(@price - used - terms.fee, 0)
}

// Tries every number of the first offer, with every number of the next, and so on.
fn cheapest_passes(offers: [Offer], months: Int) -> Int? {
  if months <= 0 { return 0 }
  offer = try offers.first()
  with_one = cheapest_passes(offers, months - offer.months).map(rest => offer.price + rest)
  [with_one, cheapest_passes(offers[1..], months)].filter_map(price => price).min()
}

// The number of round trips to pay for over a section, on each day of the period, and whether
// a pass for it could have been bought by then.
data Travel { section: Section, trips: List<Int>, can_buy: List<Bool> }

fn World.travel(self, on_line: Line, section: Section) -> Travel {
  old_legs = on_line.old_legs.count(leg => leg == section)
  new_legs = on_line.new_legs.count(leg => leg == section)
  var trips = List.filled(@dates.renews - @dates.starts, 0)
  var can_buy = List<Bool>()
  for day in @dates.starts..@dates.renews {
    can_buy.push(can_buy.last() == true or day >= @dates.settles and @is_open(section, day))
    if day >= @dates.moves {
      if @new_work.works(day) { trips[day - @dates.starts] = new_legs }
    } else if day >= @dates.settles and @old_work.works(day) {
      trips[day - @dates.starts] = old_legs
    }
  }

  Travel { section, trips, can_buy }
}

fn Travel.cheapest(self, dates: Dates) -> Int { @cheapest_from(dates)[0] }

// The least that the trips cost from each day of the period on.
fn Travel.cheapest_from(self, dates: Dates) -> List<Int> {
  var from = List.filled(@trips.size + 1, 0)
  for at, trips in reverse @trips {
    from[at] = trips * 2 * @section.fare + from[at + 1]
    if not @can_buy[at] or from[at] == 0 { continue }
    for offer in @section.offers {
      after = min(day_after_term(dates.starts + at, offer.months), dates.renews) - dates.starts
      from[at] = min(from[at], offer.price + from[after])
    }
  }

  from
}

// The least that the trips before each day cost, with no pass that lasts into that day.
fn Travel.cheapest_before(self, dates: Dates) -> List<Int> {
  var before = List.filled(@trips.size + 1, Int.max_value())
  before[0] = 0
  for at, trips in @trips {
    before[at + 1] = min(before[at + 1], before[at] + trips * 2 * @section.fare)
    if not @can_buy[at] or trips == 0 { continue }
    for offer in @section.offers {
      after = min(day_after_term(dates.starts + at, offer.months), dates.renews) - dates.starts
      before[after] = min(before[after], before[at] + offer.price)
    }
  }

  before
}

// The least that the trips cost, if a pass has to start with one of them from `first` to `last`.
fn Travel.cheapest_with_pass(self, dates: Dates, first: Int, last: Int) -> Int? {
  (before, from) = (@cheapest_before(dates), @cheapest_from(dates))
  var costs = List<Int>()
  for starts in first..min(last + 1, dates.renews) {
    if @trips[starts - dates.starts] == 0 { continue }
    for offer in @section.offers {
      after = min(day_after_term(starts, offer.months), dates.renews)
      costs.push(before[starts - dates.starts] + offer.price + from[after - dates.starts])
    }
  }

  costs.min()
}

// A held pass serves every leg that it reaches, but a new one only serves its own section.
fn World.lowest_adjustment(self, on_line: Line) -> Int {
  var ridden = List<Section>()
  for leg in on_line.old_legs + on_line.new_legs { ridden.push_unique(leg) }
  var unpaid = ridden.map(section => @travel(on_line, section))

  held = on_line.held else return unpaid.sum(travel => travel.cheapest(@dates))

  is_kept = on_line.new_legs.any(leg => held.reaches(leg)) and held.ends() > @dates.moves
  is_reached = ridden.map(section => held.reaches(section))
  var outcomes = List<Int>()
  for day in @dates.starts..held.ends() {
    for at, reached in is_reached {
      if reached and held.starts <= day < @dates.renews {
        unpaid[at].trips[day - @dates.starts] = 0
      }
    }

    if day >= @dates.settles
        and @is_open(held.section, day)
        and not is_kept
        and held.refund(day) > 0 {
      outcomes.push(unpaid.sum(travel => travel.cheapest(@dates)) - held.refund(day))
    }
  }

  outcomes.push(unpaid.sum(travel => travel.cheapest(@dates)))
  outcomes.min() else panic("one was just added")
}

fn World.model_adjustment(self) -> Int { @lines.sum(on_line => @lowest_adjustment(on_line)) }

fn Line.ridden(self) -> List<Section> { Set.of(@old_legs + @new_legs).keys() }

// The most that the option saves on the pass that's held for this line, which is its operator's
// only one. The new pass may be for any of that operator's lines.
fn World.saving_with_option(self, on_line: Line) -> Int {
  held = on_line.held else return 0
  serves = on_line.new_legs.any(leg => held.reaches(leg)) and held.ends() > @dates.moves
  if serves and held.ends() > @dates.renews { return 0 }

  lines = @lines.filter(
    other => other.ridden().any(leg => leg.operator.name == held.section.operator.name)
      or other == on_line
  )
  usual = lines.sum(other => @lowest_adjustment(other))
  var unpaid = lines.flat_map(other => other.ridden().map(section => @travel(other, section)))
  is_reached = unpaid.map(travel => held.reaches(travel.section))
  qualifies = unpaid.map(travel => {
    lines.any(other => other.new_legs.has(travel.section))
      and not (held.reaches(travel.section) and held.section.name.size == travel.section.name.size)
  })

  var lowest = usual
  for day in @dates.starts..held.ends() {
    for at, reached in is_reached {
      if reached and held.starts <= day < @dates.renews {
        unpaid[at].trips[day - @dates.starts] = 0
      }
    }

    if day < @dates.settles or not @is_open(held.section, day) { continue }
    costs = unpaid.map(travel => travel.cheapest(@dates))
    if held.refund(day) > 0 { lowest = min(lowest, costs.sum() - held.refund(day)) }

    ExchangeTerms { method, fee, grace_days, within_days } =
      held.section.operator.exchange else continue
    refund = held.refund_by(RefundTerms { method, fee, grace_days }, day)
    for at, travel in unpaid {
      if refund == 0 or not qualifies[at] { continue }
      cost = travel.cheapest_with_pass(@dates, day + 1, day + within_days) else continue
      lowest = min(lowest, costs.sum() - costs[at] + cost - refund)
    }
  }

  usual - lowest
}

fn Workplace.calendar(self) -> Calendar {
  Calendar {
    weekdays: @weekdays,
    holidays: @holidays.map(date_of),
    extra_days: @extra_days.map(date_of),
  }
}

fn Workplace.route(self, legs: [Section]) -> Route { Route { legs, calendar: @calendar() } }

fn World.with_counter(self, section: Section) -> Section {
  counter = @counters.get(section.operator.name).map(hours => Frozen.of(hours.calendar()))
  Section { ..section, operator: Operator { ..section.operator, counter } }
}

fn Held.pass(self) -> Pass {
  Pass { section: @section, starts: date_of(@starts), months: @months, price: @price }
}

fn World.real_adjustment(self, may_exchange: Bool = false) -> Int {
  period = Period {
    starts: date_of(@dates.starts),
    settles: date_of(@dates.settles),
    renews: date_of(@dates.renews),
  }

  held_passes = @lines
    .filter_map(on_line => on_line.held)
    .map(held => Held { ..held, section: @with_counter(held.section) })
  var transfer = Transfer {
    employee: "E1",
    moves: date_of(@dates.moves),
    old_route: @old_work.route(
      @lines.flat_map(on_line => on_line.old_legs).map(leg => @with_counter(leg))
    ),
    new_route: @new_work.route(
      @lines.flat_map(on_line => on_line.new_legs).map(leg => @with_counter(leg))
    ),
    passes: held_passes.map(held => held.pass()),
  }

  // A pass that ran out before the period is refused. It covers nothing, so go on without it.
  current = held_passes.filter(held => held.ends() > @dates.starts)
  if current.size < held_passes.size {
    expect resettle(period, transfer, may_exchange) fails PassBeforePeriod { .. }
    transfer.passes = current.map(held => held.pass())
  }

  resettle(period, transfer, may_exchange).adjustment()
}

fn pick<T: Copy + Owned>(edit rng: Rng, items: [T]) -> T { items[rng.below(items.size)] }

// Draws a day from `first` to `last`. Half are near the turn of a month, where terms are irregular.
fn draw_day(edit rng: Rng, first: Int, last: Int) -> Int {
  day = rng.between(first, last)
  if rng.chance(0.5) { return day }
  (month_starts[month_of[day] + 1] - rng.below(4)).clamp(first, last)
}

// A period starts in 2027 or 2028, so it may meet a February of either length.
fn draw_dates(edit rng: Rng) -> Dates {
  starts = draw_day(edit rng, 360, 3 * 365)
  renews = day_after_term(starts, pick(edit rng, [1, 3, 6, 6, 6, 12])) + pick(edit rng, [0, 0, 9])
  last_to_settle = if rng.chance(0.5) { renews - 1 } else { starts + (renews - starts) / 3 }
  settles = draw_day(edit rng, starts, last_to_settle)
  Dates { starts, settles, moves: draw_day(edit rng, starts, renews), renews }
}

fn draw_workplace(edit rng: Rng, dates: Dates) -> Workplace {
  weekdays: List<Weekday> = if rng.chance(0.4) {
    [:mon, :tue, :wed, :thu, :fri]
  } else {
    rng.sample(from_thursday, rng.between(2, 7))
  }

  holidays = List.filled_by(rng.below(80), _ => rng.between(dates.starts, dates.renews))
  extra_days = List.filled_by(rng.below(20), _ => rng.between(dates.starts, dates.renews))
  Workplace { weekdays, holidays, extra_days }
}

// The offers come in any order, and a longer pass isn't always better value.
fn draw_section(edit rng: Rng, operator: Operator, name: Str) -> Section {
  fare = rng.between(100, 400)
  var section = line(operator, name, fare, [0, 0, 0])
  section.offers = rng.sample([1, 2, 3, 6, 12], rng.below(5))
    .map(months => Offer { months, price: months * fare * rng.between(18, 34) })

  section
}

fn draw_held(edit rng: Rng, dates: Dates, section: Section) -> Held {
  months = pick(edit rng, [1, 3, 6, 6, 12])
  starts = if rng.chance(0.5) {
    dates.starts
  } else {
    draw_day(edit rng, dates.starts - 90, dates.renews - 1)
  }

  Held { section, starts, months, price: months * section.fare * rng.between(18, 34) }
}

// Each line has a whole section, the same one backward, and two inside it. Its legs are drawn from
// `ridden` of those four, and any pass that's held from all of them.
fn draw_world(seed: u32, ridden: Size) -> World {
  var rng = random.new(seed)
  dates = draw_dates(edit rng)
  other = Operator {
    name: "Other",
    refund: RefundTerms {
      method: pick(edit rng, RefundMethod.all),
      fee: rng.below(3_000),
      grace_days: rng.below(40),
    },
  }

  var lines = List<Line>()
  for operator in [rail, bus, tram, other] {
    for names in [["ABCD", "DCBA", "BC", "DCB"], ["DEFG", "GFED", "DE", "FE"]] {
      if rng.chance(0.5) { continue }
      sections = names.map(name => draw_section(edit rng, operator, name))
      legs = rng.sample(sections, ridden)
      old_legs = List.filled_by(pick(edit rng, [0, 1, 1, 2]), _ => pick(edit rng, legs))
      new_legs = List.filled_by(pick(edit rng, [0, 0, 1, 2]), _ => pick(edit rng, legs))
      held_for = if rng.chance(0.5) { legs[0] } else { pick(edit rng, sections) }
      held: Held? = if rng.chance(0.8) { draw_held(edit rng, dates, held_for) } else { none }
      lines.push(Line { old_legs, new_legs, held })
    }
  }

  old_work = draw_workplace(edit rng, dates)
  World { dates, old_work, new_work: draw_workplace(edit rng, dates), lines }
}

test "the adjustment is the lowest that any dates would give" (seed: u32) {
  world = draw_world(seed, 1)
  expect world.real_adjustment() == world.model_adjustment()
}

// Gives some of the legs another name, and lists the stops of some of those from the other end.
fn respelled(edit rng: Rng, legs: [Section]) -> List<Section> {
  legs.map(leg => match rng.below(3) {
    0 => leg
    1 => Section { ..leg, name: "{leg.name} again" }
    else => Section { ..leg, name: "{leg.name} backward", stops: leg.stops.reversed() }
  })
}

test "it makes no difference what a leg is called, or which way it runs" (
  seed: u32,
  spelling: u32,
) {
  var world = draw_world(seed, 1), rng = random.new(spelling)
  lowest = world.model_adjustment()
  for edit on_line in world.lines {
    on_line.old_legs = respelled(edit rng, on_line.old_legs)
    on_line.new_legs = respelled(edit rng, on_line.new_legs)
  }

  expect world.real_adjustment() == lowest
}

// Here a new pass for one leg may cover another, which the model doesn't make use of.
test "legs that lie inside each other never cost more than they would apart" (seed: u32) {
  world = draw_world(seed, 3)
  expect world.real_adjustment() <= world.model_adjustment()
}

test "it makes no difference which order a route's legs are in" (seed: u32) {
  world = draw_world(seed, 3)
  var reordered = copy world
  for edit on_line in reordered.lines {
    on_line.old_legs.reverse()
    on_line.new_legs.reverse()
  }

  expect reordered.real_adjustment() == world.real_adjustment()
}

test "the worlds reach the dates and routes that they're meant to" {
  worlds = List.filled_by(100, seed => draw_world(u32(seed), 1))
  for day in [Date { year: 2028, month: 2, day: 29 }, Date { year: 2028, month: 1, day: 1 }] {
    expect worlds.any(world => date_of(world.dates.settles) < day < date_of(world.dates.renews))
  }

  expect worlds.any(world => date_of(world.dates.starts).day == 31)
  expect worlds.any(world => world.old_work.weekdays.size != world.new_work.weekdays.size)
  expect worlds.flat_map(world => world.lines).any(on_line => {
    held = on_line.held else return false
    on_line.old_legs.any(leg => leg != held.section and held.reaches(leg))
  })
}

fn draw_exchange_terms(edit rng: Rng) -> ExchangeTerms {
  ExchangeTerms {
    method: pick(edit rng, [RefundMethod.ten_days, :ten_days, :months, :round_trips]),
    fee: rng.below(500),
    grace_days: pick(edit rng, [0, 7]),
    within_days: pick(edit rng, [1, 3, 7, 14, 31]),
  }
}

// Leaves each operator one held pass, and gives most of them exchange terms. Some get a new leg on
// a line of its own.
fn draw_exchanges(seed: u32, terms_seed: u32) -> World {
  var world = draw_world(seed, 1), rng = random.new(terms_seed), operators = Set<Text>()
  for edit on_line in world.lines {
    if on_line.held is some(held) and not operators.add(held.section.operator.name) {
      on_line.held = none
    }

    if edit on_line.held is some(held) and rng.chance(0.8) {
      held.section.operator.exchange = draw_exchange_terms(edit rng)
    }
  }

  for held in world.lines.filter_map(on_line => on_line.held) {
    leg = draw_section(edit rng, held.section.operator, "XY")
    if rng.chance(0.6) {
      world.lines.push(Line { old_legs: [], new_legs: [leg], held: none })
    }
  }

  world
}

test "with the option, the adjustment is the lowest that any dates and new pass would give" (
  seed: u32,
  terms_seed: u32,
) {
  var world = draw_exchanges(seed, terms_seed), rng = random.new(terms_seed)
  usual = world.model_adjustment()
  lowest = usual - world.lines.sum(on_line => world.saving_with_option(on_line))
  expect world.real_adjustment() == usual
  expect world.real_adjustment(may_exchange: true) == lowest

  for edit on_line in world.lines {
    on_line.old_legs = respelled(edit rng, on_line.old_legs)
    on_line.new_legs = respelled(edit rng, on_line.new_legs)
  }

  expect world.real_adjustment(may_exchange: true) == lowest
}

test "exchange terms save something in many of the worlds" {
  helped = List.filled_by(100, seed => u32(seed)).count(seed => {
    var world = draw_exchanges(seed, seed)
    with_terms = world.real_adjustment(may_exchange: true)
    for edit on_line in world.lines {
      if edit on_line.held is some(held) { held.section.operator.exchange = none }
    }

    with_terms < world.real_adjustment(may_exchange: true)
  })

  expect helped >= 10
}

// Gives most operators a counter. Some open seldom or never, and some are shut for weeks on end
// around the settlement or the renewal.
fn with_counters(take world: World, seed: u32) -> World {
  var rng = random.new(seed)
  for name in ["Rail", "Bus", "Tram", "Other"] {
    if rng.chance(0.2) { continue }
    var counter = draw_workplace(edit rng, world.dates)
    if rng.chance(0.3) { counter.weekdays.truncate(rng.below(2)) }
    for around in [world.dates.settles, world.dates.renews] {
      if rng.chance(0.7) { continue }
      for day in around - rng.below(20)..around + rng.below(20) { counter.holidays.push(day) }
    }

    world.counters[name] = counter
  }

  world
}

test "with counters, the adjustment is the lowest that any open days would give" (
  seed: u32,
  counter_seed: u32,
) {
  world = with_counters(draw_world(seed, 1), counter_seed)
  expect world.real_adjustment() == world.model_adjustment()
}

test "with counters and the option, the adjustment is the lowest that any open days would give" (
  seed: u32,
  terms_seed: u32,
  counter_seed: u32,
) {
  world = with_counters(draw_exchanges(seed, terms_seed), counter_seed)
  expect world.real_adjustment(may_exchange: true)
    == world.model_adjustment() - world.lines.sum(on_line => world.saving_with_option(on_line))
}

test "counters cost something in many of the worlds" {
  dearer = List.filled_by(100, seed => u32(seed)).count(seed => {
    world = draw_world(seed, 1)
    with_counters(world, seed).real_adjustment() > world.real_adjustment()
  })

  expect dearer >= 30
}

const impossible = 1_000_000_000_000

// The least that the trips over an old leg and a new one around it cost. A pass for the new leg may
// start with a trip over either. If there's an `exchange`, a pass over the new leg's stops has to
// start between those two days, with a trip over its own section.
fn World.cheapest_across(self, inner: Travel, outer: Travel, exchange: (Int, Int)?) -> Int {
  var from = List.filled(outer.trips.size + 1, 0), owing = List.filled(from.size, impossible)
  for at in reverse 0..outer.trips.size {
    day = @dates.starts + at
    ridden = if day < @dates.moves { inner } else { outer }
    fares = ridden.trips[at] * 2 * ridden.section.fare
    from[at] = fares + from[at + 1]
    owing[at] = fares + owing[at + 1]
    if ridden.trips[at] == 0 or not ridden.can_buy[at] { continue }

    for is_own in [true, false] {
      section = if is_own { ridden.section } else { outer.section }
      is_whole = section.name.size == outer.section.name.size
      counts = is_own and is_whole and exchange is some((first, last)) and first <= day <= last
      for offer in section.offers {
        useful_until = if is_whole { @dates.renews } else { @dates.moves }
        after = min(day_after_term(day, offer.months), useful_until) - @dates.starts
        from[at] = min(from[at], offer.price + from[after])
        owing[at] = min(owing[at], offer.price + if counts { from[after] } else { owing[after] })
      }
    }
  }

  if exchange is none { from[0] } else { owing[0] }
}

// For a line that's its operator's only one, with one leg on each route, the old inside the new.
fn World.lowest_for_longer_ride(self, on_line: Line, may_exchange: Bool) -> Int {
  var unpaid = [on_line.old_legs[0], on_line.new_legs[0]].map(leg => @travel(on_line, leg))
  held = on_line.held else return @cheapest_across(unpaid[0], unpaid[1], none)

  new_leg = on_line.new_legs[0]
  serves = held.reaches(new_leg) and held.ends() > @dates.moves
  may_go = not serves or may_exchange and held.ends() <= @dates.renews
  is_over_new_stops = held.reaches(new_leg) and held.section.name.size == new_leg.name.size
  is_reached = unpaid.map(travel => held.reaches(travel.section))
  var lowest = impossible
  for day in @dates.starts..held.ends() {
    for at, reached in is_reached {
      if reached and held.starts <= day < @dates.renews {
        unpaid[at].trips[day - @dates.starts] = 0
      }
    }

    if not may_go or day < @dates.settles or not @is_open(held.section, day) { continue }
    if held.refund(day) > 0 {
      lowest = min(lowest, @cheapest_across(unpaid[0], unpaid[1], none) - held.refund(day))
    }

    ExchangeTerms { method, fee, grace_days, within_days } =
      held.section.operator.exchange else continue
    refund = held.refund_by(RefundTerms { method, fee, grace_days }, day)
    if may_exchange and refund > 0 and not is_over_new_stops {
      cost = @cheapest_across(unpaid[0], unpaid[1], (day + 1, day + within_days))
      lowest = min(lowest, cost - refund)
    }
  }

  min(lowest, @cheapest_across(unpaid[0], unpaid[1], none))
}

// Each of two operators has a ride that gets longer, or else keeps its stops at other prices.
fn draw_longer_rides(seed: u32) -> World {
  var rng = random.new(seed), lines = List<Line>()
  dates = draw_dates(edit rng)
  for usual in rng.sample([rail, bus, tram], 2) {
    operator = Operator { ..usual, exchange: draw_exchange_terms(edit rng) }
    sections =
      ["BC", "DCB", "ABCD", "DCBA", "ABCDE"].map(name => draw_section(edit rng, operator, name))
    inner = rng.below(4)
    (old_leg, new_leg) = (sections[inner], sections[rng.between(inner + 1, 4)])
    held_for = if rng.chance(0.6) { old_leg } else { pick(edit rng, sections) }
    held: Held? = if rng.chance(0.85) { draw_held(edit rng, dates, held_for) } else { none }
    lines.push(Line { old_legs: [old_leg], new_legs: [new_leg], held })
  }

  old_work = draw_workplace(edit rng, dates)
  world = World { dates, old_work, new_work: draw_workplace(edit rng, dates), lines }
  if rng.chance(0.3) { with_counters(world, seed) } else { world }
}

test "a ride that gets longer has the lowest adjustment that the rules allow" (seed: u32) {
  set_time_limit(120s)
  world = draw_longer_rides(seed)
  for may_exchange in [false, true] {
    expect world.real_adjustment(may_exchange)
      == world.lines.sum(on_line => world.lowest_for_longer_ride(on_line, may_exchange))
  }
}

test "a pass that starts before the move saves something in many of the worlds" {
  helped = List.filled_by(100, seed => draw_longer_rides(u32(seed))).count(world => {
    world.lines.any(on_line => {
      on_line.old_legs[0].name.size < on_line.new_legs[0].name.size
        and world.lowest_for_longer_ride(on_line, false) < world.lowest_adjustment(on_line)
    })
  })

  expect helped >= 20
}
