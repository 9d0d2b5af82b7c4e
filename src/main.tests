// These tests run the real main on a simulated machine.
import csv
import json
import server/scenarios { CommandResult, run_command }
import ./intakes {
  employee, from_minato, held, intake, like_g002, sample, section, to_kawabe, to_minato,
  with_counter, with_exchange, with_sections, with_settlement,
}

const sample_plan: Str = embed "../sample/spring-plan.txt"
const exchange_sample: Str = embed "../sample/exchange.json"
const readme: Str = embed "../README.md"

const sample_rows = payroll(["G001,38540,22560,15980", "G002,1320,27780,-26460"])
const tuesday_to_saturday = `{"weekdays": ["tue", "wed", "thu", "fri", "sat"]}`

fn with_tool(scene: fn()) {
  scenarios.run(main, autostart: false, files: [("spring.json", sample)], scene)
}

fn payroll(rows: [Str]) -> Text { "employee,new_costs,refunds,adjustment\n{rows.join("\n")}\n" }

fn expect_output(command: Str, input: Str, stdout: Str) {
  with_tool(() => {
    expect run_command(command, input: input) == CommandResult { stdout }
  })
}

// Both commands refuse the file and print nothing, with or without the option.
fn expect_refusal(input: Str, message: Str) {
  with_tool(() => {
    for command in ["payroll -", "plan -", "payroll --exchange -", "plan --exchange -"] {
      expect run_command(command, input: input)
        == CommandResult { exit_code: 1, stderr: "passes: {message}\n" }
    }
  })
}

// The employee is listed after one who has no mistakes, and who gets no row either.
fn expect_employee_refused(entry: Str, message: Str) {
  expect_refusal(intake([like_g002("G001"), entry]), message)
}

// --- The command line, and ordinary plans ---

test "payroll gets a row for each employee, from a file or standard input" with scenarios {
  with_tool(() => {
    expect run_command("payroll spring.json") == CommandResult { stdout: sample_rows }
    expect run_command("payroll -", input: sample) == CommandResult { stdout: sample_rows }
  })
}

test "a missing file or a wrong command exits with 2" with scenarios {
  with_tool(() => {
    expect run_command("payroll x")
      == CommandResult { exit_code: 2, stderr: "passes: \"x\": no such file or folder\n" }
    expect run_command("pay spring.json").exit_code == 2
  })
}

test "each employee is told what to keep, surrender, buy and pay" with scenarios {
  with_tool(() => {
    expect run_command("plan spring.json") == CommandResult { stdout: sample_plan }
  })
}

test "README.md shows what its commands print" with scenarios {
  (command, path, input, lines_left_out) = each(
    ("payroll", "sample/spring.json", sample, 0),
    ("plan", "sample/spring.json", sample, 15),
    ("plan --exchange", "sample/exchange.json", exchange_sample, 0),
  )

  expect readme.contains("    tmp/main {command} {path}\n")
  with_tool(() => {
    lines = run_command("{command} -", input: input).stdout.lines().map(line => "    {line}\n")
    expect lines.size > lines_left_out
    expect readme.contains("\n\n{lines[lines_left_out..].join("")}\n")
  })
}

test "a pass with no refund left is shown as left to expire" with scenarios {
  with_tool(() => {
    output = run_command("plan -", input: sample.replace("2027-06-03", "2027-10-01")).stdout
    expect output.contains("G002\n  let expire  Bay Rail Aoba-Minato")
  })
}

test "a late settlement pays the fares since the move, and backdates no surrender" with scenarios {
  input =
    with_settlement(intake([from_minato("G020", "2027-06-29", ["Kawabe-Plant"])]), "2027-07-01")
  stdout = """
    G020
      surrender   Bay Rail Aoba-Minato   6-month pass from 2027-04-01, on 2027-07-01  -9,280
      buy         City Bus Kawabe-Plant  1-month pass from 2027-07-07                 10,200
      buy         City Bus Kawabe-Plant  1-month pass from 2027-08-31                 10,200
      pay fares   City Bus Kawabe-Plant  17 round trips, on                            8,500
                                         2027-06-29 2027-06-30 2027-07-01 2027-07-02
                                         2027-07-05 2027-07-06 2027-08-16 2027-08-17
                                         2027-08-18 2027-08-19 2027-08-20 2027-08-23
                                         2027-08-24 2027-08-25 2027-08-26 2027-08-27
                                         2027-08-30
      adjustment                                                                      19,620

    """

  expect_output("plan -", input, stdout)
}

test "a pass goes back in its days of grace if that pays for the rides it gives up" with scenarios {
  moves = [("G021", "04-01"), ("G022", "04-08"), ("G023", "04-09"), ("G024", "04-26")]
  input = intake(moves.map(((id, day)) => from_minato(id, "2027-{day}", [])))
  stdout = payroll([
    "G021,0,47120,-47120", "G022,1980,46460,-44480", "G023,2640,46460,-43820",
    "G024,0,37780,-37780",
  ])

  expect_output("payroll -", with_settlement(input, "2027-04-01"), stdout)
}

test "a month's pass from January 31 lasts through a leap February" with scenarios {
  passes = [held("Aoba-Minato", "2028-01-31", 1, 10_000)]
  input = intake([employee("G025", "2028-01-31", ["Aoba-Minato"], ["Aoba-Kawabe"], passes)])
    .replace(`"renews": "2027-10-01"`, `"renews": "2028-04-01"`)
    .replace(`"starts": "2027-04-01"`, `"starts": "2027-10-01"`)
  stdout = """
    G025
      keep        Bay Rail Aoba-Minato  1-month pass from 2028-01-31      0
      buy         Bay Rail Aoba-Kawabe  1-month pass from 2028-03-01  7,000
      adjustment                                                      7,000

    """

  expect_output("plan -", with_settlement(input, "2028-01-31"), stdout)
}

test "a section that's listed twice in a route is ridden twice, on one pass" with scenarios {
  input = intake([
    employee("G026", "2027-09-13", [], ["Kawabe-Plant"], []),
    employee("G027", "2027-09-13", [], ["Kawabe-Plant", "Kawabe-Plant"], []),
  ])

  stdout = """
    G026
      pay fares   City Bus Kawabe-Plant  15 round trips, on                           7,500
                                         2027-09-13 2027-09-14 2027-09-15 2027-09-16
                                         2027-09-17 2027-09-20 2027-09-21 2027-09-22
                                         2027-09-23 2027-09-24 2027-09-25 2027-09-27
                                         2027-09-28 2027-09-29 2027-09-30
      adjustment                                                                      7,500

    G027
      buy         City Bus Kawabe-Plant  1-month pass from 2027-09-13  10,200
      adjustment                                                       10,200

    """

  expect_output("plan -", input, stdout)
}

test "with no offers, a pass refunds nothing by months, and as usual by round trips"
    with scenarios {
  legs: List<Text> = ["Aoba-Minato", "Minato-Institute"]
  passes = [to_minato, held("Minato-Institute", "2027-04-01", 6, 48_600)]
  input = intake([employee("G030", "2027-06-01", legs, [], passes)])
    .replace(
      `{"months": 1, "price": 10000}, {"months": 3, "price": 28500}, {"months": 6, "price": 48000}`,
      "",
    )
    .replace(
      `{"months": 1, "price": 9000}, {"months": 3, "price": 25600}, {"months": 6, "price": 48600}`,
      "",
    )
  stdout = """
    G030
      let expire  Bay Rail Aoba-Minato       6-month pass from 2027-04-01                       0
      surrender   City Bus Minato-Institute  6-month pass from 2027-04-01, on 2027-05-28  -22,560
      pay fares   City Bus Minato-Institute  1 round trip, on                                 440
                                             2027-05-31
      adjustment                                                                          -22,120

    """

  expect_output("plan -", input, stdout)
}

test "two passes on one line give the same pay in either order" with scenarios {
  input = intake([
    employee("G003", "2027-09-29", ["Aoba-Kawabe"], [], [to_minato, to_kawabe]),
    employee("G004", "2027-09-29", ["Aoba-Kawabe"], [], [to_kawabe, to_minato]),
  ])

  expect_output("payroll -", input, payroll(["G003,0,27780,-27780", "G004,0,27780,-27780"]))
}

// People who ride Aoba-Minato until September 21, with these passes.
fn on_ten_days(holders: [(Str, List<Text>)]) -> Text {
  employees = holders.map(((id, passes)) => employee(id, "2027-09-21", ["Aoba-Minato"], [], passes))
  with_settlement(intake(employees), "2027-04-02")
    .replace(`"method": "months"`, `"method": "ten_days"`)
}

const until_july = held("Aoba-Minato", "2027-04-01", 3, 28_500)
const for_july = held("Aoba-Minato", "2027-07-01", 1, 10_000)

test "a pass that a new one makes useless goes back at once, in either order" with scenarios {
  expect_output(
    each("payroll -", "payroll --exchange -"),
    on_ten_days([("G002", [until_july, for_july]), ("G003", [for_july, until_july])]),
    payroll(["G002,48000,36740,11260", "G003,48000,36740,11260"]),
  )
}

test "the plan shows the day on which a useless pass goes back" with scenarios {
  stdout = """
    G002
      surrender   Bay Rail Aoba-Minato  3-month pass from 2027-04-01, on 2027-04-02  -26,960
      surrender   Bay Rail Aoba-Minato  1-month pass from 2027-07-01, on 2027-04-02   -9,780
      buy         Bay Rail Aoba-Minato  6-month pass from 2027-04-05                  48,000
      adjustment                                                                      11,260

    """

  expect_output("plan -", on_ten_days([("G002", [until_july, for_july])]), stdout)
}

// --- Rides that get longer ---

test "a pass for a longer ride starts before the move, if that saves money" with scenarios {
  moves = [("G002", "06-15"), ("G003", "07-01"), ("G004", "08-20"), ("G005", "09-15")]
  input = intake(moves.map(((id, day)) => from_minato(id, "2027-{day}", ["Aoba-Beyond"])))
  stdout = payroll([
    "G002,41600,27780,13820",
    "G003,30800,19280,11520",
    "G004,30800,19280,11520",
    "G005,9360,0,9360",
  ])

  expect_output(each("payroll -", "payroll --exchange -"), input, stdout)
}

test "the plan shows a pass that starts before the move under the new leg's name" with scenarios {
  stdout = """
    G002
      surrender   Bay Rail Aoba-Minato  6-month pass from 2027-04-01, on 2027-05-31  -27,780
      buy         Bay Rail Aoba-Beyond  1-month pass from 2027-06-01                  10,800
      buy         Bay Rail Aoba-Beyond  3-month pass from 2027-07-01                  30,800
      adjustment                                                                      13,820

    """

  expect_output("plan -", intake([from_minato("G002", "2027-06-15", ["Aoba-Beyond"])]), stdout)
}

// --- Exchanges ---

test "with the option and no exchange terms, a pass that serves goes if that's cheaper"
    with scenarios {
  input = intake([
    from_minato("G006", "2027-06-01", ["Aoba-Kawabe"]),
    from_minato("G007", "2027-07-01", ["Aoba-Kawabe"]),
  ])

  expect_output("payroll --exchange -", input, payroll(["G006,27000,27780,-780", "G007,0,0,0"]))
}

test "an exchange's refund counts under refunds, and only with the option" with scenarios {
  input = with_exchange(sample, 7)
  stdout = payroll(["G001,65540,54320,11220", "G002,1320,27780,-26460"])
  with_tool(() => {
    expect run_command("payroll --exchange -", input: input) == CommandResult { stdout }
    expect run_command("payroll -", input: input) == run_command("payroll spring.json")
    expect run_command("plan -", input: input) == CommandResult { stdout: sample_plan }
  })
}

test "the plan shows each exchange, and the pass to buy at the same visit" with scenarios {
  employees = [
    from_minato("G003", "2027-07-01", ["Aoba-Kawabe"]),
    from_minato("G004", "2027-09-14", ["Minato-Hama"]),
    from_minato("G005", "2027-07-01", ["Aoba-Minato"]),
  ]

  stdout = """
    G003
      exchange    Bay Rail Aoba-Minato  6-month pass from 2027-04-01, on 2027-06-30                -23,750
      buy         Bay Rail Aoba-Kawabe  3-month pass from 2027-07-01, in exchange for Aoba-Minato   20,000
      adjustment                                                                                    -3,750

    G004
      exchange    Bay Rail Aoba-Minato  6-month pass from 2027-04-01, on 2027-09-10                -5,060
      buy         Bay Rail Minato-Hama  1-month pass from 2027-09-14, in exchange for Aoba-Minato   7,800
      pay fares   Bay Rail Aoba-Minato  1 round trip, on                                              660
                                        2027-09-13
      adjustment                                                                                    3,400

    G005
      keep        Bay Rail Aoba-Minato  6-month pass from 2027-04-01  0
      adjustment                                                      0

    """

  expect_output("plan --exchange -", with_exchange(intake(employees), 7), stdout)
}

test "an exchange's new pass has to start within the operator's days" with scenarios {
  employees = [
    from_minato("G008", "2027-06-03", ["Minato-Hama"]),
    from_minato("G009", "2027-06-04", ["Minato-Hama"]),
  ]
  expect_output(
    "payroll --exchange -",
    with_exchange(intake(employees), 3),
    payroll(["G008,31320,31760,-440", "G009,29640,29090,550"]),
  )
}

test "a pass that's good on the renewal date is exchanged only if it doesn't serve" with scenarios {
  passes = [held("Aoba-Minato", "2027-04-02", 6, 48_000)]
  employees = [
    employee("G010", "2027-07-01", ["Aoba-Minato"], ["Aoba-Kawabe"], passes),
    employee("G011", "2027-07-02", ["Aoba-Minato"], ["Minato-Hama"], passes),
  ]

  expect_output(
    "payroll --exchange -",
    with_exchange(intake(employees), 7),
    payroll(["G010,0,0,0", "G011,22200,23750,-1550"]),
  )
}

test "one new pass counts for one exchange, in either order" with scenarios {
  to_mori = held("Yama-Mori", "2027-04-01", 6, 28_800)
  employees = [
    employee(
      "G012",
      "2027-07-01",
      ["Yama-Mori", "Aoba-Minato"],
      ["Minato-Hama"],
      [to_mori, to_minato],
    ),
    employee(
      "G013",
      "2027-07-01",
      ["Aoba-Minato", "Yama-Mori"],
      ["Minato-Hama"],
      [to_minato, to_mori],
    ),
  ]

  expect_output(
    "payroll --exchange -",
    with_exchange(intake(employees), 7),
    payroll(["G012,22200,35230,-13030", "G013,22200,35230,-13030"]),
  )
}

// --- Counters ---

test "a pass goes back early, even on a day off, if waiting for the counter would cost more"
    with scenarios {
  (calendar, day) = each(
    (`{"holidays": ["2027-05-31"]}`, "2027-05-28"),
    (`{"holidays": ["2027-05-28", "2027-05-31"], "extra_days": ["2027-05-29"]}`, "2027-05-29"),
  )

  stdout = """
    G002
      surrender   Bay Rail Aoba-Minato  6-month pass from 2027-04-01, on {day}  -27,780
      pay fares   Bay Rail Aoba-Minato  3 round trips, on                              1,980
                                        2027-05-31 2027-06-01 2027-06-02
      adjustment                                                                     -25,800

    """

  expect_output("plan -", with_counter(intake([like_g002()]), "Bay Rail", calendar), stdout)
}

test "a pass goes back after its last ride if waiting for the counter costs nothing"
    with scenarios {
  input = intake([from_minato("G002", "2027-06-30", [])])
  stdout = """
    G002
      surrender   Bay Rail Aoba-Minato  6-month pass from 2027-04-01, on 2027-06-30  -19,280
      adjustment                                                                     -19,280

    """

  expect_output("plan -", with_counter(input, "Bay Rail", `{"holidays": ["2027-06-29"]}`), stdout)
}

test "a pass is left to expire if no open day would save anything" with scenarios {
  input = with_settlement(intake([from_minato("G002", "2027-08-02", [])]), "2027-07-01")
  calendar = `{"weekdays": [], "extra_days": ["2027-07-01", "2027-08-02"]}`
  stdout = """
    G002
      let expire  Bay Rail Aoba-Minato  6-month pass from 2027-04-01  0
      adjustment                                                      0

    """

  expect_output("plan -", with_counter(input, "Bay Rail", calendar), stdout)
}

test "a pass goes back after the renewal if the counter is shut until then" with scenarios {
  passes = [held("Aoba-Minato", "2027-04-15", 12, 96_000)]
  input = intake([employee("G028", "2027-10-01", ["Aoba-Minato"], [], passes)])
  calendar = `{"holidays": ["2027-09-30", "2027-10-01"]}`
  stdout = """
    G028
      surrender   Bay Rail Aoba-Minato  12-month pass from 2027-04-15, on 2027-10-04  -47,780
      adjustment                                                                      -47,780

    """

  expect_output("plan -", with_counter(input, "Bay Rail", calendar), stdout)
}

test "payroll pays for the rides that a shut counter costs" with scenarios {
  expect_output(
    "payroll -",
    with_counter(sample, "Bay Rail", `{"holidays": ["2027-05-28", "2027-05-31"]}`),
    payroll(["G001,38540,22560,15980", "G002,2640,27780,-25140"]),
  )
}

test "an exchange is on an open day, and its new pass may start on a shut one" with scenarios {
  input = with_counter(exchange_sample, "Bay Rail", `{"holidays": ["2027-06-30", "2027-07-01"]}`)
  stdout = """
    G003
      exchange    Bay Rail Aoba-Minato  6-month pass from 2027-04-01, on 2027-06-29                -23,750
      buy         Bay Rail Aoba-Kawabe  3-month pass from 2027-07-01, in exchange for Aoba-Minato   20,000
      pay fares   Bay Rail Aoba-Minato  1 round trip, on                                               660
                                        2027-06-30
      adjustment                                                                                    -3,090

    """

  expect_output("plan --exchange -", input, stdout)
}

test "a pass that starts on a shut day is bought ahead" with scenarios {
  input = with_counter(with_settlement(sample, "2027-05-25"), "City Bus", tuesday_to_saturday)
  g001 = """
    G001
      keep        Bay Rail Aoba-Minato       6-month pass from 2027-04-01                           0
      surrender   City Bus Minato-Institute  6-month pass from 2027-04-01, on 2027-05-28      -22,560
      buy         City Bus Kawabe-Plant      1-month pass from 2027-06-07, buy by 2027-06-05   10,200
      buy         City Bus Kawabe-Plant      1-month pass from 2027-07-07                      10,200
      buy         City Bus Kawabe-Plant      1-month pass from 2027-08-31                      10,200
      pay fares   City Bus Minato-Institute  1 round trip, on                                     440
                                             2027-05-31
      pay fares   City Bus Kawabe-Plant      15 round trips, on                                 7,500
                                             2027-06-01 2027-06-02 2027-06-03 2027-06-04
                                             2027-08-16 2027-08-17 2027-08-18 2027-08-19
                                             2027-08-20 2027-08-23 2027-08-24 2027-08-25
                                             2027-08-26 2027-08-27 2027-08-30
      adjustment                                                                               15,980
    """

  g002 = sample_plan.cut_text("15,980").1 else panic("G001's total is in the sample")
  expect_output("plan -", input, g001 + g002)
}

test "a pass that starts before the move, on a shut day, is bought ahead" with scenarios {
  input = intake([from_minato("G029", "2027-06-15", ["Aoba-Beyond"])])
  calendar = `{"holidays": ["2027-06-01"]}`
  stdout = """
    G029
      surrender   Bay Rail Aoba-Minato  6-month pass from 2027-04-01, on 2027-05-31      -27,780
      buy         Bay Rail Aoba-Beyond  1-month pass from 2027-06-01, buy by 2027-05-31   10,800
      buy         Bay Rail Aoba-Beyond  3-month pass from 2027-07-01                      30,800
      adjustment                                                                          13,820

    """

  expect_output("plan --exchange -", with_counter(input, "Bay Rail", calendar), stdout)
}

test "nobody is told to buy a pass by a day before the settlement" with scenarios {
  command = each("plan -", "plan --exchange -")
  input =
    with_settlement(intake([employee("G014", "2027-09-06", [], ["Aoba-Minato"], [])]), "2027-09-06")
  stdout = """
    G014
      buy         Bay Rail Aoba-Minato  1-month pass from 2027-09-07  10,000
      pay fares   Bay Rail Aoba-Minato  1 round trip, on                 660
                                        2027-09-06
      adjustment                                                      10,660

    """

  expect_output(command, with_counter(input, "Bay Rail", tuesday_to_saturday), stdout)
}

// --- Mistakes in the file ---

test "a mistake in the input prints nothing for payroll" with scenarios {
  (right, wrong, message) = each(
    ("G002", "G001", "employee G001 is listed more than once"),
    ("2027-06-03", "2017-06-03", "employee G002 moves on 2017-06-03, which is outside the period"),
    (
      `"2027-04-01", "months"`,
      `"2028-04-01", "months"`,
      "employee G001 holds a pass from 2028-04-01, which is after the period",
    ),
    ("2027-10-01", "2027-05-01", `"period": must start and settle before it renews`),
  )

  expect_refusal(sample.replace(right, wrong), message)
}

test "nobody is docked for a surrender in a mistyped year" with scenarios {
  mistyped = with_settlement(sample, "2026-05-24").replace("2027-06-03", "2027-04-01")
  expect_refusal(mistyped, `"period": can't settle before it starts`)
}

test "bad exchange terms refuse the file, with or without the option" with scenarios {
  command = each("payroll -", "payroll --exchange -", "plan -", "plan --exchange -")
  with_tool(() => {
    result = run_command(command, input: with_exchange(sample, 0))
    expect result.exit_code == 1 and result.stdout.is_empty()
    expect result.stderr.contains("within_days")
  })
}

test "a counter whose calendar isn't defined refuses the file" with scenarios {
  input = sample.replace(`"Bay Rail": {`, `"Bay Rail": {"counter": "kiosk", `)
  expect_refusal(input, `operator Bay Rail: there's no calendar named "kiosk"`)
}

test "an unlikely offer is reported before a bad id" with scenarios {
  expect_refusal(
    intake([like_g002("=G031")]).replace(`"fare": 220`, `"fare": 22`),
    "section Minato-Institute offers a 1-month pass at 9,000 yen, "
      + "which isn't 6 to 150 fares of 22 yen for each month",
  )
}

// Each is some right text, its wrong form, and the start of the message.
const mistakes_in_order: List<(Text, Text, Text)> = [
  (`"E4"`, `"E4 "`, `"employees[3].id": can't be empty`),
  (`"City Bus": {`, `"City Bus": {"counter": "kiosk", `, "operator City Bus: there's no calendar"),
  (`Rail", "stops": ["Yama"`, `Ferry", "stops": ["Yama"`, "section Yama-Mori: there's no operator"),
  (`"Mori"`, `"Mori "`, "section Yama-Mori: the stop"),
  (`"fare": 200`, `"fare": 20`, "section Yama-Mori offers"),
  (`"Institute"`, `""`, "section Minato-Institute: the stop"),
  (`"E1`, `"=E1`, "the id \"=E1"),
  (`E1"`, `E1\u200b"`, `the id "E1<U+200B>" can't have`),
  (`["Minato-Hama"]`, `["Ferry"]`, "employee E1: there's no section"),
  (`"E2"`, `"@E2"`, `the id "@E2" can't start with`),
  (`"E3"`, `"Ｅ２"`, "employee Ｅ２ is listed more than once"),
  ("2027-06-15", "2017-06-15", "employee E1 moves on 2017-06-15"),
  ("2027-04-03", "2028-04-03", "employee E1 holds a pass from 2028-04-03"),
  ("47000", "470000", "employee E1 holds a pass for Aoba-Minato at 470,000 yen"),
  ("2027-04-02", "2026-04-02", "employee E1 holds a pass for Aoba-Minato from 2026-04-02"),
]

test "of several mistakes, the first in a fixed order is reported" with scenarios {
  passes = [
    held("Aoba-Minato", "2027-04-02", 6, 47_000),
    held("Aoba-Kawabe", "2027-04-03", 1, 7_000),
  ]
  e1 = employee("E1", "2027-06-15", ["Aoba-Minato"], ["Minato-Hama"], passes)
  var input = intake([e1, like_g002("E2"), like_g002("E3"), like_g002("E4")])
  mistakes = mistakes_in_order[each(0..mistakes_in_order.size)..]
  for (right, wrong, _) in mistakes { input = input.replace(right, wrong) }

  with_tool(() => {
    result = run_command("payroll -", input: input)
    expect result.exit_code == 1 and result.stderr.starts_with("passes: {mistakes[0].2}")
  })
}

// --- Slips in held passes ---

test "a pass that's listed twice is refused" with scenarios {
  expect_employee_refused(
    like_g002(passes: [to_minato, to_minato]),
    "employee G002 holds two passes from 2027-04-01 over the same stops: Aoba-Minato and Aoba-Minato",
  )
}

test "a pass that's listed again backward, with another term and price, is refused" with scenarios {
  expect_employee_refused(
    like_g002(passes: [to_minato, to_kawabe, held("Minato-Aoba", "2027-04-01", 3, 28_500)]),
    "employee G002 holds two passes from 2027-04-01 over the same stops: Aoba-Minato and Minato-Aoba",
  )
}

test "passes for one section that start on different days are accepted" with scenarios {
  passes = ["2027-04-01", "2027-07-01"].map(starts => held("Aoba-Minato", starts, 3, 28_500))
  expect_output(
    "payroll -",
    intake([like_g002(passes: passes)]),
    payroll(["G002,1320,36560,-35240"]),
  )
}

test "a held pass whose price is far from the listed one is refused" with scenarios {
  (price, shown) = each((480_000, "480,000"), (23_999, "23,999"))
  expect_employee_refused(
    like_g002(passes: [held("Aoba-Minato", "2027-04-01", 6, price)]),
    "employee G002 holds a pass for Aoba-Minato at {shown} yen, "
      + "which isn't between half and double the listed price of 48,000",
  )
}

test "double or half the listed price is accepted, and any price for an unlisted term"
    with scenarios {
  input = intake([
    like_g002("G-1", [held("Aoba-Minato", "2027-04-01", 6, 96_000)]),
    like_g002("G-2", [held("Aoba-Minato", "2027-04-01", 6, 24_000)]),
    employee(
      "G-4",
      "2027-05-25",
      ["Kawabe-Plant"],
      [],
      [held("Kawabe-Plant", "2027-04-01", 6, 130_000)],
    ),
  ])

  expect_output("payroll -", input, payroll([
    "G-1,1320,75780,-74460", "G-2,1320,3780,-2460", "G-4,0,102480,-102480",
  ]))
}

test "a pass that ran out before the period is refused" with scenarios {
  starts = each("2026-04-01", "2026-10-01")
  expect_employee_refused(
    like_g002(passes: [held("Aoba-Minato", starts, 6, 48_000)]),
    "employee G002 holds a pass for Aoba-Minato from {starts}, which ran out before the period",
  )
}

test "a pass whose last day is the period's first is accepted" with scenarios {
  input = intake([like_g002(passes: [held("Aoba-Minato", "2026-10-02", 6, 48_000)])])
  expect_output("payroll -", input, payroll(["G002,5280,0,5280"]))
}

// --- Slips in prices and stops ---

test "a dropped zero in a fare or an offer is refused" with scenarios {
  (right, wrong, message) = each(
    (
      `"fare": 220`,
      `"fare": 22`,
      "section Minato-Institute offers a 1-month pass at 9,000 yen, "
        + "which isn't 6 to 150 fares of 22 yen for each month",
    ),
    (
      `"price": 10000`,
      `"price": 1000`,
      "section Aoba-Minato offers a 1-month pass at 1,000 yen, "
        + "which isn't 6 to 150 fares of 330 yen for each month",
    ),
  )

  expect_refusal(sample.replace(right, wrong), message)
}

test "an unlikely offer is refused even in a section that nobody uses" with scenarios {
  unused = section("Plant-Dorm", "City Bus", ["Plant", "Dorm"], 200, [(1, 8_000), (3, 3_599)])
  expect_refusal(
    with_sections(sample, [unused]),
    "section Plant-Dorm offers a 3-month pass at 3,599 yen, "
      + "which isn't 6 to 150 fares of 200 yen for each month",
  )
}

test "exactly 6 or 150 fares a month is accepted, and any fare with no offers" with scenarios {
  unused = each(
    section("Plant-Dorm", "City Bus", ["Plant", "North Dorm"], 200, [(1, 30_000), (3, 3_600)]),
    section("Plant-Gate", "City Bus", ["Plant", "正門"], 1, []),
    section("Shuttle", "City Bus", ["Plant", "Gate"], 0, [(1, 0)]),
  )

  expect_output("payroll -", with_sections(sample, [unused]), sample_rows)
}

test "a stop with a stray space is refused" with scenarios {
  input = sample
    .replace(`"Sakura", "Kawabe", "Minato"`, `"Sakura ", "Kawabe", "Minato"`)
    .replace("2027-06-01", "2027-07-15")
  expect_refusal(
    input,
    "section Aoba-Minato: the stop \"Sakura \" can't be empty, start or end with a space, "
      + "or have a control or format character",
  )
}

// --- Slips in ids ---

test "an id that a spreadsheet would run is refused" with scenarios {
  id = each("=1+1", "+1", "-G002", "@SUM(A1)")
  expect_employee_refused(
    like_g002(id),
    "the id \"{id}\" can't start with =, +, - or @, which a spreadsheet takes for a formula",
  )
}

test "an id may have =, +, - or @ after its first character" with scenarios {
  expect_output("payroll -", intake([like_g002("G-1=+@")]), payroll(["G-1=+@,1320,27780,-26460"]))
}

test "an id may start with a full-width equals sign" with scenarios {
  expect_output("payroll -", intake([like_g002("＝1")]), payroll(["＝1,1320,27780,-26460"]))
}

data PayrollRow is csv.Csv { employee: Text, new_costs: Int, refunds: Int, adjustment: Int }

// Reads the CSV back, since quotes round a cell don't stop a spreadsheet from running it.
test "whatever an id starts with, it reaches payroll unchanged and harmless, or is refused"
    with scenarios {
  id = "{Char(u8(each(0..128)))}1,+1"
  is_safe = id[0] is '!'..='~' and not "=+-@".contains(id[..1])
  with_tool(() => {
    result = run_command("payroll -", input: sample.replace(`"G002"`, json.quote(id)))
    if is_safe {
      expect result.exit_code == 0
      expect csv.decode<PayrollRow>(result.stdout, ',').map(row => row.employee) == ["G001", id]
    } else {
      expect result.exit_code == 1 and result.stdout.is_empty()
    }
  })
}

test "an id that's listed again with a zero-width space is refused" with scenarios {
  expect_refusal(
    sample.replace(`"G002"`, `"G001\u200b"`),
    "the id \"G001<U+200B>\" can't have a control or format character",
  )
}

test "an id that's listed again in full-width forms is refused" with scenarios {
  expect_refusal(sample.replace("G002", "Ｇ００１"), "employee Ｇ００１ is listed more than once")
}

test "an id's case matters, and a full-width one is printed as written" with scenarios {
  ids = ["G002", "g002", "Ｇ００３"]
  expect_output(
    "payroll -",
    intake(ids.map(id => like_g002(id))),
    payroll(["G002,1320,27780,-26460", "g002,1320,27780,-26460", "Ｇ００３,1320,27780,-26460"]),
  )
}

test "a plan's heading is the id as written" with scenarios {
  id = each("Ｇ００２", "G\u{2028}2")
  expect_output("plan -", sample.replace("G002", id), sample_plan.replace("G002", id))
}
