// Compares the reports and `release` with a plain model, on generated rundowns. The model is
// written from the words of SPEC.md, README.md and NOTES.md, and calls nothing of the program's.
import csv
import server/scenarios { CommandResult, run_command, write_file }
import ../main { export_all, header, output, plan_header, with_empty_store }

// There are few screws and times, so that repeats and ties are common. The turns are listed in the
// order that NOTES.md gives to a tie.
table Turn    | result: Str | torque: Str | angle: Str | hundredths: Int {
  back_pass   | "pass"      | "11.000"    | "-0.50"    | -50
  pass        | "pass"      | "9.000"     | "90.00"    | 9000
  hard_pass   | "pass"      | "10.000"    | "90.00"    | 9000
  reject      | "reject"    | "1.000"     | "-0.50"    | -50
  bare_loosen | "loosen"    | ""          | "-0.01"    | -1
  loosen      | "loosen"    | "-1.000"    | "-0.01"    | -1
  slip        | "loosen"    | "1.000"     | "0.00"     | 0
  wrong_way   | "loosen"    | ""          | "7.25"     | 725
}

type Name = a | b
type Second = Int where 0 <= it <= 5
data Sent { screw: Name, second: Second, turn: Turn }

fn Sent.time(self) -> Text { "2027-01-07T06:00:0{@second}.000Z" }

fn Sent.line(self) -> Text {
  "{@screw},{@time()},{@turn.result},{@turn.torque},{@turn.angle}"
}

fn Sent.backs_off(self) -> Bool { @turn is :bare_loosen | :loosen }

fn model_is_open(sent: Sent, all: [Sent]) -> Bool {
  own = all.filter(other => other.screw == sent.screw)
  sent.turn is :reject and not own.any(middle => own.any(last => {
    middle.backs_off()
      and last.turn.result != "loosen"
      and sent.second < middle.second < last.second
  }))
}

fn model_verdict(screw: Name, all: [Sent]) -> Str {
  own = all.filter(sent => sent.screw == screw)
  if own.any(sent => model_is_open(sent, all)) { return "rejected" }
  is_tight = own.any(sent => {
    sent.turn.result == "pass"
      and not own.any(other => other.backs_off() and other.second >= sent.second)
  })

  if is_tight { "passed" } else { "loose" }
}

fn model_state(sent: Sent, all: [Sent]) -> Str {
  if sent.turn is not :reject { return "" }
  if model_is_open(sent, all) { "open" } else { "superseded" }
}

fn model_row(sent: Sent, all: [Sent]) -> Text {
  "{sent.line()},{model_state(sent, all)},{model_verdict(sent.screw, all)}"
}

// Returns each rundown that could be sent, in the order of a report.
fn everything() -> List<Sent> {
  var all = List<Sent>()
  for second in 0..=5 {
    for screw in Name.all {
      for turn in Turn.all { all.push(Sent { screw, second, turn }) }
    }
  }

  all
}

// reports.tests checks how the columns line up, so this has one space between them.
fn model_history(screw: Name, all: [Sent]) -> List<Text> {
  own = all.filter(sent => sent.screw == screw)
  lines = own.map(sent => {
    torque = if sent.turn.torque.is_empty() { "-" } else { "{sent.turn.torque} Nm" }
    state = model_state(sent, all)
    Text("{sent.time()} {sent.turn.result} {torque} {sent.turn.angle} deg {state}".trim())
  })

  total = F64(own.sum(sent => sent.turn.hundredths)) / 100
  ["{screw}: {model_verdict(screw, all)}"] + lines + ["total angle: {total.to_fixed(2)} deg"]
}

fn check_reports(first: [Sent], second: [Sent]) {
  with_empty_store(() => {
    for batch in [first, second] {
      write_file("in/1.csv", header + batch.map(sent => "{sent.line()}\n").join(""))
      _ = output("ingest store in")
    }

    all = everything().filter(sent => first.has(sent) or second.has(sent))
    rows = csv.rows(output(export_all), ',')[1..].map(row => row.join(","))
    expect rows == all.map(sent => model_row(sent, all))

    var rejected = ""
    for screw in Name.all {
      if not all.any(sent => sent.screw == screw) { continue }
      lines = output("history store {screw}").lines().map(line => line.words().list().join(" "))
      expect lines == model_history(screw, all)
      if model_verdict(screw, all) == "rejected" { rejected.add("{screw}\n") }
    }

    expect output("rejected store") == rejected
  })
}

test "every report matches a plain model" (first: List<Sent>, second: List<Sent>) with scenarios {
  check_reports(first, second)
}

test "every tie is reported in one order, whichever came first" with scenarios {
  check_reports(if each(false, true) { everything().reversed() } else { everything() }, [])
}

// A screw of the model above is here a position in one of two units, which are in order of name.
table Body | unit: Str {
  plain    | "V"
  longer   | "V-1"
}

// A plan, and what the units were built without. Their passes have torques of 9, 10 and 11.
table Scheme | rows: Str           | without: Name? {
  wide_a     | "a,9,11\n"          | none
  tight_b    | "b,10,10\n"         | none
  both       | "b,9,10\na,10,11\n" | none
  no_a       | "b,9,10\na,10,11\n" | :a
  no_b       | "b,9,10\na,10,11\n" | :b
}

table model_limits(scheme: Scheme, screw: Name) -> (F64, F64)? {
  :wide_a                 | :a => (9, 11)
  :tight_b                | :b => (10, 10)
  :both or :no_a or :no_b | :a => (10, 11)
  :both or :no_a or :no_b | :b => (9, 10)
  _                       | _  => none
}

// `all` is in a history's order.
fn model_fault(screw: Name, scheme: Scheme, all: [Sent]) -> Text? {
  own = all.filter(sent => sent.screw == screw)
  limits = model_limits(scheme, screw)
  if own.is_empty() {
    return if limits is none or scheme.without == screw { none } else { "missing" }
  }

  if model_verdict(screw, all) != "passed" { return Text(model_verdict(screw, all)) }

  (lowest, highest) = try limits
  bad = try own.first_where(sent => {
    sent.turn.result == "pass"
      and not (sent.turn.torque.to_float() is some(torque) and lowest <= torque <= highest)
      and model_is_open(Sent { ..sent, turn: :reject }, all)
  })

  "torque {bad.turn.torque} Nm"
}

fn model_faults(body: Body, scheme: Scheme, sent: [(Body, Sent)]) -> Text {
  all = everything().filter(each => sent.has((body, each)))
  Name.all
    .filter_map(screw => "  {body.unit}/{screw}: {try model_fault(screw, scheme, all)}\n")
    .join("")
}

fn model_units(sent: [(Body, Sent)], kept: Map<Body, Scheme>) -> Text {
  Body.all
    .filter(body => sent.any(((other, _)) => other == body))
    .map(body => {
      scheme = kept.get(body) else return "{body.unit}: not released\n"
      faults = model_faults(body, scheme, sent)
      if faults.is_empty() { "{body.unit}: released\n" } else { "{body.unit}: recall\n{faults}" }
    })
    .join("")
}

// `refit` loosens a screw and tightens it again within every plan, so that releases are common.
type Step = send(Body, Sent) | refit(Body, Name, Second) | release(Scheme, Body, Body?)

// Steps that are drawn at random seldom get as far as a recall, unless they come after these.
fn shipping(scheme: Scheme) -> List<Step> {
  screws = Name.all.filter(screw => scheme.without != screw)
  fitted = Body.all.flat_map(body => screws.map(screw => Step.refit(body, screw, 0)))
  fitted + [Step.release(scheme, :plain, :longer)]
}

test "releases and recalls match a plain model" (shipped: Scheme?, later: List<Step>)
    with scenarios {
  steps = if shipped is some(scheme) { shipping(scheme) + later } else { later }
  with_empty_store(() => {
    var sent = List<(Body, Sent)>(), kept = Map<Body, Scheme>()
    for step in steps {
      match step {
        :send(body, rundown) => sent.push((body, rundown))
        :refit(body, screw, second) => {
          if second > 0 {
            sent.push((body, Sent { screw, second: second - 1, turn: :loosen }))
          }

          sent.push((body, Sent { screw, second, turn: :hard_pass }))
        }
        :release(scheme, first, next) =>
          check_release(scheme, [some(first), next].filter_map(body => body), sent, edit kept)
      }

      write_file(
        "in/1.csv",
        header + sent.map(((body, each)) => "{body.unit}/{each.line()}\n").join(""),
      )
      _ = output("ingest store in")
      expect output("units store") == model_units(sent, kept)
    }
  })
}

fn check_release(
  scheme: Scheme,
  bodies: [Body],
  sent: [(Body, Sent)],
  edit kept: Map<Body, Scheme>,
) {
  var stdout = "", exit_code = 0
  for body in bodies {
    faults = model_faults(body, scheme, sent)
    if faults.is_empty() {
      stdout.add("{body.unit}: released\n")
      kept[body] = scheme
    } else {
      stdout.add("{body.unit}: held\n{faults}")
      exit_code = 1
    }
  }

  write_file("plan.csv", plan_header + scheme.rows)
  option = if scheme.without is some(position) { "--without {position} " } else { "" }
  expect run_command("release store plan.csv {option}{bodies.map(body => body.unit).join(" ")}")
    == CommandResult { exit_code, stdout }
}
