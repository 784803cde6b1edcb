// These tests run the real main on a simulated machine.
import json { Json }
import time
import ./growth { Margin }
import ./helpers { did, everywhere }
import ./salon { Client }
import server/scenarios {
  CommandResult, check_all_or_nothing, check_concurrent, read_file, run_command, start_command,
  write_file,
}

// Runs a command that has to succeed, and returns what it printed.
pub fn hair(arguments: Str) -> Text {
  outcome = run_command(arguments)
  expect (outcome.exit_code, outcome.stderr) == (0, "")
  outcome.stdout
}

// Runs a command that has to be refused and change nothing, and returns the reason.
pub fn refusal(arguments: Str) -> Text {
  before = read_file("salon.json")
  outcome = run_command(arguments)
  expect (outcome.exit_code, outcome.stdout) == (1, "")
  expect read_file("salon.json") == before
  outcome.stderr.trim_prefix("hair: ").trim()
}

// Runs a command that has to find the file damaged and leave it alone, and returns what's wrong.
fn damage(arguments: Str) -> Text {
  before = read_file("salon.json")
  outcome = run_command(arguments)
  expect (outcome.exit_code, outcome.stdout) == (3, "")
  expect read_file("salon.json") == before
  reason = outcome.stderr.strip_prefix("hair: the salon's file is damaged, and was left as it is: ")
  (reason else panic("it says that the file is damaged")).trim()
}

fn move_to_noon(date: Str) {
  scenarios.move_clock((time.parse("{date}T12:00:00Z") else panic("it's valid")) - Clock.now())
}

// The scene begins at noon UTC on 9 January 2027.
pub fn in_salon(scene: fn()) {
  scenarios.run(main, autostart: false, () => {
    move_to_noon("2027-01-09")
    _ = hair("treatments bleach dye henna perm")
    _ = hair("client Ann")
    scene()
  })
}

// A past day can't be booked, so this turns the clock back to it for one command.
pub fn book_in_the_past(name: Str, date: Str, arguments: Str) {
  move_to_noon(date)
  _ = hair("book {name} {date} {arguments}")
  move_to_noon("2027-01-09")
}

pub fn saved_text() -> Text { read_file("salon.json") else panic("it was saved") }

// Replaces text in the salon's file, as someone with an editor might.
pub fn edit_by_hand(from: Str, to: Str) {
  expect saved_text().contains(from)
  write_file("salon.json", saved_text().replace(from, to))
}

// The salon's file, open to any change.
pub data Saved {
  treatments: List<Text> = [],
  rules: List<Rule> = [],
  clients: List<Client> = [],
  margin: Int = 0,
  dropped: List<Text> = [],
}

Saved is Json

// Earlier versions saved things that today's commands refuse. No command can make such a file, so
// this writes the change straight into it.
pub fn save_unchecked(change: fn(edit Saved)) {
  var saved = json.decode<Saved>(saved_text())
  change(edit saved)
  write_file("salon.json", json.encode(saved))
}

// Does that for a visit, which is a client's next one or else replaces the one with that number.
// Its lengths are for the whole head.
pub fn save_unchecked_visit(
  name: Str,
  number: Int,
  on: Str,
  services: Str = "",
  grown_to: Int? = none,
  cut: Int? = none,
) {
  visit = Visit {
    date: time.Date.read(on) else panic("it's valid"),
    grown_to: everywhere(grown_to),
    cut: everywhere(cut),
    services: did(services),
  }

  save_unchecked((edit saved) => {
    edit client = saved.clients.first_where(client => client.name == name) else panic("she's there")
    if client.history.visit(number) is none {
      expect client.history.add(visit) == number
    } else {
      client.history.entries[number - 1].visit = visit
    }
  })
}

test "the margin is 0 until it's set, and is then kept" with scenarios {
  in_salon(() => {
    expect hair("margin") == "Margin: 0% of unmeasured growth.\n"
    for percent in [20, 50, 0, 1] {
      expect hair("margin {percent}") == "Margin: {percent}% of unmeasured growth.\n"
      _ = hair("treatments toner")
      expect hair("margin") == "Margin: {percent}% of unmeasured growth.\n"
    }
  })
}

test "a margin is a whole number from 0 to 50" with scenarios {
  in_salon(() => {
    _ = hair("margin 20")
    outcome = run_command("margin {each("51", "-1", "2.5", "20%", "some", "''", "1 2")}")
    expect (outcome.exit_code, outcome.stdout) == (2, "")
    expect hair("margin") == "Margin: 20% of unmeasured growth.\n"
    edit_by_hand(`"margin":20`, `"margin":51`)
    expect damage("margin").contains("margin")
  })
}

test "reading the margin writes nothing, and an older file's is 0" with scenarios {
  in_salon(() => {
    older = `{"treatments":["dye"],"rules":[],"clients":[]}`
    write_file("salon.json", older)
    expect hair("margin") == "Margin: 0% of unmeasured growth.\n"
    expect read_file("salon.json") == older
    expect run_command("--file other.json margin").exit_code == 3
    expect read_file("other.json") is none
  })
}

test "an option that takes one value can't be given twice" with scenarios {
  in_salon(() => {
    before = read_file("salon.json")
    outcome = run_command(
      each(
        "rule perm --over bleach --over henna",
        "rule perm --over bleach --note one --note two",
        "visit Ann bleach --cut 300 --on 2026-01-01 --on 2026-02-01",
      )
    )

    expect (outcome.exit_code, outcome.stdout) == (2, "")
    expect outcome.stderr.contains("was given twice")
    expect read_file("salon.json") == before
  })
}

test "a file with two rules for one pair is reported, and isn't counted twice" with scenarios {
  in_salon(() => {
    _ = hair("rule perm --over bleach")
    _ = hair("rule perm --over henna")
    edit_by_hand(`"over":"henna"`, `"over":"bleach"`)
    expect damage("tomorrow") == "there are two rules about perm over bleach"
  })
}

pub fn with_old_bleach(scene: fn()) {
  in_salon(() => {
    _ = hair("rule perm --over bleach --minutes 20 --note 'Strand test first'")
    _ = hair("visit Ann bleach --on 2025-01-10 --cut 300")
    _ = hair("visit Ann dye --on 2026-12-11 --cut 320 --cut nape=100")
    scene()
  })
}

// Ann's ends are bleached, and then nobody measures her hair for 300 days.
pub fn with_unmeasured_bleach(scene: fn()) {
  in_salon(() => {
    _ = hair("rule perm --over bleach --minutes 20")
    _ = hair("visit Ann bleach:ends --on 2026-01-09 --cut 300")
    _ = hair("visit Ann dye:roots --on 2026-06-08")
    _ = hair("visit Ann dye:roots --on 2026-10-06")
    scene()
  })
}

// Ann's bleach is taken to have been cut off with 6 mm to spare, on growth that nobody measured.
pub fn with_margin(scene: fn()) {
  in_salon(() => {
    _ = hair("rule perm --over bleach --minutes 20 --note 'Strand test first'")
    _ = hair("rule bleach --over henna --minutes 15")
    _ = hair("visit Ann bleach --on 2025-01-10 --cut 270")
    _ = hair("visit Ann --on 2026-12-01 --cut 270")
    _ = hair("book Ann 2027-01-10 10:00 perm")
    _ = hair("margin 20")
    scene()
  })
}

test "a client's diagram shows a reach that has outlasted its band" with scenarios {
  with_margin(() => {
    expect hair("show Ann --on 2027-01-10") == """
      Ann
        1  2025-01-10  cut to 270 mm (whole head); bleach:all
        2  2026-12-01  cut to 270 mm (whole head)
        Booked 2027-01-10 10:00  perm:all

      On 2027-01-10, from the scalp outward:

        whole head
          mm      0         60        120       180       240
          strand  ················································  286 mm long
          bleach                                        ┄┄┄┄┄┄┄┄┄┄  (maybe 233-286 mm)

          0-286 mm  untreated

      Grows 12 mm in 30 days, assumed until four weeks of growth have been measured.

      """
  })
}

test "the sheet's legend gives the margin, if there is one" with scenarios {
  with_margin(() => {
    expect hair("tomorrow").lines()[2] == "Margin 20%: ┄ may be there, ? may touch it."
    expect hair("day") == "Saturday 9 January 2027: no appointments\n"
    _ = hair("margin 0")
    expect hair("tomorrow").lines()[2] == ""
    expect not hair("tomorrow").contains("┄")
  })
}

test "a reach gets a MAYBE where there's no warning, unless the growth was measured"
    with scenarios {
  with_margin(() => {
    _ = hair("client Bea")
    _ = hair("visit Bea bleach --on 2025-01-10 --cut 270")
    _ = hair("visit Bea --on 2026-12-01 --grown-to 546 --cut 270")
    _ = hair("book Bea 2027-01-10 11:00 perm")
    _ = hair("client Cy")
    _ = hair("visit Cy bleach --on 2025-01-10 --cut 300")
    _ = hair("visit Cy --on 2026-12-01 --cut 300 --cut front=221 --cut nape=220")
    _ = hair("book Cy 2027-01-10 12:00 perm")
    expect hair("day 2027-01-10") == """
      Sunday 10 January 2027: 3 appointments, 1 warning, 20 min extra to book, 2 to check by hand
      Scalp on the left. Strand: · untreated, ░ ▒ ▓ █ 1 to 4+ layers. Plan: = clear, ! warning.
      Margin 20%: ┄ may be there, ? may touch it.

      10:00  Ann: perm:all
        Last visit 2026-12-01. Grows 12 mm in 30 days, assumed until four weeks of growth have been measured.

        whole head
          mm         0         60        120       180       240
          strand     ················································  286 mm long
          bleach                                           ┄┄┄┄┄┄┄┄┄┄  (maybe 233-286 mm)
          plan perm  ======================================??????????  0-286 mm

        MAYBE    perm over bleach: Strand test first
                 whole head: 233-286 mm (latest bleach: 2025-01-10)
        Keep 20 min in hand.

      11:00  Bea: perm:all
        Last visit 2026-12-01. Grows 12 mm in 30 days, learned from 1 measurement.

        whole head
          mm         0         60        120       180       240
          strand     ················································  286 mm long
          plan perm  ================================================  0-286 mm

        No warnings.

      12:00  Cy: perm:all
        Last visit 2026-12-01. Grows 12 mm in 30 days, assumed until four weeks of growth have been measured.

        front
          mm         0         70        140       210
          strand     ··································  237 mm long
          bleach                                      ┄  (maybe 233-237 mm)
          plan perm  =================================?  0-237 mm

        crown, left, right, back
          mm         0         70        140       210       280
          strand     ·········································░░░░░  316 mm long
          bleach                                      ┄┄┄┄┄┄┄┄━━━━━  292-316 mm (maybe 233-316 mm)
          plan perm  =================================????????!!!!!  0-316 mm

        nape
          mm         0         70        140       210
          strand     ··································  236 mm long
          plan perm  ==================================  0-236 mm

        WARNING  perm over bleach (+20 min): Strand test first
                 crown, left, right, back: 292-316 mm (latest bleach: 2025-01-10)
        MAYBE    perm over bleach: Strand test first
                 front: 233-237 mm (latest bleach: 2025-01-10)
        Book 20 min extra.

      """
  })
}

test "a reach counts edge to edge, and a booked cut can remove it" with scenarios {
  with_margin(() => {
    for (name, done) in [("Di", "henna:roots"), ("Eve", "henna:roots"), ("Fay", "bleach")] {
      _ = hair("client {name}")
      _ = hair("visit {name} {done} --on 2026-01-11 --cut 200")
    }

    _ = hair("book Di 2027-01-11 09:00 bleach:206-300")
    _ = hair("book Eve 2027-01-11 10:00 bleach:207-300")
    _ = hair("book Fay 2027-01-11 11:00 perm --cut 116 --cut crown=117")
    expect hair("day 2027-01-11") == """
      Monday 11 January 2027: 3 appointments, 0 warnings, 0 min extra to book, 2 to check by hand
      Scalp on the left. Strand: · untreated, ░ ▒ ▓ █ 1 to 4+ layers. Plan: = clear, ! warning.
      Margin 20%: ┄ may be there, ? may touch it.

      09:00  Di: bleach:206-300
        Last visit 2026-01-11. Grows 12 mm in 30 days, assumed until four weeks of growth have been measured.

        whole head
          mm           0         70        140       210       280
          strand       ····················░░░░░░························  346 mm long
          henna                        ┄┄┄┄━━━━━━┄┄┄┄                      146-176 mm (maybe 116-206 mm)
          plan bleach                               ?=============         206-300 mm

        MAYBE    bleach over henna
                 whole head: edge to edge at 206 mm (latest henna: 2026-01-11)
        Keep 15 min in hand.

      10:00  Eve: bleach:207-300
        Last visit 2026-01-11. Grows 12 mm in 30 days, assumed until four weeks of growth have been measured.

        whole head
          mm           0         70        140       210       280
          strand       ····················░░░░░░························  346 mm long
          henna                        ┄┄┄┄━━━━━━┄┄┄┄                      146-176 mm (maybe 116-206 mm)
          plan bleach                               ==============         207-300 mm

        No warnings.

      11:00  Fay: cut to 116 mm (front, left, right, back, nape), 117 mm (crown); perm:all
        Last visit 2026-01-11. Grows 12 mm in 30 days, assumed until four weeks of growth have been measured.

        front, left, right, back, nape
          mm         0         30        60        90
          strand     ·······································  116 mm long
          plan perm  =======================================  0-116 mm

        crown
          mm         0         30        60        90
          strand     ·······································  117 mm long
          bleach                                           ┄  (maybe 116-117 mm)
          plan perm  ======================================?  0-117 mm

        MAYBE    perm over bleach: Strand test first
                 crown: 116-117 mm (latest bleach: 2026-01-11)
        Keep 20 min in hand.

      """
  })
}

test "MAYBEs come between the warnings and the CHECKs, and the time in hand comes last"
    with scenarios {
  with_margin(() => {
    _ = hair("rule perm --over dye --minutes 5")
    _ = hair("rule dye --over bleach")
    _ = hair("rule henna --over bleach --minutes 7")
    _ = hair("visit Ann bleach@crown --on 2025-01-20")
    reply = hair("book Ann 2027-01-10 11:00 dye@nape henna@nape perm@crown,nape")
    expect "  WARNING{reply.cut_text("  WARNING").1 else ""}" == """
        WARNING  perm over dye (+5 min)
                 nape: 0-286 mm (latest dye: earlier in this appointment)
        MAYBE    perm over bleach: Strand test first
                 crown: 230-286 mm (latest bleach: 2025-01-20)
                 nape: 233-286 mm (latest bleach: 2025-01-10)
        MAYBE    dye over bleach
                 nape: 233-286 mm (latest bleach: 2025-01-10)
        MAYBE    henna over bleach
                 nape: 233-286 mm (latest bleach: 2025-01-10)
        CHECK    Booked for 2027-01-10 10:00 but not recorded or canceled: perm:all.
        Book 5 min extra.
        Keep 27 min in hand.

      """
    expect hair("tomorrow")
      .lines()[0]
      .ends_with("2 appointments, 1 warning, 5 min extra to book, 2 to check by hand")
  })
}

test "a MAYBE with no time to keep in hand is still no all-clear" with scenarios {
  with_margin(() => {
    _ = hair("rule perm --over bleach")
    expect hair("tomorrow").ends_with("whole head: 233-286 mm (latest bleach: 2025-01-10)\n")
    _ = hair("margin 0")
    expect hair("tomorrow").ends_with("\n  No warnings.\n")
  })
}

test "a cut that leaves a reach has only probably taken the treatment off" with scenarios {
  with_margin(() => {
    _ = hair("client Gil")
    _ = hair("visit Gil bleach --on 2025-01-10 --cut 300")
    expect hair("visit Gil --on 2026-12-01 --cut 250 --cut front=200 --cut back=300") == """
      Gil, visit 2: 2026-12-01  cut to 200 mm (front), 250 mm (crown, left, right, nape), 300 mm (back)
      No bleach is left: front.
      Probably no bleach is left: crown, left, right, nape.

      """
  })
}

test "a correction or a strike says what's probably gone, after what surely is" with scenarios {
  with_margin(() => {
    _ = hair("client Gil")
    _ = hair("visit Gil henna:ends bleach dye --on 2025-01-10 --cut 300")
    _ = hair("visit Gil --on 2026-12-01 --cut 500")
    expect hair("visit Gil --instead-of 2 --cut 500 --cut front,crown=250 --cut nape=200")
        .lines()[1..]
      == [
        "No henna is left: front, crown.",
        "No henna or bleach or dye is left: nape.",
        "Probably no bleach or dye is left: front, crown.",
      ]

    // Ann's older bleach may still be there.
    _ = hair("visit Ann bleach perm --cut nape=200")
    expect hair("strike Ann 3").lines()[1..]
      == ["No perm is left: whole head.", "Probably no bleach is left: whole head."]
  })
}

table Deed | arguments: Str {
  bleach   | "visit Ann bleach:ends dye --on 2025-06-01"
  measure  | "visit Ann --on 2026-03-01 --grown-to crown=450"
  cut      | "visit Ann --on 2026-06-01 --cut 200"
  too_far  | "visit Ann henna:210-220 --on 2026-06-01"
  strike   | "strike Ann 2"
  book     | "book Ann 2027-01-10 10:00 perm --cut front=250"
  again    | "book Ann 2027-01-10 11:00 perm:290-300"
  show     | "show Ann"
  sheet    | "tomorrow"
}

type Deeds = List<Deed> where it.size <= 6

// Returns the exit code and any refusal, and the lines with a length, band, warning, CHECK or time.
fn certainties(file: Str, arguments: Str) -> (Int, Text, Set<Text>) {
  outcome = run_command("--file {file} {arguments}")
  lines = outcome.stdout.lines().filter(line => {
    [" mm long", " mm  ", "WARNING", "CHECK", "min extra."].any(words => line.contains(words))
      and not line.trim().starts_with("mm ")
  })

  // Sections may be grouped in another way, and a row's name padded to another width.
  (outcome.exit_code, outcome.stderr, Set.of(lines.map(line => line.words().list().join(" "))))
}

test "the margin changes no length, band, warning, CHECK, refusal or time to book" (
  deeds: Deeds,
  margin: Margin,
) with scenarios {
  in_salon(() => {
    _ = hair("rule perm --over bleach --minutes 20")
    _ = hair("visit Ann bleach --on 2025-01-10 --cut 300")
    write_file("other.json", saved_text())
    _ = hair("margin {margin}")
    for deed in deeds + [:book, :show] {
      expect certainties("salon.json", deed.arguments) == certainties("other.json", deed.arguments)
    }
  })
}

test "a missing or damaged file is reported and left alone" with scenarios {
  in_salon(() => {
    expect run_command("--file other.json clients") == CommandResult {
      exit_code: 3,
      stderr: "hair: can't read the salon's file: other.json: no such file or folder\n",
    }

    write_file("salon.json", `{"clients":[`)
    expect run_command("client Bo").exit_code == 3
    expect read_file("salon.json") == `{"clients":[`
  })
}

test "a file that names a treatment which isn't listed is damaged" with scenarios {
  with_old_bleach(() => {
    _ = hair("book Ann 2027-01-10 10:00 perm")
    (from, to, named) = each(
      (`"planned":"perm"`, `"planned":"Perm"`, `a rule names "Perm"`),
      (`"over":"bleach"`, `"over":"bleach "`, `a rule names "bleach "`),
      ("bleach:all", "blech:all", `Ann's visit 1 names "blech"`),
      ("perm:all", "prem:all", `Ann's booking for 2027-01-10 10:00 names "prem"`),
    )

    edit_by_hand(from, to)
    expect damage(each("day 2027-01-10", "clients", "treatments blech prem"))
      == "{named}, which isn't in the list of treatments"
  })
}

test "a rule isn't lost to a second spelling in the list" with scenarios {
  with_old_bleach(() => {
    edit_by_hand(`"perm"`, `"Perm"`)
    expect hair("rules").starts_with("Perm over bleach")
    reason = `a rule names "Perm", so it can't match a service, which is spelled "perm"`
    expect refusal("treatments perm") == reason
    edit_by_hand(`"henna"`, `"perm"`)
    expect damage("book Ann 2027-01-10 10:00 perm") == reason
  })
}

test "a service's case doesn't matter in the file, and nor does what's struck out" with scenarios {
  with_old_bleach(() => {
    _ = hair("book Ann 2027-01-10 10:00 perm")
    _ = hair("visit Ann henna")
    _ = hair("strike Ann 3")
    edit_by_hand("henna:all", "hena:all")
    edit_by_hand("bleach:all", "Bleach:all")
    edit_by_hand("perm:all", "PERM:all")
    expect hair("tomorrow").contains("WARNING  perm over bleach")
  })
}

test "a reader that goes away ends the tool with 141" with scenarios {
  in_salon(() => {
    process = start_command("clients")
    process.close_output()
    expect process.wait_for_exit(1m) == 141
  })
}

table Concurrent | arguments: Str {
  add_treatment  | "treatments toner"
  add_client     | "client Bo"
  set_margin     | "margin 20"
  bleach         | "visit Ann bleach --on 2024-01-01 --cut 300"
  dye            | "visit Ann dye --on 2024-02-01 --cut 290"
  book           | "book Ann 2027-01-10 10:00 perm"
  read           | "show Ann --on 2024-03-01"
}

test "two commands at once act as if one ran after the other" (
  first: Concurrent,
  second: Concurrent,
) with scenarios {
  in_salon(() => check_concurrent(first.arguments, second.arguments))
}

test "a drop and a use of its treatment at once act as if one ran after the other" with scenarios {
  in_salon(() => {
    _ = hair("rule perm --over bleach")
    check_concurrent(
      "drop-treatment bleach",
      each(
        "book Ann 2027-01-10 10:00 bleach",
        "visit Ann bleach --cut 300",
        "rule dye --over bleach",
        "drop-treatment bleach",
      ),
    )
  })
}

test "whatever fails, a change is saved whole or not at all" with scenarios {
  in_salon(() => check_all_or_nothing("visit Ann bleach --on 2024-01-01 --cut 300"))
}
