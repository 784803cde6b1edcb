// Runs the real main on a simulated machine. The tests of each subject are in commands/, and this
// file has what they share.
import json { Json }
import time
import server/scenarios { read_file, run_command, start_command, write_file }
import ./helpers { did, everywhere }
import ./salon { Client }

// --- Running a command ---

// Runs a command that has to succeed, and returns what it printed.
pub fn hair(arguments: Str) -> Text {
  outcome = run_command(arguments)
  expect (outcome.exit_code, outcome.stderr) == (0, "")
  outcome.stdout
}

// Runs a command that has to be refused and change nothing, and returns the reason.
pub fn refusal(arguments: Str) -> Text {
  before = read_file("salon.json")
  outcome = run_command(arguments)
  expect (outcome.exit_code, outcome.stdout) == (1, "")
  expect read_file("salon.json") == before
  outcome.stderr.trim_prefix("hair: ").trim()
}

// Runs a command that has to find the file damaged and leave it alone, and returns what's wrong.
pub fn damage(arguments: Str) -> Text {
  before = read_file("salon.json")
  outcome = run_command(arguments)
  expect (outcome.exit_code, outcome.stdout) == (3, "")
  expect read_file("salon.json") == before
  reason = outcome.stderr.strip_prefix("hair: the salon's file is damaged, and was left as it is: ")
  (reason else panic("it says that the file is damaged")).trim()
}

// --- Scenes ---

fn move_to_noon(date: Str) {
  scenarios.move_clock((time.parse("{date}T12:00:00Z") else panic("it's valid")) - Clock.now())
}

// The scene begins at noon UTC on 9 January 2027.
pub fn in_salon(scene: fn()) {
  scenarios.run(main, autostart: false, () => {
    move_to_noon("2027-01-09")
    _ = hair("treatments bleach dye henna perm")
    _ = hair("client Ann")
    scene()
  })
}

// Ann's bleach is two years old, and is under dye. Only her nape has none left.
pub fn with_old_bleach(scene: fn()) {
  in_salon(() => {
    _ = hair("rule perm --over bleach --minutes 20 --note 'Strand test first'")
    _ = hair("visit Ann bleach --on 2025-01-10 --cut 300")
    _ = hair("visit Ann dye --on 2026-12-11 --cut 320 --cut nape=100")
    scene()
  })
}

// Ann's ends are bleached, and then nobody measures her hair for 300 days.
pub fn with_unmeasured_bleach(scene: fn()) {
  in_salon(() => {
    _ = hair("rule perm --over bleach --minutes 20")
    _ = hair("visit Ann bleach:ends --on 2026-01-09 --cut 300")
    _ = hair("visit Ann dye:roots --on 2026-06-08")
    _ = hair("visit Ann dye:roots --on 2026-10-06")
    scene()
  })
}

// Ann's bleach is taken to have been cut off with 6 mm to spare, on growth that nobody measured.
pub fn with_margin(scene: fn()) {
  in_salon(() => {
    _ = hair("rule perm --over bleach --minutes 20 --note 'Strand test first'")
    _ = hair("rule bleach --over henna --minutes 15")
    _ = hair("visit Ann bleach --on 2025-01-10 --cut 270")
    _ = hair("visit Ann --on 2026-12-01 --cut 270")
    _ = hair("book Ann 2027-01-10 10:00 perm")
    _ = hair("margin 20")
    scene()
  })
}

// --- What today's commands can't save ---

// A past day can't be booked, so this turns the clock back to it for one command.
pub fn book_in_the_past(name: Str, date: Str, arguments: Str) {
  move_to_noon(date)
  _ = hair("book {name} {date} {arguments}")
  move_to_noon("2027-01-09")
}

pub fn saved_text() -> Text { read_file("salon.json") else panic("it was saved") }

// Replaces text in the salon's file, as someone with an editor might.
pub fn edit_by_hand(from: Str, to: Str) {
  expect saved_text().contains(from)
  write_file("salon.json", saved_text().replace(from, to))
}

// The salon's file, open to any change.
pub data Saved {
  treatments: List<Text> = [],
  rules: List<Rule> = [],
  clients: List<Client> = [],
  margin: Int = 0,
  dropped: List<Text> = [],
}

Saved is Json

// Earlier versions saved things that today's commands refuse. No command can make such a file, so
// this writes the change straight into it.
pub fn save_unchecked(change: fn(edit Saved)) {
  var saved = json.decode<Saved>(saved_text())
  change(edit saved)
  write_file("salon.json", json.encode(saved))
}

// Does that for a visit, which is a client's next one or else replaces the one with that number.
// Its lengths are for the whole head.
pub fn save_unchecked_visit(
  name: Str,
  number: Int,
  on: Str,
  services: Str = "",
  grown_to: Int? = none,
  cut: Int? = none,
) {
  visit = Visit {
    date: time.Date.read(on) else panic("it's valid"),
    grown_to: everywhere(grown_to),
    cut: everywhere(cut),
    services: did(services),
  }

  save_unchecked((edit saved) => {
    edit client = saved.clients.first_where(client => client.name == name) else panic("she's there")
    if client.history.visit(number) is none {
      expect client.history.add(visit) == number
    } else {
      client.history.entries[number - 1].visit = visit
    }
  })
}

// --- The command line and the output ---

test "an option that takes one value can't be given twice" with scenarios {
  in_salon(() => {
    before = read_file("salon.json")
    outcome = run_command(
      each(
        "rule perm --over bleach --over henna",
        "rule perm --over bleach --note one --note two",
        "visit Ann bleach --cut 300 --on 2026-01-01 --on 2026-02-01",
      )
    )

    expect (outcome.exit_code, outcome.stdout) == (2, "")
    expect outcome.stderr.contains("was given twice")
    expect read_file("salon.json") == before
  })
}

test "a reader that goes away ends the tool with 141" with scenarios {
  in_salon(() => {
    process = start_command("clients")
    process.close_output()
    expect process.wait_for_exit(1m) == 141
  })
}
