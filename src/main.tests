// These tests run the real main on a simulated machine.
import server/scenarios {
  CommandResult, check_all_or_nothing, check_concurrent, read_file, run_command, start_command,
  write_file,
}

// Runs a command that has to succeed, and returns what it printed.
fn hair(arguments: Str) -> Text {
  outcome = run_command(arguments)
  expect (outcome.exit_code, outcome.stderr) == (0, "")
  outcome.stdout
}

// Runs a command that has to be refused and change nothing, and returns the reason.
fn refusal(arguments: Str) -> Text {
  before = read_file("salon.json")
  outcome = run_command(arguments)
  expect (outcome.exit_code, outcome.stdout) == (1, "")
  expect read_file("salon.json") == before
  outcome.stderr.trim_prefix("hair: ").trim()
}

fn in_salon(scene: fn()) {
  scenarios.run(main, autostart: false, () => {
    _ = hair("treatments bleach dye henna perm")
    _ = hair("client Ann")
    scene()
  })
}

test "treatments are listed once each" with scenarios {
  in_salon(() => {
    expect hair("treatments Toner DYE") == "bleach\ndye\nhenna\nperm\ntoner\n"
    expect hair("treatments") == "bleach\ndye\nhenna\nperm\ntoner\n"
    expect refusal("treatments gloss 'box dye'")
      == `a treatment's name is one word with no : , or @, unlike "box dye"`
  })
}

test "the salon sets, replaces and drops its rules" with scenarios {
  in_salon(() => {
    expect hair("rule Bleach --over HENNA") == "Will warn of bleach over henna\n"
    _ = hair("rule henna --over bleach")
    _ = hair("rule bleach --over henna --minutes 45 --note 'Strand test first'")
    expect hair("rules") == "bleach over henna (+45 min): Strand test first\nhenna over bleach\n"
    expect hair("drop-rule henna --over bleach") == "Won't warn of henna over bleach\n"
    expect refusal("drop-rule henna --over bleach") == "there's no rule about henna over bleach"
    expect refusal(each("rule hena --over dye", "rule dye --over hena")).starts_with("hena isn't")
    expect run_command("rule dye --over dye --minutes=-5").exit_code == 2
  })
}

test "a client is added once, however the name is typed" with scenarios {
  in_salon(() => {
    expect hair("client ' abé  Lee '") == "Added abé Lee.\n"
    expect refusal("client 'ABÉ LEE'") == "there's already a client named abé Lee"
    expect refusal("client ' '") == "a client's name can't be blank or have control characters"
    expect hair("clients") == "abé Lee\nAnn\n"
  })
}

test "visits are replayed in date order, whenever they were entered" with scenarios {
  in_salon(() => {
    expect hair("visit ann dye:roots dye --on 2024-12-01 --cut nape=100 --cut 320")
      == "Ann, visit 1: 2024-12-01  cut to 320 mm (front, crown, left, right, back), 100 mm (nape); dye:roots dye:all\n"
    _ = hair("visit Ann bleach --on 2023-01-01 --cut 300")
    expect hair("show Ann --on 2024-12-31") == """
      Ann
        2  2023-01-01  cut to 300 mm (whole head); bleach:all
        1  2024-12-01  cut to 320 mm (front, crown, left, right, back), 100 mm (nape); dye:roots dye:all

      On 2024-12-31, from the scalp outward:

        front, crown, left, right, back
             0-12 mm  untreated
            12-42 mm  dye (2 times, last 2024-12-01)
           42-292 mm  dye (2024-12-01)
          292-332 mm  dye (2024-12-01) over bleach (2023-01-01)

        nape
            0-12 mm  untreated
           12-42 mm  dye (2 times, last 2024-12-01)
          42-112 mm  dye (2024-12-01)

      Grows 12 mm in 30 days, assumed until four weeks of growth have been measured.

      """
    expect hair("show Ann --on 2022-12-31").ends_with("No visit is recorded by 2022-12-31.\n")
  })
}

test "a visit teaches the growth rate, and says what its cut took away" with scenarios {
  in_salon(() => {
    _ = hair("visit Ann henna:ends --on 2024-01-01 --cut 300")
    expect hair("visit Ann --on 2024-03-01 --grown-to crown=335 --cut 236 --cut left,right=235")
      .ends_with("\nNo henna is left: left, right.\n")
    page = hair("show Ann --on 2024-03-01")
    expect page.contains("235-236 mm  henna (2024-01-01)")
    expect page.contains("Grows 17.5 mm in 30 days, learned from 1 measurement.")
  })
}

test "a visit that can't be right is refused" with scenarios {
  in_salon(() => {
    expect refusal("visit Anne --cut 300") == "there's no client named Anne; `hair client` adds one"
    expect refusal("visit Ann") == "a visit needs a service, --cut or --grown-to"
    expect refusal("visit Ann blech --cut 300").starts_with("blech isn't one of the salon's")
    expect refusal("visit Ann --cut 300 --on 9999-01-01") == "9999-01-01 hasn't come yet"
    expect refusal("visit Ann dye --on 2024-01-01").ends_with("every section, and front has none")
    _ = hair("visit Ann --on 2024-01-01 --cut 300")
    expect refusal("visit Ann --on 2023-12-01 --cut 30")
      == "the visit on 2024-01-01 doesn't add up: front was 30 mm, and can't have grown that much"
    expect run_command("visit Ann --cut {each("1.5", "-1", "10001", "top=3", "=3")}").exit_code == 2
  })
}

test "a missing or damaged file is reported and left alone" with scenarios {
  in_salon(() => {
    expect run_command("--file other.json clients") == CommandResult {
      exit_code: 3,
      stderr: "hair: can't read the salon's file: other.json: no such file or folder\n",
    }

    write_file("salon.json", `{"clients":[`)
    expect run_command("client Bo").exit_code == 3
    expect read_file("salon.json") == `{"clients":[`
  })
}

test "a reader that goes away ends the tool with 141" with scenarios {
  in_salon(() => {
    process = start_command("clients")
    process.close_output()
    expect process.wait_for_exit(1m) == 141
  })
}

table Concurrent | arguments: Str {
  add_treatment  | "treatments toner"
  add_client     | "client Bo"
  bleach         | "visit Ann bleach --on 2024-01-01 --cut 300"
  dye            | "visit Ann dye --on 2024-02-01 --cut 290"
  read           | "show Ann --on 2024-03-01"
}

test "two commands at once act as if one ran after the other" (
  first: Concurrent,
  second: Concurrent,
) with scenarios {
  in_salon(() => check_concurrent(first.arguments, second.arguments))
}

test "whatever fails, a change is saved whole or not at all" with scenarios {
  in_salon(() => check_all_or_nothing("visit Ann bleach --on 2024-01-01 --cut 300"))
}
