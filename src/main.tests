// These tests run the real main on a simulated machine.
import server/scenarios {
  CommandResult, check_all_or_nothing, check_concurrent, read_file, run_command, start_command,
  write_file,
}

// Runs a command that has to succeed, and returns what it printed.
fn hair(arguments: Str) -> Text {
  outcome = run_command(arguments)
  expect (outcome.exit_code, outcome.stderr) == (0, "")
  outcome.stdout
}

// Runs a command that has to be refused and change nothing, and returns the reason.
fn refusal(arguments: Str) -> Text {
  before = read_file("salon.json")
  outcome = run_command(arguments)
  expect (outcome.exit_code, outcome.stdout) == (1, "")
  expect read_file("salon.json") == before
  outcome.stderr.trim_prefix("hair: ").trim()
}

fn in_salon(scene: fn()) {
  scenarios.run(main, autostart: false, () => {
    _ = hair("treatments bleach dye henna perm")
    _ = hair("client Ann")
    scene()
  })
}

test "treatments are listed once each" with scenarios {
  in_salon(() => {
    expect hair("treatments Toner DYE") == "bleach\ndye\nhenna\nperm\ntoner\n"
    expect hair("treatments") == "bleach\ndye\nhenna\nperm\ntoner\n"
    expect refusal("treatments gloss 'box dye'")
      == `a treatment's name is one word with no : , or @, unlike "box dye"`
  })
}

test "a client is added once, however the name is typed" with scenarios {
  in_salon(() => {
    expect hair("client ' abé  Lee '") == "Added abé Lee.\n"
    expect refusal("client 'ABÉ LEE'") == "there's already a client named abé Lee"
    expect refusal("client ' '") == "a client's name can't be blank or have control characters"
    expect hair("clients") == "abé Lee\nAnn\n"
  })
}

test "a missing or damaged file is reported and left alone" with scenarios {
  in_salon(() => {
    expect run_command("--file other.json clients") == CommandResult {
      exit_code: 3,
      stderr: "hair: can't read the salon's file: other.json: no such file or folder\n",
    }

    write_file("salon.json", `{"clients":[`)
    expect run_command("client Bo").exit_code == 3
    expect read_file("salon.json") == `{"clients":[`
  })
}

test "a reader that goes away ends the tool with 141" with scenarios {
  in_salon(() => {
    process = start_command("clients")
    process.close_output()
    expect process.wait_for_exit(1m) == 141
  })
}

table Concurrent | arguments: Str {
  add_treatment  | "treatments toner"
  add_client     | "client Bo"
  read           | "clients"
}

test "two commands at once act as if one ran after the other" (
  first: Concurrent,
  second: Concurrent,
) with scenarios {
  in_salon(() => check_concurrent(first.arguments, second.arguments))
}

test "whatever fails, a change is saved whole or not at all" with scenarios {
  in_salon(() => check_all_or_nothing("client Bo", reads: ["clients"]))
}
