// The salon's file.
import server/scenarios {
  CommandResult, check_all_or_nothing, check_concurrent, read_file, run_command, write_file,
}
import ../main { damage, edit_by_hand, hair, in_salon, refusal, with_old_bleach }

// --- Missing, damaged and edited files ---

test "a missing or damaged file is reported and left alone" with scenarios {
  in_salon(() => {
    expect run_command("--file other.json clients") == CommandResult {
      exit_code: 3,
      stderr: "hair: can't read the salon's file: other.json: no such file or folder\n",
    }

    write_file("salon.json", `{"clients":[`)
    expect run_command("client Bo").exit_code == 3
    expect read_file("salon.json") == `{"clients":[`
  })
}

test "a file with two rules for one pair is reported, and isn't counted twice" with scenarios {
  in_salon(() => {
    _ = hair("rule perm --over bleach")
    _ = hair("rule perm --over henna")
    edit_by_hand(`"over":"henna"`, `"over":"bleach"`)
    expect damage("tomorrow") == "there are two rules about perm over bleach"
  })
}

test "a file that names a treatment which isn't listed is damaged" with scenarios {
  with_old_bleach(() => {
    _ = hair("book Ann 2027-01-10 10:00 perm")
    (from, to, named) = each(
      (`"planned":"perm"`, `"planned":"Perm"`, `a rule names "Perm"`),
      (`"over":"bleach"`, `"over":"bleach "`, `a rule names "bleach "`),
      ("bleach:all", "blech:all", `Ann's visit 1 names "blech"`),
      ("perm:all", "prem:all", `Ann's booking for 2027-01-10 10:00 names "prem"`),
    )

    edit_by_hand(from, to)
    expect damage(each("day 2027-01-10", "clients", "treatments blech prem"))
      == "{named}, which isn't in the list of treatments"
  })
}

test "a rule isn't lost to a second spelling in the list" with scenarios {
  with_old_bleach(() => {
    edit_by_hand(`"perm"`, `"Perm"`)
    expect hair("rules").starts_with("Perm over bleach")
    reason = `a rule names "Perm", so it can't match a service, which is spelled "perm"`
    expect refusal("treatments perm") == reason
    edit_by_hand(`"henna"`, `"perm"`)
    expect damage("book Ann 2027-01-10 10:00 perm") == reason
  })
}

test "a service's case doesn't matter in the file, and nor does what's struck out" with scenarios {
  with_old_bleach(() => {
    _ = hair("book Ann 2027-01-10 10:00 perm")
    _ = hair("visit Ann henna")
    _ = hair("strike Ann 3")
    edit_by_hand("henna:all", "hena:all")
    edit_by_hand("bleach:all", "Bleach:all")
    edit_by_hand("perm:all", "PERM:all")
    expect hair("tomorrow").contains("WARNING  perm over bleach")
  })
}

// --- Simultaneous runs and crashes ---

table Concurrent | arguments: Str {
  add_treatment  | "treatments toner"
  add_client     | "client Bo"
  set_margin     | "margin 20"
  bleach         | "visit Ann bleach --on 2024-01-01 --cut 300"
  dye            | "visit Ann dye --on 2024-02-01 --cut 290"
  book           | "book Ann 2027-01-10 10:00 perm"
  read           | "show Ann --on 2024-03-01"
}

test "two commands at once act as if one ran after the other" (
  first: Concurrent,
  second: Concurrent,
) with scenarios {
  in_salon(() => check_concurrent(first.arguments, second.arguments))
}

test "a drop and a use of its treatment at once act as if one ran after the other" with scenarios {
  in_salon(() => {
    _ = hair("rule perm --over bleach")
    check_concurrent(
      "drop-treatment bleach",
      each(
        "book Ann 2027-01-10 10:00 bleach",
        "visit Ann bleach --cut 300",
        "rule dye --over bleach",
        "drop-treatment bleach",
      ),
    )
  })
}

test "whatever fails, a change is saved whole or not at all" with scenarios {
  in_salon(() => check_all_or_nothing("visit Ann bleach --on 2024-01-01 --cut 300"))
}
