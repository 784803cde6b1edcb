// How a typed name finds its client or treatment.
import server/scenarios { read_file, run_command, write_file }
import ../main { hair, in_salon, refusal, save_unchecked, saved_text }
import ../salon { Client }

// --- Clients ---

test "a client is added once, however the name is typed" with scenarios {
  in_salon(() => {
    expect hair("client ' abé  Lee '") == "Added abé Lee.\n"
    expect refusal("client 'ABÉ LEE'") == "there's already a client named abé Lee"
    expect refusal("client ' '") == "a client's name can't be blank or have control characters"
    expect hair("clients") == "abé Lee\nAnn\n"
  })
}

test "a pasted name reaches the same client, and can't be added again" with scenarios {
  in_salon(() => {
    _ = hair("client 'Ann Lee'")
    _ = hair("visit 'Ann Lee' bleach --on 2026-06-01 --cut 300")
    expect refusal("client 'Ann\u{a0}Lee'") == "there's already a client named Ann Lee"
    expect hair("show 'ann\u{a0}Lee\u{200b}' --on 2027-01-10") == """
      Ann Lee
        1  2026-06-01  cut to 300 mm (whole head); bleach:all

      On 2027-01-10, from the scalp outward:

        whole head
          mm      0         80        160       240       320
          strand  ···········░░░░░░░░░░░░░░░░░░░░░░░░░░░░░░░░░░░░░░  389 mm long
          bleach             ━━━━━━━━━━━━━━━━━━━━━━━━━━━━━━━━━━━━━━  89-389 mm

            0-89 mm  untreated
          89-389 mm  bleach (2026-06-01)

      Grows 12 mm in 30 days, assumed until four weeks of growth have been measured.

      """
  })
}

test "a new name with nothing to see is blank" with scenarios {
  in_salon(() => {
    expect refusal("client '{each("\u{200b}", "\u{feff}\u{a0}\u{ad} \u{2060}")}'")
      == "a client's name can't be blank or have control characters"
  })
}

test "a name is kept as it's typed, and listed as it's compared" with scenarios {
  in_salon(() => {
    _ = hair("client 'Ann Moe'")
    _ = hair("client '\u{feff}Abe'")
    expect hair("client 'Ann\u{a0}Lee'") == "Added Ann\u{a0}Lee.\n"
    expect hair("clients") == "\u{feff}Abe\nAnn\nAnn\u{a0}Lee\nAnn Moe\n"
  })
}

test "a curly apostrophe reaches the same client, and sorts as a straight one" with scenarios {
  in_salon(() => {
    _ = hair(`client "Mo O'Neil"`)
    _ = hair(`visit "Mo O'Neil" bleach --on 2026-11-01 --cut 300`)
    mark = each("’", "‘", "ʼ")
    expect hair("visit 'Mo O{mark}Neil' dye --on 2027-01-05")
      == "Mo O'Neil, visit 2: 2027-01-05  dye:all\n"
    expect refusal("client 'Mo O{mark}Neil'") == "there's already a client named Mo O'Neil"
    _ = hair("client 'Mo O{mark}Day'")
    expect hair("clients") == "Ann\nMo O{mark}Day\nMo O'Neil\n"
  })
}

test "a Turkish name reaches the same client in capitals" with scenarios {
  in_salon(() => {
    _ = hair("client 'Ayşe Yılmaz'")
    _ = hair("client İpek")
    expect hair("visit 'AYŞE YILMAZ' --cut 300").starts_with("Ayşe Yılmaz, visit 1:")
    expect refusal("client {each("ipek", "IPEK", "ıpek", "i\u{307}pek")}")
      == "there's already a client named İpek"
    expect hair("clients") == "Ann\nAyşe Yılmaz\nİpek\n"
  })
}

test "part of a name doesn't match a client or a treatment" with scenarios {
  in_salon(() => {
    _ = hair("client 'Bo Lee'")
    expect refusal("visit {each("Bo", "Lee", "'Bo Leeson'")} --cut 300")
      .starts_with("there's no client")
    expect refusal("visit Ann {each("blea", "each", "bleached")} --cut 300")
      .contains("isn't one of")
    _ = hair("client Bo")
    expect hair("visit Bo --cut 300").starts_with("Bo, visit 1:")
  })
}

test "twins that are already saved are each reached by their own spelling" with scenarios {
  in_salon(() => {
    _ = hair("client 'Bo\u{a0}Lee'")
    save_unchecked((edit saved) => saved.clients.push(Client { name: "Bo Lee" }))
    expect hair("visit ' bo  LEE' --cut 300").starts_with("Bo Lee, visit 1:")
    expect hair("visit 'BO\u{a0}lee ' --cut 200").starts_with("Bo\u{a0}Lee, visit 1:")
    expect hair("visit 'Bo\u{2003}Lee' dye").starts_with("Bo\u{a0}Lee, visit 2:")
    expect hair("clients") == "Ann\nBo Lee\nBo\u{a0}Lee\n"
  })
}

// --- Treatments ---

test "a new treatment can't have a character that's ignored in clients' names" with scenarios {
  in_salon(() => {
    unseen = each("\u{ad}", "\u{200b}", "\u{200c}", "\u{200d}", "\u{2060}", "\u{feff}")
    for names in ["ble{unseen}ach", "toner {unseen}gloss", "toner{unseen}", "{unseen}"] {
      expect refusal("treatments {names}")
        == "a treatment's name can't have invisible characters, so type it again"
    }
  })
}

test "a treatment that's already listed with such a character keeps working" with scenarios {
  in_salon(() => {
    save_unchecked((edit saved) => saved.treatments = ["bleach", "dye", "hen\u{200b}na", "perm"])
    expect hair("treatments HEN\u{200b}NA toner") == "bleach\ndye\nhen\u{200b}na\nperm\ntoner\n"
    _ = hair("rule perm --over hen\u{200b}na")
    _ = hair("visit Ann hen\u{200b}na --cut 300")
    expect hair("book Ann 2027-01-10 10:00 perm").contains("WARNING  perm over hen\u{200b}na")
  })
}

test "a Turkish treatment in capitals is the one that's listed" with scenarios {
  in_salon(() => {
    _ = hair("treatments kına")
    expect hair("treatments KINA") == "bleach\ndye\nhenna\nperm\nkına\n"
    expect hair("rule perm --over KINA") == "Will warn of perm over kına\n"
    _ = hair("visit Ann bleach --on 2026-11-01 --cut 300")
    expect hair("visit Ann KINA:roots --on 2027-01-05") == "Ann, visit 2: 2027-01-05  kına:roots\n"
    expect hair("book Ann 2027-01-10 10:00 perm").contains("WARNING  perm over kına")
    expect hair("drop-treatment KINA") == "Dropped kına.\n"
    expect hair("treatments KINA") == "bleach\ndye\nhenna\nperm\nkına\n"
  })
}

table Use        | arguments: Str {
  add            | "treatments NAME"
  drop           | "drop-treatment NAME"
  rule_over      | "rule perm --over NAME"
  rule_for       | "rule NAME --over dye"
  drop_rule_over | "drop-rule perm --over NAME"
  drop_rule_for  | "drop-rule NAME --over dye"
  visit          | "visit Ann NAME:roots"
  correct        | "visit Ann NAME:ends --instead-of 1 --cut 300"
  book           | "book Ann 2027-01-10 10:00 NAME perm"
}

table Kina        | typed: Str {
  capitals        | "KINA"
  dotted          | "kina"
  dotted_capitals | "KİNA"
  with_dot        | "ki\u{307}na"
}

type Uses = List<(Use, Kina)> where it.size <= 6

// Ann has had kına, so it's remembered if it's dropped.
fn with_kina(scene: fn()) {
  in_salon(() => {
    _ = hair("treatments kına")
    _ = hair("rule perm --over kına")
    _ = hair("visit Ann kına --on 2026-11-01 --cut 300")
    scene()
  })
}

test "every command does the same, however a treatment's i is typed" (uses: Uses) with scenarios {
  with_kina(() => {
    write_file("other.json", saved_text())
    for (use, kina) in uses {
      expect run_command(use.arguments.replace("NAME", kina.typed))
        == run_command("--file other.json {use.arguments.replace("NAME", "kına")}")
      expect read_file("salon.json") == read_file("other.json")
    }
  })
}

test "saved twins of a treatment keep their spellings, and any other reaches the first"
    with scenarios {
  with_kina(() => {
    save_unchecked((edit saved) => saved.treatments.push("kina"))
    expect hair("visit Ann KINA Kına KİNA").ends_with("kina:all kına:all kına:all\n")
    expect hair("drop-treatment kına") == "Dropped kına.\n"

    // The dropped one is still reached by its own spelling, and by no other.
    expect refusal("book Ann 2027-01-10 10:00 kına").starts_with("kına isn't one of")
    expect hair("visit Ann KİNA").ends_with("kina:all\n")
    expect hair("drop-rule perm --over kına") == "Won't warn of perm over kına\n"
    expect hair("treatments kına KİNA").ends_with("perm\nkina\nkına\n")
  })
}

test "a spelling that's neither twin's reaches the first client, treatment and rule"
    with scenarios {
  in_salon(() => {
    save_unchecked((edit saved) => {
      saved.treatments = ["perm", "kına", "kina"]
      saved.clients = [Client { name: "Mo O’Neil" }, Client { name: "Mo O'Neil" }]
    })

    _ = hair("rule perm --over kına --minutes 30")
    _ = hair("rule perm --over kina --minutes 10")
    expect hair("visit 'MO O‘NEİL' KINA:roots KİNA:ends --on 2027-01-05 --cut 300")
      == "Mo O’Neil, visit 1: 2027-01-05  cut to 300 mm (whole head); kina:roots kına:ends\n"
    expect hair("drop-rule PERM --over KİNA") == "Won't warn of perm over kına (+30 min)\n"
  })
}
