// The salon's treatments and rules.
import server/scenarios { run_command, write_file }
import ../main { book_in_the_past, edit_by_hand, hair, in_salon, refusal, with_margin }

// --- Listing treatments and setting rules ---

test "treatments are listed once each" with scenarios {
  in_salon(() => {
    expect hair("treatments Toner DYE") == "bleach\ndye\nhenna\nperm\ntoner\n"
    expect hair("treatments") == "bleach\ndye\nhenna\nperm\ntoner\n"
    expect refusal("treatments gloss 'box dye'")
      == `a treatment's name is one word with no : , or @, unlike "box dye"`
  })
}

test "the salon sets, replaces and drops its rules" with scenarios {
  in_salon(() => {
    expect hair("rule Bleach --over HENNA") == "Will warn of bleach over henna\n"
    _ = hair("rule henna --over bleach")
    _ = hair("rule bleach --over henna --minutes 45 --note 'Strand test first'")
    expect hair("rules") == "bleach over henna (+45 min): Strand test first\nhenna over bleach\n"
    expect hair("drop-rule henna --over bleach") == "Won't warn of henna over bleach\n"
    expect refusal("drop-rule henna --over bleach") == "there's no rule about henna over bleach"
    expect refusal(each("rule hena --over dye", "rule dye --over hena")).starts_with("hena isn't")
    expect refusal("rule dye --over dye --note 'a\u{1b}b'")
      == "a note can't have control characters"
    expect run_command("rule dye --over dye --minutes=-5").exit_code == 2
  })
}

test "rules that share just one treatment are separate" with scenarios {
  in_salon(() => {
    _ = hair("rule perm --over bleach")
    _ = hair("rule perm --over henna")
    _ = hair("rule dye --over henna")
    expect hair("rules") == "perm over bleach\nperm over henna\ndye over henna\n"
    expect refusal("drop-rule perm --over dye") == "there's no rule about perm over dye"
    _ = hair("drop-rule Perm --over HENNA")
    expect hair("rules") == "perm over bleach\ndye over henna\n"
  })
}

// --- Dropping a treatment ---

// Ann has had bleach and dye, and her perm was never recorded. Bea is booked for a gloss.
fn with_long_list(scene: fn()) {
  in_salon(() => {
    write_file("salon.json", `{"treatments":["bleach","henna","blech","dye","gloss","perm"]}`)
    _ = hair("rule henna --over bleach --minutes 10 --note 'May turn green'")
    _ = hair("rule perm --over bleach --minutes 20 --note 'Strand test first'")
    _ = hair("rule perm --over henna --minutes 30")
    _ = hair("rule gloss --over dye --note 'Rinse cool'")
    _ = hair("margin 20")
    _ = hair("client Ann")
    _ = hair("visit Ann bleach --on 2026-03-02 --cut 250")
    _ = hair("visit Ann dye --on 2026-10-05 --cut 260")
    book_in_the_past("Ann", "2026-12-15", "10:00 perm")
    _ = hair("client Bea")
    _ = hair("book Bea 2099-01-05 14:30 gloss")
    scene()
  })
}

test "a treatment is dropped with its rules, and comes back without them" with scenarios {
  with_long_list(() => {
    expect hair("drop-treatment Blech") == "Dropped blech.\n"
    expect refusal("drop-treatment blech").starts_with("blech isn't one of the salon's")
    expect hair("drop-treatment henna") == """
      Dropped henna.
      Won't warn of henna over bleach (+10 min): May turn green
      Won't warn of perm over henna (+30 min)

      """
    expect refusal("book Ann 2099-01-05 09:00 henna").starts_with("henna isn't one of the salon's")
    expect refusal("drop-treatment gloss")
      == "Bea is booked for gloss on 2099-01-05 14:30; cancel that first"
    expect hair("day 2026-12-15") == """
      Tuesday 15 December 2026: 1 appointment, 1 warning, 20 min extra to book
      Scalp on the left. Strand: · untreated, ░ ▒ ▓ █ 1 to 4+ layers. Plan: = clear, ! warning.
      Margin 20%: ┄ may be there, ? may touch it.

      10:00  Ann: perm:all
        Last visit 2026-10-05. Grows 12 mm in 30 days, assumed until four weeks of growth have been measured.

        whole head
          mm         0         60        120       180       240
          strand     ····░░░░░░░░░░░░░░░▒▒▒▒▒▒▒▒▒▒▒▒▒▒▒▒▒▒▒▒▒▒▒▒▒▒▒▒▒  288 mm long
          bleach                    ┄┄┄┄━━━━━━━━━━━━━━━━━━━━━━━━━━━━━  115-288 mm (maybe 92-288 mm)
          dye           ┄━━━━━━━━━━━━━━━━━━━━━━━━━━━━━━━━━━━━━━━━━━━━  28-288 mm (maybe 22-288 mm)
          plan perm  ===============????!!!!!!!!!!!!!!!!!!!!!!!!!!!!!  0-288 mm

        WARNING  perm over bleach (+20 min): Strand test first
                 whole head: 115-288 mm (latest bleach: 2026-03-02)
        Book 20 min extra.

      """
    expect hair("treatments henna") == "bleach\ndye\ngloss\nperm\nhenna\n"
    expect hair("rules")
      == "perm over bleach (+20 min): Strand test first\ngloss over dye: Rinse cool\n"
  })
}

test "drop-treatment takes just one name" with scenarios {
  in_salon(() => {
    outcome = run_command(each("drop-treatment", "drop-treatment dye perm"))
    expect (outcome.exit_code, outcome.stdout) == (2, "")
    expect hair("treatments") == "bleach\ndye\nhenna\nperm\n"
  })
}

test "a dropped treatment stays on the hair, and is still warned of" with scenarios {
  with_long_list(() => {
    _ = hair("rule bleach --over bleach")
    _ = hair("book Ann 2027-01-10 10:00 perm")
    before = (hair("show Ann"), hair("tomorrow"))
    expect hair("drop-treatment bleach") == "Dropped bleach.\nWon't warn of bleach over bleach\n"
    expect (hair("show Ann"), hair("tomorrow")) == before
    expect hair("book Ann 2027-01-11 10:00 henna").contains("WARNING  henna over bleach")
    for naming in [
      "book Ann 2027-01-12 10:00 bleach",
      "visit Ann bleach",
      "rule bleach --over dye",
      "rule dye --over bleach",
      "rule perm --over bleach",
      "drop-treatment bleach",
    ] {
      expect refusal(naming).starts_with("bleach isn't one of the salon's")
    }

    _ = hair("drop-rule henna --over bleach")
    expect hair("treatments bleach") == "henna\nblech\ndye\ngloss\nperm\nbleach\n"
    expect hair("book Ann 2027-01-12 10:00 bleach perm").contains("WARNING  perm over bleach")
  })
}

test "a correction can keep its visit's dropped treatment, but can't add one" with scenarios {
  with_long_list(() => {
    _ = hair("drop-treatment bleach")
    expect hair("visit Ann bleach:ends --instead-of 1 --cut 240")
      == "Ann, visit 1: 2026-03-02  cut to 240 mm (whole head); bleach:ends\n"
    expect refusal("visit Ann bleach dye --instead-of 2").starts_with("bleach isn't one of")
    _ = hair("visit Ann --instead-of 1 --cut 240")
    expect refusal("visit Ann bleach --instead-of 1 --cut 240").starts_with("bleach isn't one of")
  })
}

test "a rule stays for a treatment that only seems to be cut off" with scenarios {
  with_margin(() => {
    _ = hair("margin 0")
    expect hair("tomorrow").ends_with("No warnings.\n")
    expect hair("drop-treatment bleach")
      == "Dropped bleach.\nWon't warn of bleach over henna (+15 min)\n"
    _ = hair("margin 20")
    expect hair("tomorrow").contains("MAYBE    perm over bleach")
    _ = hair("visit Ann --instead-of 2 --cut 300")
    expect hair("tomorrow").contains("WARNING  perm over bleach")
  })
}

test "a past booking or a struck-out visit outlives its treatment, but keeps no rule"
    with scenarios {
  with_long_list(() => {
    _ = hair("rule dye --over perm")
    _ = hair("visit Ann perm")
    _ = hair("strike Ann 3")
    expect hair("drop-treatment perm").count("Won't warn of") == 3
    expect hair("show Ann").contains("3  (struck out) 2027-01-09  perm:all")
    expect hair("book Ann 2027-01-10 10:00 dye")
      .ends_with("CHECK    Booked for 2026-12-15 10:00 but not recorded or canceled: perm:all.\n")
    expect hair("cancel Ann 2026-12-15 10:00") == "Canceled 2026-12-15 10:00  perm:all\n"
  })
}

test "a booking keeps its treatments listed until the end of its day" with scenarios {
  in_salon(() => {
    _ = hair("book Ann 2027-01-09 09:00 dye perm:ends")
    expect refusal("drop-treatment PERM")
      == "Ann is booked for perm on 2027-01-09 09:00; cancel that first"
    if each(true, false) {
      scenarios.move_clock(12h)
    } else {
      _ = hair("cancel Ann 2027-01-09 09:00")
    }

    expect hair("drop-treatment PERM") == "Dropped perm.\n"
  })
}

test "a treatment is dropped however an edited list spells it" with scenarios {
  in_salon(() => {
    _ = hair("rule perm --over dye")
    edit_by_hand(`"perm"`, `"Perm"`)
    expect hair("drop-treatment perm") == "Dropped Perm.\nWon't warn of Perm over dye\n"
    edit_by_hand(`"henna"`, "\"Dye\",\"hen\u{200b}na\"")
    expect hair("drop-treatment Dye") == "Dropped dye.\n"
    expect hair("drop-treatment hen\u{200b}na") == "Dropped hen\u{200b}na.\n"
    expect hair("treatments") == "bleach\n"
  })
}
