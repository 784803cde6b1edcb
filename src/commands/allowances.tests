// Saved visits that would be refused if they were entered today. ../allowances.stet explains the
// two allowances for them.
import server/scenarios
import ../main {
  edit_by_hand, hair, in_salon, refusal, save_unchecked_visit, with_old_bleach,
  with_unmeasured_bleach,
}

// --- The former rate ---

// Gia's bleach was saved when her second cut made her hair seem 475 mm long by then.
fn with_service_past_the_tip(scene: fn()) {
  in_salon(() => {
    _ = hair("client Gia")
    _ = hair("visit Gia --on 2026-01-01 --cut 300")
    _ = hair("visit Gia --on 2026-01-31 --cut 325")
    save_unchecked_visit("Gia", 3, "2026-07-30", "bleach:440-470")
    scene()
  })
}

test "a saved service that only the former rate made room for is on the last millimeter"
    with scenarios {
  with_service_past_the_tip(() => {
    expect hair("show Gia --on 2026-07-30") == """
      Gia
        1  2026-01-01  cut to 300 mm (whole head)
        2  2026-01-31  cut to 325 mm (whole head)
        3  2026-07-30  bleach:440-470

      On 2026-07-30, from the scalp outward:

        whole head
          mm      0         80        160       240       320
          strand  ·················································░  397 mm long
          bleach                                                   ━  396-397 mm

            0-396 mm  untreated
          396-397 mm  bleach (2026-07-30)

      Grows 12 mm in 30 days, assumed until four weeks of growth have been measured.

      """
    expect hair("visit Gia dye --grown-to 470").starts_with("Gia, visit 4:")
  })
}

test "the former rate makes no room for a new service" with scenarios {
  with_service_past_the_tip(() => {
    for entry in [
      "dye:397-470 --on 2026-07-30",
      "bleach:440-470 --on 2026-07-30",
      "bleach:430-470 --instead-of 3",
    ] {
      expect refusal("visit Gia {entry}")
        .contains("2026-07-30 doesn't add up: there's no hair where")
    }

    expect refusal("visit Gia --cut 556 --on 2026-07-30").ends_with("can't have grown that much")

    // The saved one can be kept, but a correction can't make a later one miss.
    _ = hair("visit Gia bleach:440-470 dye:396-470 --instead-of 3")
    expect refusal("visit Gia --cut 324 --instead-of 2")
      .ends_with("no hair where dye:396-470 would go")
  })
}

test "a saved service stays on a section that it now misses, if it lands on another"
    with scenarios {
  with_service_past_the_tip(() => {
    _ = hair("rule perm --over bleach")
    _ = hair("visit Gia --instead-of 2 --cut 325 --cut crown=370")
    expect hair("book Gia 2027-01-10 10:00 perm@nape").contains("nape: 462-463 mm (latest bleach")
  })
}

// --- Leniency ---

// Ann's hair was assumed to be 408 mm long, and then measured at 340.
fn with_slow_growth(scene: fn()) {
  with_unmeasured_bleach(() => {
    _ = hair("visit Ann --on 2026-10-06 --grown-to 340")
    _ = hair("book Ann 2027-01-10 10:00 perm")
    scene()
  })
}

test "a service that an earlier version saved past the measured tip still counts" with scenarios {
  with_slow_growth(() => {
    expect refusal("visit Ann henna:390-408 --on 2026-10-06").contains("there's no hair where")
    save_unchecked_visit("Ann", 5, "2026-10-06", "henna:390-408")
    expect hair("show Ann --on 2026-10-06").contains("339-340 mm  henna (2026-10-06) over bleach")
    expect hair("tomorrow").contains("WARNING  perm over bleach")
    expect hair("visit Ann dye").starts_with("Ann, visit 6:")
    expect hair("strike Ann 6").starts_with("Struck out")
    expect refusal("visit Ann henna:408-420").contains("there's no hair where")
  })
}

test "a cut that an earlier version saved far past the measured tip still counts" with scenarios {
  with_slow_growth(() => {
    expect refusal("visit Ann --cut 408 --on 2026-10-06").ends_with("can't have grown that much")
    save_unchecked_visit("Ann", 5, "2026-10-06", cut: 408)
    expect hair("show Ann --on 2026-10-06").contains("308-408 mm  bleach (2026-01-09)")
    save_unchecked_visit("Ann", 5, "2026-10-06", cut: 409)
    expect hair("tomorrow").contains("CHECK    Nothing could be checked: the visit on 2026-10-06")
  })
}

// At 2 mm a day, her hair was expected to be 560 mm long. Today, 510 is the most that's accepted.
test "a saved cut still counts if an impossible rate predicted it" with scenarios {
  in_salon(() => {
    _ = hair("visit Ann bleach --on 2026-01-01 --cut 300")
    _ = hair("visit Ann --on 2026-01-31 --grown-to 360")
    save_unchecked_visit("Ann", 3, "2026-05-11", cut: 560)
    expect hair("show Ann --on 2026-05-11").contains("260-560 mm  bleach (2026-01-01)")
    expect hair("visit Ann dye").starts_with("Ann, visit 4:")
  })
}

// Her second cut taught a former rate of 60 mm in 28 days, which predicted 746 mm at her third.
test "a saved cut still counts if the former rate predicted it" with scenarios {
  in_salon(() => {
    _ = hair("client Bea")
    _ = hair("visit Bea bleach --on 2026-06-01 --cut 300")
    _ = hair("visit Bea --on 2026-06-29 --cut 360")
    _ = hair("visit Bea --on 2026-12-26 --cut 360")
    expect refusal("visit Bea --instead-of 3 --cut 591").ends_with("can't have grown that much")
    save_unchecked_visit("Bea", 3, "2026-12-26", cut: 746)
    expect hair("show Bea --on 2026-12-26").contains("446-746 mm  bleach (2026-06-01)")
    expect hair("visit Bea dye").starts_with("Bea, visit 4:")
    save_unchecked_visit("Bea", 3, "2026-12-26", cut: 747)
    expect hair("show Bea").contains("CHECK    The hair can't be worked out")
  })
}

test "a correction can't bring leniency to a history that didn't need it" with scenarios {
  with_slow_growth(() => {
    _ = hair("visit Ann henna:1-2 --on 2026-10-06")
    expect refusal("visit Ann henna:390-408 --instead-of 5").contains("there's no hair where")
    expect refusal("visit Ann --cut 408 --instead-of 5").ends_with("can't have grown that much")

    // Nor can one that leaves a later visit needing it.
    _ = hair("visit Ann henna:330-340 --instead-of 5")
    expect refusal("visit Ann --grown-to 330 --instead-of 4").contains("there's no hair where")
  })
}

test "leniency ends when the visit that needed it is corrected" with scenarios {
  with_slow_growth(() => {
    save_unchecked_visit("Ann", 5, "2026-10-06", "henna:390-408")
    _ = hair("visit Ann dye:390-408 --on 2026-10-06")
    _ = hair("strike Ann 6")
    _ = hair("visit Ann henna:ends --instead-of 5")
    expect refusal("visit Ann dye:390-408 --on 2026-10-06").contains("there's no hair where")
  })
}

// --- Histories that don't add up even so ---

test "a history that doesn't add up spoils only its own entry, and can be mended" with scenarios {
  with_old_bleach(() => {
    _ = hair("book Ann 2027-01-10 10:00 perm")
    edit_by_hand(`"nape":100`, `"nape":9000`)
    expect hair("tomorrow").contains("CHECK    Nothing could be checked: the visit on 2026-12-11")
    _ = hair("visit Ann dye --instead-of 2 --cut 320")
    expect hair("tomorrow").contains("WARNING  perm over bleach")
  })
}

// Kim's last cut needs leniency, and the former rate lands Gia's bleach outside her crown.
test "one sheet has both allowances, a history that doesn't add up and an empty one"
    with scenarios {
  in_salon(() => {
    _ = hair("rule perm --over bleach --minutes 20 --note 'Strand test first'")
    for name in ["Mae", "Lou", "Gia", "Kim"] { _ = hair("client {name}") }
    _ = hair("visit Lou --on 2026-12-01 --cut 100")
    save_unchecked_visit("Lou", 2, "2026-12-11", cut: 900)
    _ = hair("visit Gia --on 2026-01-01 --cut 300")
    _ = hair("visit Gia --on 2026-01-31 --cut 325 --cut crown=370")
    _ = hair("visit Gia bleach:440-470 --on 2026-07-30")
    _ = hair("visit Kim bleach:ends --on 2026-01-09 --cut 300")
    _ = hair("visit Kim dye:roots --on 2026-10-06")
    _ = hair("visit Kim --on 2026-10-06 --grown-to 340")
    save_unchecked_visit("Kim", 4, "2026-10-06", cut: 408)
    _ = hair("book Mae 2027-01-10 12:00 perm")
    _ = hair("book Lou 2027-01-10 11:00 perm")
    _ = hair("book Gia 2027-01-10 10:00 perm@nape")
    _ = hair("book Kim 2027-01-10 09:00 perm")
    expect hair("day 2027-01-10") == """
      Sunday 10 January 2027: 4 appointments, 2 warnings, 40 min extra to book, 3 to check by hand
      Scalp on the left. Strand: · untreated, ░ ▒ ▓ █ 1 to 4+ layers. Plan: = clear, ! warning.

      09:00  Kim: perm:all
        Last visit 2026-10-06. Grows 4.4 mm in 30 days, learned from 1 measurement.

        whole head
          mm         0         90        180       270       360
          strand     ·········░░░░······················░░░░░░░░░░░░  422 mm long
          bleach                                        ━━━━━━━━━━━━  322-422 mm
          dye                 ━━━━                                    82-112 mm
          plan perm  ===================================!!!!!!!!!!!!  0-422 mm

        WARNING  perm over bleach (+20 min): Strand test first
                 whole head: 322-422 mm (latest bleach: 2026-01-09)
        CHECK    Hair seldom grows that slowly, so a length may be off, and treatments may be further out.
        Book 20 min extra.

      10:00  Gia: perm:all@nape
        Last visit 2026-07-30. Grows 12 mm in 30 days, assumed until four weeks of growth have been measured.

        front, left, right, back
          mm      0         110       220       330       440
          strand  ··········································░  463 mm long
          bleach                                            ━  462-463 mm

        crown
          mm      0         110       220       330       440
          strand  ··············································░  508 mm long
          bleach                                                ━  506-508 mm

        nape
          mm         0         110       220       330       440
          strand     ··········································░  463 mm long
          bleach                                               ━  462-463 mm
          plan perm  ==========================================!  0-463 mm

        WARNING  perm over bleach (+20 min): Strand test first
                 nape: 462-463 mm (latest bleach: 2026-07-30)
        Book 20 min extra.

      11:00  Lou: perm:all
        CHECK    Nothing could be checked: the visit on 2026-12-11 doesn't add up: front was 100 mm, and can't have grown that much.

      12:00  Mae: perm:all
        CHECK    Nothing could be checked: no visit is recorded, so ask what's on the hair.

      """
  })
}

// By her last visit, her hair is 720 mm long.
test "a client whose visits don't add up is shown with the numbers to mend them by" with scenarios {
  in_salon(() => {
    _ = hair("visit Ann --cut 300 --on 2023-01-01")
    _ = hair("visit Ann dye --on 2023-10-28")
    _ = hair("visit Ann --grown-to 340 --on 2023-10-28")
    _ = hair("visit Ann --cut 400 --on 2024-08-23")
    _ = hair("visit Ann --grown-to 600 --on 2025-06-19")
    save_unchecked_visit("Ann", 6, "2026-04-15", "bleach:715-720")
    expect hair("show Ann --on 2026-04-15").contains("715-720 mm  bleach (2026-04-15)")
    save_unchecked_visit("Ann", 6, "2026-04-15", "bleach:720-725")
    expect hair("show Ann").ends_with("""
      6  2026-04-15  bleach:720-725

      CHECK    The hair can't be worked out: the visit on 2026-04-15 doesn't add up: there's no hair where bleach:720-725 would go.

      """)
    _ = hair("visit Ann bleach:ends --instead-of 6")
    expect hair("show Ann").contains("bleach (2026-04-15)")
  })
}
