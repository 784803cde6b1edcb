// Learned rates that are outside 6 to 30 mm in 30 days.
import server/scenarios
import ../main { hair, in_salon, refusal }

// --- Too fast ---

// Her curls were measured badly, so the learned rate is over 1 mm a day.
test "a cut can't show impossible growth, however fast the learned rate is" with scenarios {
  in_salon(() => {
    _ = hair("visit Ann bleach --on 2026-01-01 --cut 300")
    _ = hair("visit Ann --on 2026-01-31 --grown-to 360")
    expect refusal("visit Ann --on 2026-05-11 --cut 511").ends_with("can't have grown that much")
    _ = hair("visit Ann --on 2026-05-11 --cut 510")
  })
}

// Even at 1 mm a day plus 50 mm, her bleach would still be at 293-360 after the last cut.
test "a rate that no hair grows at gives no all-clear" with scenarios {
  in_salon(() => {
    _ = hair("rule perm --over bleach")
    _ = hair("visit Ann bleach --on 2026-06-01 --cut 300")
    _ = hair("visit Ann --on 2026-06-29 --grown-to 360")
    _ = hair("visit Ann --on 2026-12-29 --cut 360")
    expect not hair("book Ann 2027-01-10 10:00 perm").contains("No warnings")
    expect hair("tomorrow").contains("CHECK    No hair grows that fast, so a length is off")

    // The doubt ends at 1 mm a day.
    length = each(328, 329)
    _ = hair("visit Ann --grown-to {length} --instead-of 2")
    _ = hair("visit Ann --cut 320 --instead-of 3")
    expect hair("tomorrow").contains("CHECK") == (length == 329)
    expect hair("tomorrow").contains(
      if length == 329 {
        "30 days at most, though 31.1 was"
      } else {
        "Grows 30 mm in 30 days, learned"
      }
    )
  })
}

// Bea's second visit teaches 60 mm in 28 days.
fn with_impossible_rate(scene: fn()) {
  in_salon(() => {
    _ = hair("rule perm --over bleach --minutes 20")
    _ = hair("client Bea")
    _ = hair("visit Bea bleach --on 2026-06-01 --cut 300")
    _ = hair("visit Bea --on 2026-06-29 --grown-to 360")
    scene()
  })
}

test "a rate that no hair grows at doesn't take bleach off at a cut" with scenarios {
  with_impossible_rate(() => {
    _ = hair("book Bea 2027-01-10 10:00 perm")
    expect hair("visit Bea --on 2026-12-26 --cut 360")
      == "Bea, visit 3: 2026-12-26  cut to 360 mm (whole head)\n"
    expect hair("day 2027-01-10") == """
      Sunday 10 January 2027: 1 appointment, 1 warning, 20 min extra to book, 1 to check by hand
      Scalp on the left. Strand: · untreated, ░ ▒ ▓ █ 1 to 4+ layers. Plan: = clear, ! warning.

      10:00  Bea: perm:all
        Last visit 2026-12-26. Grows 30 mm in 30 days at most, though 64.3 was measured.

        whole head
          mm         0         80        160       240       320
          strand     ·······························░░░░░░░░░░░░░░░░  375 mm long
          bleach                                    ━━━━━━━━━━━━━━━━  255-375 mm
          plan perm  ===============================!!!!!!!!!!!!!!!!  0-375 mm

        WARNING  perm over bleach (+20 min)
                 whole head: 255-375 mm (latest bleach: 2026-06-01)
        CHECK    No hair grows that fast, so a length is off, and older treatments may still be there.
        Book 20 min extra.

      """
  })
}

test "an impossible rate and its CHECK go when its --grown-to is corrected to --cut"
    with scenarios {
  with_impossible_rate(() => {
    _ = hair("visit Bea --instead-of 2 --cut 360")
    _ = hair("visit Bea --on 2026-12-26 --cut 360")
    _ = hair("book Bea 2027-01-10 10:00 perm")
    expect hair("day 2027-01-10") == """
      Sunday 10 January 2027: 1 appointment, 1 warning, 20 min extra to book
      Scalp on the left. Strand: · untreated, ░ ▒ ▓ █ 1 to 4+ layers. Plan: = clear, ! warning.

      10:00  Bea: perm:all
        Last visit 2026-12-26. Grows 12 mm in 30 days, assumed until four weeks of growth have been measured.

        whole head
          mm         0         80        160       240       320
          strand     ·················░░░░░░░░░░░░░░░░░░░░░░░░░░░░░  366 mm long
          bleach                      ━━━━━━━━━━━━━━━━━━━━━━━━━━━━━  138-366 mm
          plan perm  =================!!!!!!!!!!!!!!!!!!!!!!!!!!!!!  0-366 mm

        WARNING  perm over bleach (+20 min)
                 whole head: 138-366 mm (latest bleach: 2026-06-01)
        Book 20 min extra.

      """
  })
}

// By the rate that was measured, her hair is 420 mm long on 27 July. At 1 mm a day, it's 388.
test "a visit is judged by the measured rate, but lands on hair that grew 1 mm a day"
    with scenarios {
  with_impossible_rate(() => {
    expect refusal("visit Bea dye:420-430 --on 2026-07-27").contains("there's no hair where")
    _ = hair("visit Bea dye:419-430 --on 2026-07-27")
    page = hair("show Bea --on 2026-07-27")
    expect page.contains("88-387 mm  bleach (2026-06-01)")
    expect page.contains("387-388 mm  dye (2026-07-27) over bleach")
    expect page.ends_with("\nGrows 30 mm in 30 days at most, though 64.3 was measured.\n")

    // A cut that's no longer than the measured rate gives teaches nothing, but its length stands.
    _ = hair("visit Bea --cut 410 --instead-of 3")
    expect hair("show Bea --on 2026-07-28").contains("111-411 mm  bleach (2026-06-01)")
    expect hair("show Bea").ends_with("though 64.3 was measured.\n")
  })
}

// --- Too slow ---

// Cy trimmed her fringe at home. Di is just fast enough, and Eve is too fast.
test "hair that doesn't grow gets a CHECK, and stays as it was measured" with scenarios {
  in_salon(() => {
    _ = hair("rule perm --over bleach --minutes 20 --note 'Strand test first'")
    for name in ["Cy", "Di", "Eve"] { _ = hair("client {name}") }
    _ = hair("visit Cy bleach:roots --on 2025-06-01 --cut 300")
    _ = hair("visit Cy --on 2025-07-01 --grown-to front=300")
    _ = hair("visit Di dye:roots --on 2026-10-01 --cut 300")
    _ = hair("visit Di --on 2026-11-30 --grown-to crown=312")
    _ = hair("visit Eve bleach --on 2026-06-01 --cut 300")
    _ = hair("visit Eve --on 2026-06-29 --grown-to 360")
    _ = hair("visit Eve --on 2026-12-26 --cut 360")
    expect hair("book Cy 2027-01-10 10:00 perm:200-300").contains("CHECK    Hair seldom grows")
    _ = hair("book Di 2027-01-10 11:00 perm")
    _ = hair("book Eve 2027-01-10 12:00 perm")
    expect hair("day 2027-01-10") == """
      Sunday 10 January 2027: 3 appointments, 1 warning, 20 min extra to book, 2 to check by hand
      Scalp on the left. Strand: · untreated, ░ ▒ ▓ █ 1 to 4+ layers. Plan: = clear, ! warning.

      10:00  Cy: perm:200-300
        Last visit 2025-07-01. Grows 0 mm in 30 days, learned from 1 measurement.

        whole head
          mm         0         60        120       180       240
          strand     ░░░░░·············································  300 mm long
          bleach     ━━━━━                                               0-30 mm
          plan perm                                   =================  200-300 mm

        CHECK    Hair seldom grows that slowly, so a length may be off, and treatments may be further out.

      11:00  Di: perm:all
        Last visit 2026-11-30. Grows 6 mm in 30 days, learned from 1 measurement.

        whole head
          mm         0         70        140       210       280
          strand     ··░░░░░░······································  320 mm long
          dye          ━━━━━━                                        20-50 mm
          plan perm  ==============================================  0-320 mm

        No warnings.

      12:00  Eve: perm:all
        Last visit 2026-12-26. Grows 30 mm in 30 days at most, though 64.3 was measured.

        whole head
          mm         0         80        160       240       320
          strand     ·······························░░░░░░░░░░░░░░░░  375 mm long
          bleach                                    ━━━━━━━━━━━━━━━━  255-375 mm
          plan perm  ===============================!!!!!!!!!!!!!!!!  0-375 mm

        WARNING  perm over bleach (+20 min): Strand test first
                 whole head: 255-375 mm (latest bleach: 2026-06-01)
        CHECK    No hair grows that fast, so a length is off, and older treatments may still be there.
        Book 20 min extra.

      """
  })
}

test "a rate that only rounds to 6 mm in 30 days gets that CHECK" with scenarios {
  in_salon(() => {
    _ = hair("rule perm --over bleach")
    _ = hair("visit Ann --on 2026-01-01 --cut 300")
    _ = hair("visit Ann --on 2026-10-29 --grown-to 360")
    reply = hair("book Ann 2027-01-10 10:00 perm")
    expect reply.contains("Grows 6 mm in 30 days") and reply.contains("CHECK    Hair seldom grows")
  })
}
