// Recording, correcting and striking out visits.
import server/scenarios { run_command }
import ../main { hair, in_salon, refusal, save_unchecked_visit, with_old_bleach }

// --- Recording ---

test "visits are replayed in date order, whenever they were entered" with scenarios {
  in_salon(() => {
    expect hair("visit ann dye:roots dye --on 2024-12-01 --cut nape=100 --cut 320")
      == "Ann, visit 1: 2024-12-01  cut to 320 mm (front, crown, left, right, back), 100 mm (nape); dye:roots dye:all\n"
    _ = hair("visit Ann bleach --on 2023-01-01 --cut 300")
    expect hair("show Ann --on 2024-12-31") == """
      Ann
        2  2023-01-01  cut to 300 mm (whole head); bleach:all
        1  2024-12-01  cut to 320 mm (front, crown, left, right, back), 100 mm (nape); dye:roots dye:all

      On 2024-12-31, from the scalp outward:

        front, crown, left, right, back
          mm      0         70        140       210       280
          strand  ·▒▒▒▒▒░░░░░░░░░░░░░░░░░░░░░░░░░░░░░░░░░░░▒▒▒▒▒▒▒  332 mm long
          bleach                                           ━━━━━━━  292-332 mm
          dye      ━━━━━━━━━━━━━━━━━━━━━━━━━━━━━━━━━━━━━━━━━━━━━━━  12-332 mm

             0-12 mm  untreated
            12-42 mm  dye (2 times, last 2024-12-01)
           42-292 mm  dye (2024-12-01)
          292-332 mm  dye (2024-12-01) over bleach (2023-01-01)

        nape
          mm      0         70
          strand  ·▒▒▒▒▒░░░░░░░░░░  112 mm long
          dye      ━━━━━━━━━━━━━━━  12-112 mm

            0-12 mm  untreated
           12-42 mm  dye (2 times, last 2024-12-01)
          42-112 mm  dye (2024-12-01)

      Grows 12 mm in 30 days, assumed until four weeks of growth have been measured.

      """
    expect hair("show Ann --on 2022-12-31").ends_with("No visit is recorded by 2022-12-31.\n")
  })
}

test "a visit teaches the growth rate, and says what its cut took away" with scenarios {
  in_salon(() => {
    _ = hair("visit Ann henna:ends --on 2024-01-01 --cut 300")
    expect hair("visit Ann --on 2024-03-01 --grown-to crown=335 --cut 236 --cut left,right=235")
      .ends_with("\nNo henna is left: left, right.\n")
    page = hair("show Ann --on 2024-03-01")
    expect page.contains("235-236 mm  henna (2024-01-01)")
    expect page.contains("Grows 17.5 mm in 30 days, learned from 1 measurement.")
  })
}

test "a visit that can't be right is refused" with scenarios {
  in_salon(() => {
    expect refusal("visit Anne --cut 300") == "there's no client named Anne; `hair client` adds one"
    expect refusal("visit Ann") == "a visit needs a service, --cut or --grown-to"
    expect refusal("visit Ann blech --cut 300").starts_with("blech isn't one of the salon's")
    expect refusal("visit Ann --cut 300 --on 2027-01-10") == "2027-01-10 hasn't come yet"
    expect refusal("visit Ann dye --on 2024-01-01").ends_with("every section, and front has none")
    _ = hair("visit Ann --on 2024-01-01 --cut 300")
    expect refusal("visit Ann --on 2023-12-01 --cut 30")
      == "the visit on 2024-01-01 doesn't add up: front was 30 mm, and can't have grown that much"
    expect refusal("visit Ann --grown-to 299")
      .ends_with("front was already 300 mm, so it has been cut since; give that length as --cut")
    expect refusal("visit Ann --grown-to 400 --cut nape=401")
      .ends_with("nape is longer after the cut than before it")
    expect run_command("visit Ann --cut {each("1.5", "-1", "10001", "top=3", "=3")}").exit_code == 2
  })
}

// --- Corrections and strikes ---

test "a correction is checked as a new visit is" with scenarios {
  with_old_bleach(() => {
    expect refusal("visit Ann dye --instead-of 2 --on 2027-01-10") == "2027-01-10 hasn't come yet"
    expect refusal("visit Ann blech --instead-of 2").starts_with("blech isn't one of the salon's")
    expect refusal("visit Ann --instead-of 2") == "a visit needs a service, --cut or --grown-to"
  })
}

test "correcting a mistyped cut brings back the bleach that it hid" with scenarios {
  with_old_bleach(() => {
    expect hair("visit Ann --on 2027-01-05 --cut 33 --cut nape=100").contains("No bleach is left")
    expect hair("book Ann 2027-01-10 10:00 perm").ends_with("No warnings.\n")
    expect hair("visit Ann --instead-of 3 --cut 330 --cut nape=100")
      .starts_with("Ann, visit 3: 2027-01-05  cut to 330 mm")
    expect hair("tomorrow").contains("WARNING  perm over bleach")
    expect hair("show Ann").contains("3  (struck out) 2027-01-05  cut to 33 mm")
  })
}

test "a visit that's struck out stays on the record" with scenarios {
  with_old_bleach(() => {
    _ = hair("visit Ann henna")
    expect hair("strike Ann 3")
      == "Struck out Ann's visit 3: 2027-01-09  henna:all\nNo henna is left: whole head.\n"
    expect hair("show Ann").contains("3  (struck out) 2027-01-09  henna:all")
    expect hair("visit Ann perm").starts_with("Ann, visit 4:")
    number = each(3, 0, 5, Int.min_value())
    expect refusal("strike Ann {number}") == "Ann has no visit {number}; `hair show` lists them"
  })
}

test "a strike says which sections lost a treatment, and the diagram no longer has it"
    with scenarios {
  in_salon(() => {
    _ = hair("visit Ann bleach:ends --on 2026-03-02 --cut 240")
    _ = hair("visit Ann dye:roots --on 2026-12-01")
    _ = hair("visit Ann henna@front,crown --on 2027-01-05")
    expect hair("strike ann 3")
      == "Struck out Ann's visit 3: 2027-01-05  henna:all@front,crown\nNo henna is left: front, crown.\n"
    expect hair("show Ann --on 2027-01-10") == """
      Ann
        1  2026-03-02  cut to 240 mm (whole head); bleach:ends
        2  2026-12-01  dye:roots
        3  (struck out) 2027-01-05  henna:all@front,crown

      On 2027-01-10, from the scalp outward:

        whole head
          mm      0         80        160       240       320
          strand  ··░░░░·····························░░░░░░░░░░░  366 mm long
          bleach                                     ━━━━━━━━━━━  286-366 mm
          dye       ━━━━                                          16-46 mm

             0-16 mm  untreated
            16-46 mm  dye (2026-12-01)
           46-286 mm  untreated
          286-366 mm  bleach (2026-03-02)

      Grows 12 mm in 30 days, assumed until four weeks of growth have been measured.

      """
  })
}

test "a correction is refused if later visits wouldn't add up" with scenarios {
  in_salon(() => {
    _ = hair("visit Ann --on 2026-01-01 --cut 300")
    _ = hair("visit Ann dye")
    expect refusal("strike Ann 1").starts_with("the visit on 2027-01-09 doesn't add up")
  })
}

// --- A first visit's --grown-to ---

// Ann's hair was only measured at her first visit, and she then recalls an older one.
fn with_measured_first_visit(scene: fn()) {
  in_salon(() => {
    _ = hair("rule perm --over bleach --minutes 20")
    _ = hair("visit Ann --on 2026-12-30 --grown-to 300")
    scene()
  })
}

test "a recalled visit doesn't turn a first visit's length into growth" with scenarios {
  with_measured_first_visit(() => {
    recalled = "visit Ann bleach:roots --cut 300 --on 2026-01-09"
    expect refusal(recalled)
      == "visit 1 is the earliest, and an older one would turn its --grown-to into measured growth; correct it to --cut first, with --instead-of 1"
    _ = hair("visit Ann --cut 300 --instead-of 1")
    _ = hair(recalled)
    expect hair("book Ann 2027-01-10 10:00 perm:100-200")
      .contains("whole head: 146-176 mm (latest bleach: 2026-01-09)")
  })
}

test "a first visit can be corrected back if the hair really was uncut" with scenarios {
  with_measured_first_visit(() => {
    _ = hair("visit Ann --cut 375 --instead-of 1")
    _ = hair("visit Ann bleach:roots --cut 300 --on 2026-03-05")
    expect hair("visit Ann --grown-to 375 --instead-of 1")
      == "Ann, visit 1: 2026-12-30  grown to 375 mm (whole head)\n"
    expect hair("show Ann").ends_with("Grows 7.5 mm in 30 days, learned from 1 measurement.\n")
  })
}

test "a correction can't move a visit before a first --grown-to, even on its day" with scenarios {
  in_salon(() => {
    _ = hair("visit Ann --on 2026-12-30 --cut 300")
    _ = hair("visit Ann --on 2026-06-01 --cut 300 --grown-to crown=310")
    expect refusal("visit Ann --cut 300 --instead-of 1 --on {each("2026-05-31", "2026-06-01")}")
      .starts_with("visit 2 is the earliest")

    // These leave it the earliest.
    _ = hair("visit Ann --cut 300 --instead-of 1 --on 2026-06-02")
    _ = hair("visit Ann dye --on 2026-06-01")
    _ = hair("visit Ann --grown-to 300 --instead-of 2 --on 2026-05-01")
  })
}

// --- Hair that would grow back on the day of its cut ---

// Ann's last 10 mm are bleached, and today's trim is 5 mm.
fn with_bleached_tips(scene: fn()) {
  in_salon(() => {
    _ = hair("rule perm --over bleach")
    _ = hair("visit Ann bleach:290-300 --on 2026-09-01 --cut 300")
    _ = hair("book Ann 2027-01-10 10:00 perm")
    scene()
  })
}

test "a measured trim that's entered twice doesn't come off twice" with scenarios {
  with_bleached_tips(() => {
    _ = hair("visit Ann dye:roots --grown-to 350 --cut 345")
    expect refusal("visit Ann dye:roots --grown-to 350 --cut 345")
      == "front was already cut on 2027-01-09, so it can't grow to 350 mm that day; `hair show` lists the visits, and --instead-of corrects one"
    expect hair("tomorrow").contains("whole head: 340-345 mm (latest bleach: 2026-09-01)")
  })
}

test "a trim that's retyped with another length doesn't come off twice" with scenarios {
  in_salon(() => {
    _ = hair("visit Ann bleach:240-300 --on 2026-09-27 --cut 300")
    _ = hair("visit Ann --on 2027-01-05 --grown-to 340 --cut 300")
    (lengths, section) = each(
      ("--grown-to 341 --cut 300", "front"),
      ("--cut 300 --cut nape=301", "nape"),
      ("--grown-to back=400", "back"),
      ("--grown-to 300 --cut left=301", "left"),
    )

    reason = refusal("visit Ann --on 2027-01-05 {lengths}")
    expect reason.starts_with(section) and reason.contains("--instead-of")
    _ = hair("visit Ann --on 2027-01-05 --grown-to 300 --cut 300")
    expect hair("show Ann --on 2027-01-05").contains("280-300 mm  bleach (2026-09-27)")
  })
}

test "a trim can't be repeated in two steps, or by a correction" with scenarios {
  with_bleached_tips(() => {
    _ = hair("visit Ann dye")
    _ = hair("visit Ann --grown-to nape=350")
    _ = hair("visit Ann --grown-to nape=350 --cut nape=345")
    expect refusal(
      each("visit Ann --grown-to nape=350", "visit Ann --grown-to 350 --cut 345 --instead-of 2")
    ).starts_with("nape was already cut on 2027-01-09, so it can't grow to 350 mm")
    expect hair("visit Ann henna --grown-to 350 --cut 346 --instead-of 4")
      .starts_with("Ann, visit 4:")
  })
}

test "the same trim can be made on another day" with scenarios {
  with_bleached_tips(() => {
    _ = hair("visit Ann --grown-to 350 --cut 345")
    expect hair("visit Ann --grown-to 350 --cut 345 --on 2026-12-28").starts_with("Ann, visit 3:")
  })
}

test "a trim that's already saved twice blocks nothing, and can be struck" with scenarios {
  with_bleached_tips(() => {
    _ = hair("visit Ann --grown-to 350 --cut 345")
    save_unchecked_visit("Ann", 3, "2027-01-09", grown_to: 350, cut: 345)
    _ = hair("visit Ann dye")
    _ = hair("strike Ann 3")
    expect hair("tomorrow").contains("whole head: 340-345 mm (latest bleach: 2026-09-01)")
  })
}

test "saved hair that grew back still counts, and lets no more grow back" with scenarios {
  with_bleached_tips(() => {
    _ = hair("visit Ann --grown-to 350 --cut 345")
    save_unchecked_visit("Ann", 3, "2027-01-09", cut: 348)
    expect hair("show Ann").contains("343-348 mm  bleach (2026-09-01)")
    expect refusal("visit Ann --cut 349").starts_with("front was already cut")
    expect refusal("visit Ann --cut 347 --instead-of 3").starts_with("front was already cut")
    _ = hair("visit Ann dye --cut 348 --instead-of 3")
    _ = hair("visit Ann --grown-to 350 --cut 344 --instead-of 2")
    _ = hair("visit Ann --cut 348")

    // A correction can't leave that last visit to grow back in its place, but a strike can.
    expect refusal("visit Ann dye --instead-of 3").starts_with("front was already cut")
    _ = hair("strike Ann 3")
  })
}

test "a correction can shorten the cut that saved hair grew back from" with scenarios {
  in_salon(() => {
    _ = hair("client Bea")
    _ = hair("visit Bea bleach:240-300 --on 2026-09-27 --cut 300")
    _ = hair("visit Bea --on 2027-01-05 --grown-to 340 --cut 300")
    save_unchecked_visit("Bea", 3, "2027-01-05", grown_to: 341, cut: 300)
    expect hair("visit Bea --instead-of 2 --grown-to 340 --cut 295")
      == "Bea, visit 2: 2027-01-05  grown to 340 mm (whole head); cut to 295 mm (whole head)\n"
  })
}
