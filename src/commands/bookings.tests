// Bookings, and the day's sheet.
import server/scenarios { run_command }
import ../main { book_in_the_past, hair, in_salon, refusal, with_old_bleach }

// --- Booking and canceling ---

test "a booking that can't be right is refused" with scenarios {
  in_salon(() => {
    _ = hair("book Ann 2027-01-10 10:00 dye")
    expect hair("show Ann").contains("Booked 2027-01-10 10:00  dye:all")
    expect refusal("book Ann 2027-01-10 10:00 perm")
      == "Ann is already booked then; cancel that first"
    expect refusal("book Ann 2027-01-08 10:00 dye") == "2027-01-08 has passed"
    expect refusal("book Ann 2027-01-10 11:00") == "an appointment needs a service or --cut"
    expect refusal("book Ann 2027-01-10 11:00 prem").starts_with("prem isn't")
    expect refusal("cancel Ann 2027-01-10 11:00") == "Ann isn't booked then"
    expect run_command("book Ann 2027-01-10 11:00:30 dye").exit_code == 2
  })
}

test "canceling a booking leaves the others" with scenarios {
  in_salon(() => {
    _ = hair("client Bo")
    for booking in [
      "Ann 2027-01-11 10:00",
      "Ann 2027-01-10 11:00",
      "Ann 2027-01-10 10:00",
      "Bo 2027-01-11 10:00",
    ] {
      _ = hair("book {booking} dye")
    }

    _ = hair("cancel Ann 2027-01-11 10:00")
    expect hair("show Ann").lines().filter(line => line.contains("Booked"))
      == ["  Booked 2027-01-10 10:00  dye:all", "  Booked 2027-01-10 11:00  dye:all"]
    expect hair("day 2027-01-11").contains("1 appointment,")
  })
}

// --- Warnings ---

test "tomorrow's sheet has its appointments in order, with warnings and time" with scenarios {
  with_old_bleach(() => {
    expect hair("tomorrow") == "Sunday 10 January 2027: no appointments\n"
    expect hair("book Ann 2027-01-10 14:30 perm").contains("WARNING  perm over bleach")
    _ = hair("book Ann 2027-01-11 09:00 dye")
    _ = hair("client Bo")
    _ = hair("book Bo 2027-01-10 09:00 dye:roots --cut 200")
    expect hair("tomorrow") == """
      Sunday 10 January 2027: 2 appointments, 1 warning, 20 min extra to book, 1 to check by hand
      Scalp on the left. Strand: · untreated, ░ ▒ ▓ █ 1 to 4+ layers. Plan: = clear, ! warning.

      09:00  Bo: cut to 200 mm (whole head); dye:roots
        CHECK    Nothing could be checked: no visit is recorded, so ask what's on the hair.

      14:30  Ann: perm:all
        Last visit 2026-12-11. Grows 12 mm in 30 days, assumed until four weeks of growth have been measured.

        front, crown, left, right, back
          mm         0         70        140       210       280
          strand     ·░░░░░░░░░░░░░░░░░░░░░░░░░░░░░░░░░░░░░░░░▒▒▒▒▒▒▒  332 mm long
          bleach                                              ━━━━━━━  292-332 mm
          dye         ━━━━━━━━━━━━━━━━━━━━━━━━━━━━━━━━━━━━━━━━━━━━━━━  12-332 mm
          plan perm  =========================================!!!!!!!  0-332 mm

        nape
          mm         0         70
          strand     ·░░░░░░░░░░░░░░░  112 mm long
          dye         ━━━━━━━━━━━━━━━  12-112 mm
          plan perm  ================  0-112 mm

        WARNING  perm over bleach (+20 min): Strand test first
                 front, crown, left, right, back: 292-332 mm (latest bleach: 2025-01-10)
        Book 20 min extra.

      """
    expect hair("day 2027-01-10") == hair("tomorrow")
    expect hair("day") == "Saturday 9 January 2027: no appointments\n"
  })
}

test "tomorrow is the salon's, and not UTC's" with scenarios {
  in_salon(() => expect hair("TZ=NZDT-13 tomorrow").starts_with("Monday 11 January"))
}

test "the sheet follows rules and visits that came after the booking" with scenarios {
  with_old_bleach(() => {
    expect hair("book Ann 2027-01-10 10:00 bleach:roots").ends_with("No warnings.\n")
    _ = hair("visit Ann henna:0-10 henna:5-20 henna:30-40")
    _ = hair("rule bleach --over henna")
    expect hair("tomorrow")
      .contains("whole head: 0-20 mm, edge to edge at 30 mm (latest henna: 2027-01-09)")
  })
}

test "a warning says where it applies in each section, and marks only its own service"
    with scenarios {
  in_salon(() => {
    _ = hair("rule perm --over bleach")
    _ = hair("visit Ann bleach:10-20@front,crown --on 2027-01-08 --cut 40")
    _ = hair("visit Ann bleach:30-35@crown")
    page = hair("book Ann 2027-01-09 16:00 bleach:0-5@nape dye perm")
    expect page.ends_with("""
      WARNING  perm over bleach
                 front: 10-20 mm (latest bleach: 2027-01-08)
                 crown: 10-20 mm, 30-35 mm (latest bleach: 2027-01-09)
                 nape: 0-5 mm (latest bleach: earlier in this appointment)

      """)
    expect page.lines().filter(line => line.contains("!")).map(line => line.words().get(1))
      == ["perm", "perm", "perm"]
    expect hair("show Ann").contains("Booked 2027-01-09 16:00")
  })
}

test "a booking's reply warns of an earlier service in it, on the hair that its cut leaves"
    with scenarios {
  in_salon(() => {
    _ = hair("rule perm --over bleach --minutes 20 --note 'Strand test first'")
    _ = hair("visit Ann bleach:ends --on 2026-03-02 --cut 240")
    _ = hair("visit Ann dye:roots --on 2026-12-01")
    expect hair("book Ann 2099-01-05 09:30 bleach:roots@front perm --cut 200") == """
      Booked for Monday 5 January 2099

      09:30  Ann: cut to 200 mm (whole head); bleach:roots@front perm:all
        Last visit 2026-12-01. Grows 12 mm in 30 days, assumed until four weeks of growth have been measured.

        front
          mm           0         40        80        120       160
          strand       ··················································  200 mm long
          plan bleach  ========                                            0-30 mm
          plan perm    !!!!!!!!==========================================  0-200 mm

        crown, left, right, back, nape
          mm         0         40        80        120       160
          strand     ··················································  200 mm long
          plan perm  ==================================================  0-200 mm

        WARNING  perm over bleach (+20 min): Strand test first
                 front: 0-30 mm (latest bleach: earlier in this appointment)
        Book 20 min extra.

      """
    expect hair("cancel Ann 2099-01-05 09:30")
      == "Canceled 2099-01-05 09:30  cut to 200 mm (whole head); bleach:roots@front perm:all\n"
  })
}

// --- CHECKs ---

test "the sheet never gives an all-clear for what it couldn't check" with scenarios {
  with_old_bleach(() => {
    _ = hair("book Ann 2027-01-09 16:00 bleach:roots")
    expect hair("book Ann 2027-01-10 10:00 perm:roots").ends_with(
      "CHECK    Booked for 2027-01-09 16:00 but not recorded or canceled: bleach:roots.\n"
    )
    expect hair("cancel Ann 2027-01-09 16:00") == "Canceled 2027-01-09 16:00  bleach:roots\n"
    expect hair("tomorrow").ends_with("No warnings.\n")
    expect hair("book Ann 2027-01-10 09:00 perm:340-400")
      .ends_with("CHECK    No hair is expected where perm:340-400 would go.\n")
    _ = hair("drop-rule perm --over bleach")
    expect hair("tomorrow").ends_with("CHECK    The salon has no rules to check this against.\n")
  })
}

test "a service that lands on no hair is in doubt after one that lands" with scenarios {
  in_salon(() => {
    _ = hair("rule perm --over bleach --minutes 20")
    _ = hair("client Di")
    _ = hair("visit Di --on 2026-12-01 --cut 300")
    _ = hair("book Di 2027-01-10 10:00 dye:roots perm:340-400")
    expect hair("day 2027-01-10") == """
      Sunday 10 January 2027: 1 appointment, 0 warnings, 0 min extra to book, 1 to check by hand
      Scalp on the left. Strand: · untreated, ░ ▒ ▓ █ 1 to 4+ layers. Plan: = clear, ! warning.

      10:00  Di: dye:roots perm:340-400
        Last visit 2026-12-01. Grows 12 mm in 30 days, assumed until four weeks of growth have been measured.

        whole head
          mm        0         70        140       210       280
          strand    ··············································  316 mm long
          plan dye  =====                                           0-30 mm

        CHECK    No hair is expected where perm:340-400 would go.

      """
  })
}

test "a service that lands on just some sections is in no doubt" with scenarios {
  with_old_bleach(
    () => expect hair("book Ann 2027-01-10 10:00 dye:200-250").ends_with("No warnings.\n")
  )
}

// --- Earlier bookings that aren't recorded ---

test "a booking that was never recorded is still in doubt weeks later" with scenarios {
  in_salon(() => {
    _ = hair("rule perm --over bleach --minutes 20")
    _ = hair("client Cy")
    _ = hair("visit Cy --on 2026-10-02 --cut 300")
    book_in_the_past("Cy", "2026-11-20", "10:00 bleach:ends")
    _ = hair("book Cy 2027-01-10 10:00 perm")
    expect hair("day 2027-01-10") == """
      Sunday 10 January 2027: 1 appointment, 0 warnings, 0 min extra to book, 1 to check by hand
      Scalp on the left. Strand: · untreated, ░ ▒ ▓ █ 1 to 4+ layers. Plan: = clear, ! warning.

      10:00  Cy: perm:all
        Last visit 2026-10-02. Grows 12 mm in 30 days, assumed until four weeks of growth have been measured.

        whole head
          mm         0         70        140       210       280
          strand     ·················································  340 mm long
          plan perm  =================================================  0-340 mm

        CHECK    Booked for 2026-11-20 10:00 but not recorded or canceled: bleach:ends.

      """
  })
}

test "an earlier booking is in doubt until its treatments are recorded" with scenarios {
  with_old_bleach(() => {
    _ = hair("book Ann 2027-01-09 16:00 bleach:roots")
    _ = hair("book Ann 2027-01-10 10:00 perm:roots")
    _ = hair("visit Ann --cut 300 --cut nape=100")
    expect hair("tomorrow").contains("CHECK    Booked for 2027-01-09 16:00 but not recorded")
    _ = hair("visit Ann bleach:roots")
    expect hair("tomorrow").contains("WARNING  perm over bleach")
    expect not hair("tomorrow").contains("CHECK")
  })
}

test "only a standing visit on its day, with all its treatments, records a booking" with scenarios {
  with_old_bleach(() => {
    _ = hair("book Ann 2027-01-09 16:00 henna dye")
    _ = hair("book Ann 2027-01-10 10:00 dye:roots")
    _ = hair("book Ann 2027-01-10 11:00 dye:ends")
    _ = hair("visit Ann henna dye --on 2027-01-08")
    _ = hair("visit Ann henna")
    expect hair("tomorrow").count("CHECK    Booked for 2027-01-09 16:00") == 2
    _ = hair("visit Ann dye")
    expect hair("tomorrow").count("CHECK    Booked for 2027-01-09 16:00") == 0
    expect hair("tomorrow").count("CHECK    Booked for 2027-01-10 10:00") == 1
    expect hair("tomorrow").lines()[0].ends_with(", 1 to check by hand")
    _ = hair("strike Ann 4")
    expect hair("tomorrow").count("CHECK    Booked for 2027-01-09 16:00") == 2
  })
}

test "recording the morning's booking leaves the afternoon's in doubt" with scenarios {
  with_old_bleach(() => {
    afternoon = each("bleach:middle", "--cut 100")
    _ = hair("book Ann 2027-01-09 09:00 bleach:0-10")
    _ = hair("book Ann 2027-01-09 16:00 {afternoon}")
    _ = hair("book Ann 2027-01-10 10:00 perm:50-90")
    _ = hair("visit Ann bleach:0-10")
    expect hair("tomorrow").contains("CHECK    Booked for 2027-01-09 16:00 but not recorded")
    expect hair("tomorrow").count("CHECK") == 1
    _ = hair("visit Ann {afternoon}")
    expect not hair("tomorrow").contains("CHECK")
  })
}

test "one visit can record two bookings, and needn't repeat their places" with scenarios {
  with_old_bleach(() => {
    _ = hair("book Ann 2027-01-09 09:00 dye:roots")
    _ = hair("book Ann 2027-01-09 16:00 dye:middle dye:ends")
    _ = hair("book Ann 2027-01-10 10:00 henna")
    _ = hair("visit Ann dye:0-45 dye:middle-ends")
    expect hair("tomorrow").ends_with("No warnings.\n")
  })
}

test "a booking for just a cut is in doubt until that day has a cut" with scenarios {
  with_old_bleach(() => {
    _ = hair("book Ann 2027-01-09 16:00 --cut 100")
    expect hair("book Ann 2027-01-10 10:00 dye").contains("CHECK    Booked for 2027-01-09 16:00")
    _ = hair("visit Ann dye")
    expect hair("tomorrow").contains("CHECK    Booked for 2027-01-09 16:00")
    _ = hair("visit Ann --cut 100")
    expect hair("tomorrow").ends_with("No warnings.\n")
  })
}
