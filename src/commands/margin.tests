// The margin, and the reaches that it gives.
import server/scenarios { read_file, run_command, write_file }
import ../growth { Margin }
import ../main { damage, edit_by_hand, hair, in_salon, saved_text, with_margin }

// --- Setting it ---

test "the margin is 0 until it's set, and is then kept" with scenarios {
  in_salon(() => {
    expect hair("margin") == "Margin: 0% of unmeasured growth.\n"
    for percent in [20, 50, 0, 1] {
      expect hair("margin {percent}") == "Margin: {percent}% of unmeasured growth.\n"
      _ = hair("treatments toner")
      expect hair("margin") == "Margin: {percent}% of unmeasured growth.\n"
    }
  })
}

test "a margin is a whole number from 0 to 50" with scenarios {
  in_salon(() => {
    _ = hair("margin 20")
    outcome = run_command("margin {each("51", "-1", "2.5", "20%", "some", "''", "1 2")}")
    expect (outcome.exit_code, outcome.stdout) == (2, "")
    expect hair("margin") == "Margin: 20% of unmeasured growth.\n"
    edit_by_hand(`"margin":20`, `"margin":51`)
    expect damage("margin").contains("margin")
  })
}

test "reading the margin writes nothing, and an older file's is 0" with scenarios {
  in_salon(() => {
    older = `{"treatments":["dye"],"rules":[],"clients":[]}`
    write_file("salon.json", older)
    expect hair("margin") == "Margin: 0% of unmeasured growth.\n"
    expect read_file("salon.json") == older
    expect run_command("--file other.json margin").exit_code == 3
    expect read_file("other.json") is none
  })
}

// --- Reaches and MAYBEs ---

test "a client's diagram shows a reach that has outlasted its band" with scenarios {
  with_margin(() => {
    expect hair("show Ann --on 2027-01-10") == """
      Ann
        1  2025-01-10  cut to 270 mm (whole head); bleach:all
        2  2026-12-01  cut to 270 mm (whole head)
        Booked 2027-01-10 10:00  perm:all

      On 2027-01-10, from the scalp outward:

        whole head
          mm      0         60        120       180       240
          strand  ················································  286 mm long
          bleach                                        ┄┄┄┄┄┄┄┄┄┄  (maybe 233-286 mm)

          0-286 mm  untreated

      Grows 12 mm in 30 days, assumed until four weeks of growth have been measured.

      """
  })
}

test "the sheet's legend gives the margin, if there is one" with scenarios {
  with_margin(() => {
    expect hair("tomorrow").lines()[2] == "Margin 20%: ┄ may be there, ? may touch it."
    expect hair("day") == "Saturday 9 January 2027: no appointments\n"
    _ = hair("margin 0")
    expect hair("tomorrow").lines()[2] == ""
    expect not hair("tomorrow").contains("┄")
  })
}

test "a reach gets a MAYBE where there's no warning, unless the growth was measured"
    with scenarios {
  with_margin(() => {
    _ = hair("client Bea")
    _ = hair("visit Bea bleach --on 2025-01-10 --cut 270")
    _ = hair("visit Bea --on 2026-12-01 --grown-to 546 --cut 270")
    _ = hair("book Bea 2027-01-10 11:00 perm")
    _ = hair("client Cy")
    _ = hair("visit Cy bleach --on 2025-01-10 --cut 300")
    _ = hair("visit Cy --on 2026-12-01 --cut 300 --cut front=221 --cut nape=220")
    _ = hair("book Cy 2027-01-10 12:00 perm")
    expect hair("day 2027-01-10") == """
      Sunday 10 January 2027: 3 appointments, 1 warning, 20 min extra to book, 2 to check by hand
      Scalp on the left. Strand: · untreated, ░ ▒ ▓ █ 1 to 4+ layers. Plan: = clear, ! warning.
      Margin 20%: ┄ may be there, ? may touch it.

      10:00  Ann: perm:all
        Last visit 2026-12-01. Grows 12 mm in 30 days, assumed until four weeks of growth have been measured.

        whole head
          mm         0         60        120       180       240
          strand     ················································  286 mm long
          bleach                                           ┄┄┄┄┄┄┄┄┄┄  (maybe 233-286 mm)
          plan perm  ======================================??????????  0-286 mm

        MAYBE    perm over bleach: Strand test first
                 whole head: 233-286 mm (latest bleach: 2025-01-10)
        Keep 20 min in hand.

      11:00  Bea: perm:all
        Last visit 2026-12-01. Grows 12 mm in 30 days, learned from 1 measurement.

        whole head
          mm         0         60        120       180       240
          strand     ················································  286 mm long
          plan perm  ================================================  0-286 mm

        No warnings.

      12:00  Cy: perm:all
        Last visit 2026-12-01. Grows 12 mm in 30 days, assumed until four weeks of growth have been measured.

        front
          mm         0         70        140       210
          strand     ··································  237 mm long
          bleach                                      ┄  (maybe 233-237 mm)
          plan perm  =================================?  0-237 mm

        crown, left, right, back
          mm         0         70        140       210       280
          strand     ·········································░░░░░  316 mm long
          bleach                                      ┄┄┄┄┄┄┄┄━━━━━  292-316 mm (maybe 233-316 mm)
          plan perm  =================================????????!!!!!  0-316 mm

        nape
          mm         0         70        140       210
          strand     ··································  236 mm long
          plan perm  ==================================  0-236 mm

        WARNING  perm over bleach (+20 min): Strand test first
                 crown, left, right, back: 292-316 mm (latest bleach: 2025-01-10)
        MAYBE    perm over bleach: Strand test first
                 front: 233-237 mm (latest bleach: 2025-01-10)
        Book 20 min extra.

      """
  })
}

test "a reach counts edge to edge, and a booked cut can remove it" with scenarios {
  with_margin(() => {
    for (name, done) in [("Di", "henna:roots"), ("Eve", "henna:roots"), ("Fay", "bleach")] {
      _ = hair("client {name}")
      _ = hair("visit {name} {done} --on 2026-01-11 --cut 200")
    }

    _ = hair("book Di 2027-01-11 09:00 bleach:206-300")
    _ = hair("book Eve 2027-01-11 10:00 bleach:207-300")
    _ = hair("book Fay 2027-01-11 11:00 perm --cut 116 --cut crown=117")
    expect hair("day 2027-01-11") == """
      Monday 11 January 2027: 3 appointments, 0 warnings, 0 min extra to book, 2 to check by hand
      Scalp on the left. Strand: · untreated, ░ ▒ ▓ █ 1 to 4+ layers. Plan: = clear, ! warning.
      Margin 20%: ┄ may be there, ? may touch it.

      09:00  Di: bleach:206-300
        Last visit 2026-01-11. Grows 12 mm in 30 days, assumed until four weeks of growth have been measured.

        whole head
          mm           0         70        140       210       280
          strand       ····················░░░░░░························  346 mm long
          henna                        ┄┄┄┄━━━━━━┄┄┄┄                      146-176 mm (maybe 116-206 mm)
          plan bleach                               ?=============         206-300 mm

        MAYBE    bleach over henna
                 whole head: edge to edge at 206 mm (latest henna: 2026-01-11)
        Keep 15 min in hand.

      10:00  Eve: bleach:207-300
        Last visit 2026-01-11. Grows 12 mm in 30 days, assumed until four weeks of growth have been measured.

        whole head
          mm           0         70        140       210       280
          strand       ····················░░░░░░························  346 mm long
          henna                        ┄┄┄┄━━━━━━┄┄┄┄                      146-176 mm (maybe 116-206 mm)
          plan bleach                               ==============         207-300 mm

        No warnings.

      11:00  Fay: cut to 116 mm (front, left, right, back, nape), 117 mm (crown); perm:all
        Last visit 2026-01-11. Grows 12 mm in 30 days, assumed until four weeks of growth have been measured.

        front, left, right, back, nape
          mm         0         30        60        90
          strand     ·······································  116 mm long
          plan perm  =======================================  0-116 mm

        crown
          mm         0         30        60        90
          strand     ·······································  117 mm long
          bleach                                           ┄  (maybe 116-117 mm)
          plan perm  ======================================?  0-117 mm

        MAYBE    perm over bleach: Strand test first
                 crown: 116-117 mm (latest bleach: 2026-01-11)
        Keep 20 min in hand.

      """
  })
}

test "MAYBEs come between the warnings and the CHECKs, and the time in hand comes last"
    with scenarios {
  with_margin(() => {
    _ = hair("rule perm --over dye --minutes 5")
    _ = hair("rule dye --over bleach")
    _ = hair("rule henna --over bleach --minutes 7")
    _ = hair("visit Ann bleach@crown --on 2025-01-20")
    reply = hair("book Ann 2027-01-10 11:00 dye@nape henna@nape perm@crown,nape")
    expect "  WARNING{reply.cut_text("  WARNING").1 else ""}" == """
        WARNING  perm over dye (+5 min)
                 nape: 0-286 mm (latest dye: earlier in this appointment)
        MAYBE    perm over bleach: Strand test first
                 crown: 230-286 mm (latest bleach: 2025-01-20)
                 nape: 233-286 mm (latest bleach: 2025-01-10)
        MAYBE    dye over bleach
                 nape: 233-286 mm (latest bleach: 2025-01-10)
        MAYBE    henna over bleach
                 nape: 233-286 mm (latest bleach: 2025-01-10)
        CHECK    Booked for 2027-01-10 10:00 but not recorded or canceled: perm:all.
        Book 5 min extra.
        Keep 27 min in hand.

      """
    expect hair("tomorrow")
      .lines()[0]
      .ends_with("2 appointments, 1 warning, 5 min extra to book, 2 to check by hand")
  })
}

test "a MAYBE with no time to keep in hand is still no all-clear" with scenarios {
  with_margin(() => {
    _ = hair("rule perm --over bleach")
    expect hair("tomorrow").ends_with("whole head: 233-286 mm (latest bleach: 2025-01-10)\n")
    _ = hair("margin 0")
    expect hair("tomorrow").ends_with("\n  No warnings.\n")
  })
}

// --- What's probably gone ---

test "a cut that leaves a reach has only probably taken the treatment off" with scenarios {
  with_margin(() => {
    _ = hair("client Gil")
    _ = hair("visit Gil bleach --on 2025-01-10 --cut 300")
    expect hair("visit Gil --on 2026-12-01 --cut 250 --cut front=200 --cut back=300") == """
      Gil, visit 2: 2026-12-01  cut to 200 mm (front), 250 mm (crown, left, right, nape), 300 mm (back)
      No bleach is left: front.
      Probably no bleach is left: crown, left, right, nape.

      """
  })
}

test "a correction or a strike says what's probably gone, after what surely is" with scenarios {
  with_margin(() => {
    _ = hair("client Gil")
    _ = hair("visit Gil henna:ends bleach dye --on 2025-01-10 --cut 300")
    _ = hair("visit Gil --on 2026-12-01 --cut 500")
    expect hair("visit Gil --instead-of 2 --cut 500 --cut front,crown=250 --cut nape=200")
        .lines()[1..]
      == [
        "No henna is left: front, crown.",
        "No henna or bleach or dye is left: nape.",
        "Probably no bleach or dye is left: front, crown.",
      ]

    // Ann's older bleach may still be there.
    _ = hair("visit Ann bleach perm --cut nape=200")
    expect hair("strike Ann 3").lines()[1..]
      == ["No perm is left: whole head.", "Probably no bleach is left: whole head."]
  })
}

// --- What the margin leaves alone ---

table Deed | arguments: Str {
  bleach   | "visit Ann bleach:ends dye --on 2025-06-01"
  measure  | "visit Ann --on 2026-03-01 --grown-to crown=450"
  cut      | "visit Ann --on 2026-06-01 --cut 200"
  too_far  | "visit Ann henna:210-220 --on 2026-06-01"
  strike   | "strike Ann 2"
  book     | "book Ann 2027-01-10 10:00 perm --cut front=250"
  again    | "book Ann 2027-01-10 11:00 perm:290-300"
  show     | "show Ann"
  sheet    | "tomorrow"
}

type Deeds = List<Deed> where it.size <= 6

// Returns the exit code and any refusal, and the lines with a length, band, warning, CHECK or time.
fn certainties(file: Str, arguments: Str) -> (Int, Text, Set<Text>) {
  outcome = run_command("--file {file} {arguments}")
  lines = outcome.stdout.lines().filter(line => {
    [" mm long", " mm  ", "WARNING", "CHECK", "min extra."].any(words => line.contains(words))
      and not line.trim().starts_with("mm ")
  })

  // Sections may be grouped in another way, and a row's name padded to another width.
  (outcome.exit_code, outcome.stderr, Set.of(lines.map(line => line.words().list().join(" "))))
}

test "the margin changes no length, band, warning, CHECK, refusal or time to book" (
  deeds: Deeds,
  margin: Margin,
) with scenarios {
  in_salon(() => {
    _ = hair("rule perm --over bleach --minutes 20")
    _ = hair("visit Ann bleach --on 2025-01-10 --cut 300")
    write_file("other.json", saved_text())
    _ = hair("margin {margin}")
    for deed in deeds + [:book, :show] {
      expect certainties("salon.json", deed.arguments) == certainties("other.json", deed.arguments)
    }
  })
}
