// How lengths move the treatments of the visits before them.
import server/scenarios
import ../main { hair, in_salon, with_unmeasured_bleach }

// --- A measurement is shared over the time since the last length ---

test "a slow grower's cut takes off only the difference, and her perm is warned of" with scenarios {
  with_unmeasured_bleach(() => {
    _ = hair("book Ann 2027-01-10 10:00 perm")
    expect hair("visit Ann --on 2026-11-05 --grown-to 375 --cut 305")
      == "Ann, visit 4: 2026-11-05  grown to 375 mm (whole head); cut to 305 mm (whole head)\n"
    expect hair("day 2027-01-10") == """
      Sunday 10 January 2027: 1 appointment, 1 warning, 20 min extra to book
      Scalp on the left. Strand: · untreated, ░ ▒ ▓ █ 1 to 4+ layers. Plan: = clear, ! warning.

      10:00  Ann: perm:all
        Last visit 2026-11-05. Grows 7.5 mm in 30 days, learned from 1 measurement.

        whole head
          mm         0         70        140       210       280
          strand     ···░░░░░░░░░·····························░░░░░  322 mm long
          bleach                                              ━━━━━  292-322 mm
          dye           ━━━━━━━━━                                    24-84 mm
          plan perm  =========================================!!!!!  0-322 mm

        WARNING  perm over bleach (+20 min)
                 whole head: 292-322 mm (latest bleach: 2026-01-09)
        Book 20 min extra.

      """
  })
}

test "slow growth that's measured is shared over the visits before it" with scenarios {
  with_unmeasured_bleach(() => {
    _ = hair("visit Ann --on 2026-11-05 --grown-to 375")
    expect hair("show Ann --on 2026-11-05") == """
      Ann
        1  2026-01-09  cut to 300 mm (whole head); bleach:ends
        2  2026-06-08  dye:roots
        3  2026-10-06  dye:roots
        4  2026-11-05  grown to 375 mm (whole head)

      On 2026-11-05, from the scalp outward:

        whole head
          mm      0         80        160       240       320
          strand  ░░░░░░░░░·························░░░░░░░░░░░░░  375 mm long
          bleach                                    ━━━━━━━━━━━━━  275-375 mm
          dye     ━━━━━━━━━                                        7-67 mm

              0-7 mm  untreated
             7-37 mm  dye (2026-10-06)
            37-67 mm  dye (2026-06-08)
           67-275 mm  untreated
          275-375 mm  bleach (2026-01-09)

      Grows 7.5 mm in 30 days, learned from 1 measurement.

      """
  })
}

test "fast growth that's measured is shared over the visits before it" with scenarios {
  in_salon(() => {
    _ = hair("client Bea")
    _ = hair("visit Bea dye:ends --on 2026-01-09 --cut 300")
    _ = hair("visit Bea bleach:roots --on 2026-10-06")
    _ = hair("visit Bea --on 2026-11-05 --grown-to 450")
    expect hair("show Bea --on 2026-11-05") == """
      Bea
        1  2026-01-09  cut to 300 mm (whole head); dye:ends
        2  2026-10-06  bleach:roots
        3  2026-11-05  grown to 450 mm (whole head)

      On 2026-11-05, from the scalp outward:

        whole head
          mm      0         90        180       270       360
          strand  ·░░░░·································░░░░░░░░░░░░  450 mm long
          dye                                           ━━━━━━━━━━━━  350-450 mm
          bleach   ━━━━                                               15-45 mm

             0-15 mm  untreated
            15-45 mm  bleach (2026-10-06)
           45-350 mm  untreated
          350-450 mm  dye (2026-01-09)

      Grows 15 mm in 30 days, learned from 1 measurement.

      """
  })
}

test "a service that turns out to be past the tip is on the last millimeter" with scenarios {
  in_salon(() => {
    _ = hair("client Eve")
    _ = hair("visit Eve --on 2026-01-09 --cut 300 --cut front=100")
    _ = hair("visit Eve bleach:390-408 --on 2026-10-06")
    _ = hair("visit Eve --on 2026-11-05 --grown-to 375 --grown-to front=175")
    expect hair("show Eve --on 2026-11-05") == """
      Eve
        1  2026-01-09  cut to 100 mm (front), 300 mm (crown, left, right, back, nape)
        2  2026-10-06  bleach:390-408
        3  2026-11-05  grown to 175 mm (front), 375 mm (crown, left, right, back, nape)

      On 2026-11-05, from the scalp outward:

        front
          mm      0         80        160
          strand  ······················   175 mm long

          0-175 mm  untreated

        crown, left, right, back, nape
          mm      0         80        160       240       320
          strand  ··············································░  375 mm long
          bleach                                                ━  374-375 mm

            0-374 mm  untreated
          374-375 mm  bleach (2026-10-06)

      Grows 7.5 mm in 30 days, learned from 1 measurement.

      """
  })
}

// --- A rate that is learned after a cut ---

test "a slower rate that's learned later brings back bleach that seemed cut off" with scenarios {
  in_salon(() => {
    _ = hair("rule perm --over bleach --minutes 20")
    _ = hair("client Cy")
    _ = hair("visit Cy bleach --on 2025-01-10 --cut 220")
    _ = hair("visit Cy dye --on 2026-09-02 --cut 220")
    _ = hair("visit Cy --on 2026-12-31 --grown-to crown=250")

    // A page uses only the visits up to its own day.
    expect hair("show Cy --on 2026-09-02") == """
      Cy
        1  2025-01-10  cut to 220 mm (whole head); bleach:all
        2  2026-09-02  cut to 220 mm (whole head); dye:all
        3  2026-12-31  grown to 250 mm (crown)

      On 2026-09-02, from the scalp outward:

        whole head
          mm      0         50        100       150       200
          strand  ░░░░░░░░░░░░░░░░░░░░░░░░░░░░░░░░░░░░░░░░░░░░  220 mm long
          dye     ━━━━━━━━━━━━━━━━━━━━━━━━━━━━━━━━━━━━━━━━━━━━  0-220 mm

          0-220 mm  dye (2026-09-02)

      Grows 12 mm in 30 days, assumed until four weeks of growth have been measured.

      """
    _ = hair("book Cy 2027-01-10 10:00 perm")
    expect hair("day 2027-01-10") == """
      Sunday 10 January 2027: 1 appointment, 1 warning, 20 min extra to book
      Scalp on the left. Strand: · untreated, ░ ▒ ▓ █ 1 to 4+ layers. Plan: = clear, ! warning.

      10:00  Cy: perm:all
        Last visit 2026-12-31. Grows 7.5 mm in 30 days, learned from 1 measurement.

        whole head
          mm         0         60        120       180       240
          strand     ·····░░░░░░░░░░░░░░░░░░░░░░░░░▒▒▒▒▒▒▒▒▒▒▒▒▒  253 mm long
          bleach                                   ━━━━━━━━━━━━━  183-253 mm
          dye             ━━━━━━━━━━━━━━━━━━━━━━━━━━━━━━━━━━━━━━  33-253 mm
          plan perm  ==============================!!!!!!!!!!!!!  0-253 mm

        WARNING  perm over bleach (+20 min)
                 whole head: 183-253 mm (latest bleach: 2025-01-10)
        Book 20 min extra.

      """
  })
}

test "a faster rate that's learned later takes nothing off" with scenarios {
  in_salon(() => {
    _ = hair("client Di")
    _ = hair("visit Di bleach --on 2025-01-10 --cut 260")
    _ = hair("visit Di dye --on 2026-09-02 --cut 260")
    _ = hair("visit Di --on 2026-12-31 --grown-to 320")
    expect hair("show Di --on 2026-12-31") == """
      Di
        1  2025-01-10  cut to 260 mm (whole head); bleach:all
        2  2026-09-02  cut to 260 mm (whole head); dye:all
        3  2026-12-31  grown to 320 mm (whole head)

      On 2026-12-31, from the scalp outward:

        whole head
          mm      0         70        140       210       280
          strand  ········░░░░░░░░░░░░░░░░░░░░░░░░░░░░░░░░░░▒▒▒▒  320 mm long
          bleach                                            ━━━━  300-320 mm
          dye             ━━━━━━━━━━━━━━━━━━━━━━━━━━━━━━━━━━━━━━  60-320 mm

             0-60 mm  untreated
           60-300 mm  dye (2026-09-02)
          300-320 mm  dye (2026-09-02) over bleach (2025-01-10)

      Grows 15 mm in 30 days, learned from 1 measurement.

      """
  })
}

// --- A long cut ---

test "a generous cut length teaches no rate, and isn't a measurement" with scenarios {
  in_salon(() => {
    _ = hair("rule perm --over bleach --minutes 20 --note 'Strand test first'")
    _ = hair("margin 20")
    _ = hair("visit Ann bleach --on 2025-09-01 --cut 300")
    _ = hair("visit Ann --on 2025-10-01 --cut 325")
    _ = hair("visit Ann --on 2027-01-05 --cut 300")
    _ = hair("book Ann 2027-01-10 10:00 perm")
    _ = hair("client Flo")
    _ = hair("visit Flo bleach:ends --on 2026-09-01 --cut 200")
    _ = hair("visit Flo --on 2026-10-31 --grown-to crown=220 --cut front,left,right,back,nape=240")
    _ = hair("book Flo 2027-01-10 11:00 perm")
    expect hair("day 2027-01-10") == """
      Sunday 10 January 2027: 2 appointments, 2 warnings, 40 min extra to book
      Scalp on the left. Strand: · untreated, ░ ▒ ▓ █ 1 to 4+ layers. Plan: = clear, ! warning.
      Margin 20%: ┄ may be there, ? may touch it.

      10:00  Ann: perm:all
        Last visit 2027-01-05. Grows 12 mm in 30 days, assumed until four weeks of growth have been measured.

        whole head
          mm         0         70        140       210       280
          strand     ······························░░░░░░░░░░░░░░  302 mm long
          bleach                             ┄┄┄┄┄┄━━━━━━━━━━━━━━  211-302 mm (maybe 168-302 mm)
          plan perm  ========================??????!!!!!!!!!!!!!!  0-302 mm

        WARNING  perm over bleach (+20 min): Strand test first
                 whole head: 211-302 mm (latest bleach: 2025-09-01)
        Book 20 min extra.

      11:00  Flo: perm:all
        Last visit 2026-10-31. Grows 10 mm in 30 days, learned from 1 measurement.

        front, left, right, back, nape
          mm         0         60        120       180       240
          strand     ································░░░░░░░░░░░░  264 mm long
          bleach                                   ┄┄━━━━━━━━━━━━  197-264 mm (maybe 184-264 mm)
          plan perm  ==============================??!!!!!!!!!!!!  0-264 mm

        crown
          mm         0         60        120       180       240
          strand     ·····························░░░░░░░░░░░░    244 mm long
          bleach                                 ┄━━━━━━━━━━━━    177-244 mm (maybe 172-244 mm)
          plan perm  ============================?!!!!!!!!!!!!    0-244 mm

        WARNING  perm over bleach (+20 min): Strand test first
                 front, left, right, back, nape: 197-264 mm (latest bleach: 2026-09-01)
                 crown: 177-244 mm (latest bleach: 2026-09-01)
        Book 20 min extra.

      """
  })
}
