# Notes

## Open questions
- Where a saved visit already makes hair grow back, should a correction that shortens that day's
  earlier cut be refused? For now it isn't, since such a visit blocks nothing else, but it does
  widen the growth that was saved (rule 20).

## Rules that must always hold
1. Every millimeter of a section, from the scalp to the tip, is in exactly one band.
2. A treatment stays on the hair until that hair is cut off. Dyeing over it never removes it. The
   exception is a service that turns out to have gone on a bare head (README.md, Limits).
3. Growth moves every band outward by the same distance, and the new hair is untreated.
4. A planned service that touches a band that the salon has ruled incompatible always gets a warning.
5. The extra time to book is that of the rules that were warned about, each counted once.
6. A visit that was recorded is never lost, even in a crash or when two stylists save at once.
7. On the day that a section is measured or cut, its bands end at the last length that was given.
8. A cut from a measured length takes off just the difference, and every treatment on the rest stays.
9. Recording a visit that gives no length never moves or removes another visit's treatment.
10. Adding an older visit never turns a first visit's `--grown-to` into measured growth.
11. Unless a length that was given shows it, hair is never taken to grow more than 1 mm a day. That
    doesn't limit a reach's slack.
12. The sheet never says "No warnings" where a CHECK or a MAYBE is due.
13. A planned service that touches a reach that it's ruled against always gets a WARNING or a MAYBE.
14. Every band lies within its reach, and a larger margin never shrinks a reach.
15. The margin never changes a length, band, WARNING, CHECK, refusal or extra time to book.
16. A dropped treatment can't be booked until it's added again.
17. Dropping a treatment never changes a rule that doesn't name it.
18. Dropping a treatment changes no visit or booking, and takes no WARNING or MAYBE from an
    appointment for today or later.
19. A cut's length never teaches the growth rate.
20. No new visit or correction makes hair grow back on the day that it was cut.
21. A name finds the same client or treatment in capitals as in small letters, unless it has a saved
    twin.

## Other rules
- A visit that was entered by mistake can be struck out or corrected, and rule 2 doesn't keep its
  treatments. What was first entered stays on the client's record.
- A service touches a band that it only meets edge to edge.
- A rule is one-way: toner over bleach and bleach over toner are separate rules.
- Names of clients and treatments match whatever their case, and have to be added before they're used.
- When clients' names are compared or sorted, any run of Unicode white space counts as one space,
  and U+00AD, U+200B to U+200D, U+2060 and U+FEFF are ignored. A new name with nothing else is
  blank. A name is saved with those characters, as it was typed.
- When clients' names are compared or sorted, U+0027, U+2018, U+2019 and U+02BC are one character.
- In the names of clients and treatments, i, I, ı, İ and an i with U+0307 are one letter, also under
  an accent and when clients are sorted. A treatment is recorded and printed as it's listed, and a
  remembered dropped one comes back with its old spelling.
- A file may already have two clients whose names differ only in those ways. Each is reached by her
  own spelling, whatever its case, its ASCII spacing or the white space at its ends. Failing that, a
  name reaches the first who differs from it only in white space and ignored characters, or else the
  one who was added first.
- A file may also have two treatments, listed or remembered, that differ only in an i. Each is
  reached by the spellings that have its lower case, where I is i. Any other reaches the first in
  the list, or if neither is listed, the first that was dropped.
- `treatments` refuses a new name that has one of the ignored characters. One that's already
  listed can still be named there, and in rules, visits and bookings.
- `drop-treatment` is refused if a booking for today or later has the treatment, even one that's
  already recorded. If an edited list spells the treatment in several ways, they all go.
- A dropped treatment's rules go with it, but for a rule about another treatment over it while any
  standing visit has it. That holds even if it seems to be cut off, since a measurement, a
  correction or a wider margin can bring it back. A struck-out visit or a past booking keeps no rule.
- A rule that stays can be dropped, but can't be set again until its treatment is listed.
- A correction can keep a dropped treatment that its visit already has, but can't add one.
- A length is at most 10,000 mm, and a rule's extra time at most 24 hours.
- A section's own length wins over a whole-head one. Of two for the same section, the last wins.
- The rate is all the measured growth over all the measured days, once those come to 28. Each visit
  gives one measurement: that of its median section, or the slower of the middle two.
- A cut that leaves more hair than was expected shows that the section grew that far. Only
  `--grown-to` teaches the rate or counts as a measurement, whichever version saved the visit.
- The rate is learned, and a visit is refused, by what's known at that visit. There, a section's
  expected length is its last recorded length plus growth at the rate then known, even if that's
  over 1 mm a day.
- The bands are worked out from one recorded length to the next, using the visits up to the day shown.
  Here a rate of over 1 mm a day counts as 1 mm a day.
  - Up to a `--grown-to`, the section grew to exactly that, evenly over the days between. If both
    lengths are on one day, the growth comes at the later visit.
  - Up to a `--cut` alone, it grew at the slower of the learned rate and the rate known at that
    visit, counting what that visit taught. If the cut is longer than that allows, or than was
    expected before the visit, it grew evenly to just the cut's length.
  - After the last recorded length, it grows at the learned rate.
  - The length at a visit in between is counted from the earlier recorded length, to the nearest
    millimeter, halves up. That visit's services land on hair of that length.
- A service that landed on a section as known at its own visit, but now misses that section's hair,
  counts as on the last millimeter, if there's any hair.
- A visit is refused if it's in the future, if hair shrank without `--cut` or is longer after the cut
  than on arrival, if hair grew by more than 1 mm a day plus 50 mm, or if a service lands on no hair.
  So is an old visit or a correction that would make a later visit impossible.
- Once a section has been cut on a day, no later visit that day can give it a `--grown-to` or a
  `--cut` that's longer than its last recorded length. A visit or a correction that would bring that
  about is refused. Such a visit that's already saved still counts, and blocks nothing else. A
  correction of it can keep that day and longest length, and a strike is never refused for this.
- While the earliest standing visit gives `--grown-to` for any section, a correction can't move
  another visit before it, even by having a lower number on the same day. That visit can itself be
  moved to any date, and its `--grown-to` is then a measurement if it's no longer the earliest.
- Earlier versions saved cuts and services that only fit on hair as long as was once assumed, or as
  a rate of over 1 mm a day predicted. A client whose history has one is still judged by those
  longer lengths, so that it keeps working. Such a service counts as on the last millimeter. No
  visit or correction can bring that allowance to a history that didn't need it.
- Earlier versions also learned from a visit's long cuts, if four or more sections had one. That
  rate says what they could have saved, and moves no band. A service that it lands on a section, but
  that misses that section's hair, counts as on the last millimeter. The file doesn't say which
  version saved a visit, so that goes for a new one too. But a service that lands on no hair except
  by that rate is refused, unless that visit already has it or the client has the allowance above.
- If a saved history doesn't add up even so, the sheet and `show` say CHECK in place of the hair,
  and `show` still lists the visits. A change is refused unless the history then adds up.
- Visits on the same day count in the order they were entered. A correction replaces the whole visit,
  but keeps its number, and its date unless `--on` is given.
- A range in millimeters stops at the tip. A booked cut that's longer than the hair changes nothing.
- A second rule about the same two treatments replaces the first. A file that was edited to have
  both is reported as damaged, and the message names the pair.
- A file is damaged too if a rule, a standing visit or any booking names a treatment that isn't in
  its list, and the message names it. A rule has to spell it exactly as the list does. A service is
  read in lower case, where I is i, and what's struck out isn't checked. The file also remembers, as
  `dropped`, each treatment that a visit or a booking had when it was dropped. Those can be named
  too, except as a rule's planned treatment.
- If the list was edited so that a rule can say "Perm", that rule would never match a service. So
  `treatments` refuses to add "perm", and a file that lists both is damaged, until the rule is mended.
  So is one that has "perm" as dropped.
- A planned service is also checked against those listed before it in the same appointment.
- Each application of a treatment to a section has a reach: where it went on, moved outward by all
  growth since, and widened by the slack at both ends, as far as the tip.
  - A section's growth is measured from a recorded length to the next, if that next one gives its
    `--grown-to`. All other growth is unmeasured, even up to a cut that shows how far it grew.
  - The slack is the margin's share of all the unmeasured growth since the application, rounded up
    once to a whole millimeter.
  - A later cut removes a reach for good if the length left is at most where the reach then began.
    As with bands, a booked cut counts only in its own appointment.
- A treatment's row has `┄` in columns that have only its reach, and ends with its joined reaches if
  they differ from its bands. Rows are in order of each treatment's oldest remaining reach.
- A plan row has `?` wherever it touches a reach that it's ruled against, unless `!` is there.
- A rule gets one MAYBE, for the sections where its service touches such a reach, even edge to edge,
  and where it has no WARNING. Each section gives the places touched, and the latest application
  among those reaches. MAYBEs are in the rules' order, after the WARNINGs and before the CHECKs.
- An appointment with a MAYBE counts once in "to check by hand". Its last line gives the minutes to
  keep in hand, unless that's 0: those of the rules with a MAYBE and no WARNING in any section.
- When a visit, correction or strike takes a treatment's last band off a section, it says "Probably
  no … is left" if a reach of it remains. Those lines come last. Nothing is said when a reach goes
  after its band.
- A sheet uses today's rules and margin, and all visits up to and including its own day.
- A sheet says CHECK, and never "No warnings", if the client has no visit, the salon has no rules, a
  service lands on no hair, the learned rate is over 1 mm a day or, before rounding, under 6 mm in
  30 days, or an earlier booking is neither canceled nor recorded, however old it is. If the hair
  can't be worked out, that's the only CHECK. A slow rate still moves the bands as it was measured.
- A booking counts as recorded once its day's visits have each of its treatments, on any part of the
  head, more times than that day's earlier bookings do. One for just a cut needs a cut in the same
  way.
- A booking is refused for a past day, or if the client already has one at that time.
- Only `--cut` and `--grown-to` can be repeated. Any other option that's given twice is an error.
- Today and tomorrow are in the machine's time zone.
- A command that only reads fails if the salon's file is missing. One that changes it creates it.
