# Notes

## Rules that must always hold
1. Every millimeter of a section, from the scalp to the tip, is in exactly one band. On the day that
   a section is measured or cut, its bands end at the last length that was given.
2. A treatment stays on the hair until that hair is cut off, or its visit is struck out or
   corrected. Dyeing over it never removes it, and recording a visit that gives no length never
   moves or removes it. The exception is a service that turns out to have gone on a bare head.
3. Growth moves every band outward by the same distance, and the new hair is untreated.
4. A cut from a measured length takes off just the difference, and every treatment on the rest
   stays.
5. Unless a length that was given shows it, hair is never taken to grow more than 1 mm a day. That
   doesn't limit a reach's slack.
6. Only `--grown-to` teaches the growth rate. A cut's length never does, and adding an older visit
   never turns a first visit's `--grown-to` into measured growth.
7. No new visit or correction makes hair grow back on the day that it was cut, unless a saved visit
   already did.
8. A planned service that touches a band that the salon has ruled incompatible always gets a
   WARNING. One that touches such a reach always gets a WARNING or a MAYBE.
9. The extra time to book is that of the rules that were warned about, each counted once.
10. The sheet never says "No warnings" where a CHECK or a MAYBE is due.
11. Every band lies within its reach, and a larger margin never shrinks a reach. The margin never
    changes a length, band, WARNING, CHECK, refusal or extra time to book.
12. A dropped treatment can't be booked until it's added again. Dropping it changes no visit, no
    booking and no rule that doesn't name it, and takes no WARNING or MAYBE from an appointment for
    today or later.
13. A name finds the same client or treatment in capitals as in small letters, unless it has a saved
    twin.
14. A visit that was recorded is never lost, even in a crash or when two stylists save at once. If
    it's struck out or corrected, what was first entered stays on the client's record.

## Other rules

### Names
- When names are compared, or clients are sorted, an i with U+0307 is one more kind of i, and the
  kinds are one letter under an accent too. In a client's name, U+0027, U+2018, U+2019 and U+02BC
  are one character, any run of Unicode white space is one space, and the *unseen* characters,
  U+00AD, U+200B to U+200D, U+2060 and U+FEFF, are ignored.
- A client's name is saved with those characters as it was typed, and a new one with nothing but
  white space and unseen characters is blank. A new treatment can't have an unseen character, but
  one that's already listed with it can be named anywhere.
- A file may already have *twins*: two clients, or two listed or remembered treatments, whose names
  now match.
  - A client is reached by her own spelling, whatever its case, its ASCII spacing or the white space
    at its ends. Failing that, a name reaches the first who differs from it only in white space and
    unseen characters, or else the one who was added first.
  - A treatment is reached by the spellings that have its lower case, where I is i. Any other
    reaches the first in the list, or if neither is listed, the first that was dropped.

### Rules and treatments
- A rule is one-way: toner over bleach and bleach over toner are separate rules. A second rule about
  the same two treatments replaces the first. Its extra time is at most 24 hours.
- Even a booking that's already recorded keeps its treatments from being dropped until its day ends.
  If an edited list spells a dropped treatment in several ways, they all go.
- A dropped treatment's rules go with it, but for a rule about another treatment over it while any
  standing visit has it. A struck-out visit or a past booking keeps no rule.
- A dropped treatment that a visit or a booking had is remembered, and comes back with its old
  spelling. A correction can keep one that its visit already has, but can't add one.

### Visits
- A length is at most 10,000 mm. A section's own length wins over a whole-head one, and of two for
  the same section, the last wins. A service's range in millimeters stops at the tip.
- Visits on the same day count in the order they were entered. A correction keeps its visit's
  number, and its date unless `--on` is given.
- A visit is refused if it's in the future, if hair shrank without `--cut` or is longer after the cut
  than on arrival, if hair grew by more than 1 mm a day plus 50 mm, or if a service lands on no hair.
  So is any change after which the history doesn't add up, such as an old visit that makes a later
  one impossible.
- While the earliest standing visit gives `--grown-to` for any section, a correction can't move
  another visit before it, even by having a lower number on the same day. That visit can itself be
  moved to any date, and its `--grown-to` is then a measurement if it's no longer the earliest.
- Hair *grows back* if a section has been cut on a day, and a later visit that day gives it a
  `--grown-to` or a `--cut` that's longer than its last recorded length. Such a visit that's already
  saved still counts, and blocks nothing else. A correction of it can keep that day and longest
  length, and a correction that shortens that day's earlier cut is accepted, though more hair then
  grows back. A strike is never refused for this.
- When a visit, correction or strike takes a treatment's last band off a section, it says "Probably
  no … is left" if a reach of it remains. Those lines come last. Nothing is said when a reach goes
  after its band.

### Growth
- The rate is all the measured growth over all the measured days, once those come to 28. Each visit
  gives one measurement: that of its median section, or the slower of the middle two.
- The rate is learned, and a visit is refused, by what's known at that visit. There, a section's
  expected length is its last recorded length plus growth at the rate then known, even if that's
  over 1 mm a day.
- The bands are worked out from one recorded length to the next, using the visits up to the day shown.
  Here a rate of over 1 mm a day counts as 1 mm a day.
  - Up to a `--grown-to`, the section grew to exactly that, evenly over the days between. If both
    lengths are on one day, the growth comes at the later visit.
  - Up to a `--cut` alone, it grew at the slower of the learned rate and the rate known at that
    visit, counting what that visit taught. If the cut is longer than that allows, or is a *long
    cut*, which leaves more hair than was expected before the visit, it grew evenly to just the
    cut's length. Neither is a measurement, whichever version saved the visit.
  - After the last recorded length, it grows at the learned rate.
  - The length at a visit in between is counted from the earlier recorded length, to the nearest
    millimeter, halves up. That visit's services land on hair of that length.
- A service that landed on a section as known at its own visit, or by an allowance below, but that
  misses that section's hair, counts as on the last millimeter, if there's any hair.
- Each application of a treatment to a section has a reach: where it went on, moved outward by all
  growth since, and widened by the slack at both ends, as far as the tip.
  - A section's growth is measured from a recorded length to the next, if that next one gives its
    `--grown-to`. All other growth is unmeasured.
  - The slack is the margin's share of all the unmeasured growth since the application, rounded up
    once to a whole millimeter.
  - A later cut removes a reach for good if the length left is at most where the reach then began.

### The two allowances for what earlier versions saved
- **The former rate.** Earlier versions also learned from a visit's cuts, if four or more sections
  had one that was longer than they expected. That rate moves no band, but a service counts as
  landing on each section where that rate lands it. The file doesn't say which version saved a
  visit, so that goes for a new one too. But a service that lands on no hair except by that rate is
  refused, unless that visit already has it or the client's history needs leniency.
- **Leniency.** Earlier versions also saved cuts and services that only fit on hair as long as was
  once assumed, or as a rate of over 1 mm a day predicted. A client whose history has one is still
  judged by those longer lengths, so that it keeps working. No change can bring leniency to a
  history that didn't need it.
- If a saved history doesn't add up even so, the sheet and `show` say CHECK in place of the hair,
  and `show` still lists the visits.

### Bookings and the sheet
- A booking is refused for a past day, or if the client already has one at that time.
- A booked cut counts only in its own appointment, and changes nothing if it's longer than the hair.
- A sheet uses today's rules and margin, and all visits up to and including its own day.
- A service touches a band or a reach that it only meets edge to edge. It's also checked against the
  services that are listed before it in the same appointment.
- A rule gets one MAYBE, for the sections where its service touches a reach that it's against, and
  where it has no WARNING. Each section gives the places touched, and the latest application among
  those reaches. MAYBEs are in the rules' order, after the WARNINGs and before the CHECKs.
- An appointment with a MAYBE counts once in "to check by hand". Its last line gives the minutes to
  keep in hand, unless that's 0: those of the rules with a MAYBE and no WARNING in any section.
- A treatment's row has `┄` in columns that have only its reach, and ends with its joined reaches if
  they differ from its bands. Rows are in order of each treatment's oldest remaining reach. A plan
  row has `!` in place of `?` where both apply.
- A sheet says CHECK if the client has no visit, the salon has no rules, a service lands on no hair,
  the learned rate before rounding is over 1 mm a day or under 6 mm in 30 days, or an earlier
  booking is neither canceled nor recorded, however old it is. If the hair can't be worked out,
  that's the only CHECK.
- A booking counts as recorded once its day's visits have each of its treatments, on any part of the
  head, more times than that day's earlier bookings do. One for just a cut needs a cut in the same
  way.

### The command line and the file
- Only `--cut` and `--grown-to` can be repeated. Any other option that's given twice is an error.
- Today and tomorrow are in the machine's time zone.
- A command that only reads fails if the salon's file is missing. One that changes it creates it.
- An edited file is damaged in these cases, and the message names the pair or the treatment.
  - It has two rules about the same two treatments.
  - A rule, a standing visit or any booking names a treatment that's neither listed nor remembered
    as `dropped`, or a rule's planned treatment isn't listed. A rule has to spell it exactly as the
    list does. A service is read in lower case, where I is i, and what's struck out isn't checked.
  - A rule says "Perm", which would never match a service, and "perm" is listed or dropped too. So
    `treatments` refuses to add "perm" until that rule is mended.
