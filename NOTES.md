# Notes

## Open questions
- **May a mistyped visit be taken back?** The spec says that only cutting removes a treatment. But a
  cut typed as 30 for 300 would hide old bleach for good, so a visit that was entered by mistake can
  be struck out or corrected. What was first entered stays on the client's record.
- **What is the growth rate learned from?** A cut length alone can't say how much was cut off. So a
  visit may also give the length that the hair had grown to before the cut.
- **Does a service touch a band that it only meets edge to edge?** Here it does, since positions are
  estimates and a needless warning costs less than a missing one.
- **Is a rule two-way?** Here it isn't: toner over bleach and bleach over toner are separate rules.

## Rules that must always hold
1. Every millimeter of a section, from the scalp to the tip, is in exactly one band.
2. A treatment stays on the hair until that hair is cut off. Dyeing over it never removes it.
3. Growth moves every band outward by the same distance, and the new hair is untreated.
4. A planned service that touches a band that the salon has ruled incompatible always gets a warning.
5. The extra time to book is that of the rules that were warned about, each counted once.
6. A visit that was recorded is never lost, even in a crash or when two stylists save at once.

## Other rules
- Names of clients and treatments match whatever their case, and have to be added before they're used.
- A length is at most 10,000 mm, and a rule's extra time at most 24 hours.
- A section's own length wins over a whole-head one. Of two for the same section, the last wins.
- The rate is all the measured growth over all the measured days, once those come to 28. Each visit
  gives one measurement: that of its median section, or the slower of the middle two.
- A cut that leaves more hair than was expected shows that the section grew that far. It teaches the
  rate only if at least four sections show it.
- Growth up to a visit uses the rate that's known at that visit, so later visits don't change the past.
- If hair grew less than an unmeasured visit assumed, its bands wait for it to catch up. Nothing is
  taken off the tip.
- A visit is refused if it's in the future, if hair shrank without `--cut` or is longer after the cut
  than on arrival, if hair grew by more than 1 mm a day plus 50 mm, or if a service lands on no hair.
  So is an old visit or a correction that would make a later visit impossible.
- Visits on the same day count in the order they were entered. A correction replaces the whole visit,
  but keeps its number, and its date unless `--on` is given.
- A range in millimeters stops at the tip.
- A second rule about the same two treatments replaces the first.
- A planned service is also checked against those listed before it in the same appointment.
- A sheet uses today's rules, and all visits up to and including its own day.
- A sheet says CHECK, and never "No warnings", if the client has no visit, the salon has no rules, a
  service lands on no hair, or an earlier booking is neither canceled nor recorded. A booking counts
  as recorded once its day's visits have all of its treatments.
- A booking is refused for a past day, or if the client already has one at that time.
- Today and tomorrow are in the machine's time zone.
- A command that only reads fails if the salon's file is missing. One that changes it creates it.
