# Notes

## Open questions
- **May a mistyped visit be taken back?** The spec says that only cutting removes a treatment. But a
  cut typed as 30 for 300 would hide old bleach for good, so a visit that was entered by mistake can
  be struck out or corrected. What was first entered stays on the client's record.
- **What is the growth rate learned from?** A cut length alone can't say how much was cut off. So a
  visit may also give the length that the hair had grown to before the cut.
- **Does a service touch a band that it only meets edge to edge?** Here it does, since positions are
  estimates and a needless warning costs less than a missing one.
- **Is a rule two-way?** Here it isn't: toner over bleach and bleach over toner are separate rules.

## Rules that must always hold
1. Every millimeter of a section, from the scalp to the tip, is in exactly one band.
2. A treatment stays on the hair until that hair is cut off. Dyeing over it never removes it.
3. Growth moves every band outward by the same distance, and the new hair is untreated.
4. A planned service that touches a band that the salon has ruled incompatible always gets a warning.
5. The extra time to book is that of the rules that were warned about, each counted once.
6. A visit that was recorded is never lost, even in a crash or when two stylists save at once.
