# Reviews

## 2027-01-09, at 84e45f8: no bug found

**What I tried,** on the built program:
- 3,000 random histories, with older visits, corrections, strikes and margins, and three bookings
  for each, against a separate model of NOTES.md's rules. They agreed on refusals for lengths and
  services, the printed bands and reaches, each WARNING and MAYBE with its places and date, the
  number of CHECKs, the extra time, and what's said to be gone.
- Dropping a treatment that's in a visit, a past booking or neither, correcting a visit after that,
  and adding it again. In 60 races of a drop against a booking, just one of them won each time.
- Files that are empty, cut short, doubled, another program's, edited with a wrong or repeated key,
  piped in or reached through a link. Also 60 saves at once, and runs killed at random moments.
  Nothing that was saved was lost, though a save parts a file from its hard links.
- 14,000 accented or cased treatment names, saved and read back. Odd client names, dates from the
  year 0 to 9999, the edges of times and numbers, and nine time zone settings.
- 5,000 clients, 2,500 rules and a margin of 50, where 100 clients with 520 visits and bookings each
  are due on one day. That sheet took 7 s, and four other commands under 1 s each.

### For the owner to decide

Each of these follows README.md and NOTES.md, so I don't count it as a bug. But each ends in
"No warnings." for a perm on hair that may have bleach. They were run on 2027-01-09, in a salon with
`perm --over bleach` and one other rule, and Ann's perm is booked for the next day. The worst are
first.

1. **One generous cut length doubles the rate, and only a `--grown-to` can slow it again.** Enter
   `bleach --on 2025-09-01 --cut 300`, `--on 2025-10-01 --cut 325` and `--on 2027-01-05 --cut 300`.
   Ann now "grows 25 mm in 30 days", and gets no WARNING, CHECK or MAYBE, even with a margin of 20.
   With 312 in place of 325, she's warned of bleach at 198-302 mm. Should a rate that rests on long
   cuts alone take treatments off?
2. **A drop takes the rule that an unrecorded booking needs.** Ann's bleach was booked for yesterday
   and isn't recorded yet, and no visit has bleach. `drop-treatment bleach` drops "perm over
   bleach", and says so. To clear her CHECK the desk adds bleach again and records the visit, but
   the rule doesn't come back. The same goes for a new client who recalls a dropped treatment.
   Should an unrecorded booking keep the rule, and should adding a treatment again mention the rules
   that went?
3. **Dropping a slip doesn't say that a visit has it.** After `visit Ann blech --cut 300`,
   `drop-treatment blech` prints only "Dropped blech." Her bleach stays recorded as blech, which no
   rule is about. Should the reply name the visits to correct?
4. **A curly apostrophe makes a second client.** With "Mo O'Neil" bleached, `visit "Mo O’Neil" dye
   --cut 300` finds nobody, and points to `hair client`. That adds her again, and after that visit
   her perm is clear. Should the two apostrophes match, as the kinds of space do?
5. **A trim that's retyped with another length is cut twice.** Enter `bleach:240-300 --on 2026-10-01
   --cut 300`, and then today `--grown-to 340 --cut 300` and `--grown-to 341 --cut 300`. The last is
   taken as 41 mm of growth in no time. It says "No bleach is left", and the bleach at 280-300 mm
   goes, even with a margin of 50. Should any growth on the day of a cut be refused?
6. **Following a refusal's advice to the letter removes treatments.** After a first visit of
   `bleach --grown-to 300`, an older one is refused with "correct it to --cut first, with
   --instead-of 1". `visit Ann --instead-of 1 --cut 300` then replaces the whole visit, and says "No
   bleach is left". Should the advice say to type the services again?
7. **Some invisible characters still make a second treatment.** "bleach" followed by U+FE0F is
   added, looks the same in the list, and has no rules. U+034F is accepted too.

The limits in README.md that you've settled behave as it says. Those that can also end in "No
warnings." are a rate that speeds up again, the last millimeter, a bare head, a walk-in
(`bleach:roots@front` clears the CHECK for a whole-head booking), growth up to a `--grown-to` that
counts as even and exact, and saved twins.

## 2027-01-09, at 83f06a8: one small bug

**What I tried,** on the built program, where the review above didn't look:
- I built the six earlier versions, and saved 67,000 random histories with them, some passing
  through each version in turn. All of them opened and added up, also on each visit's day, and took
  a booking and a new cut. None hit README.md's rare first-version history, so that's still untried.
- 4,000 random sheets and their clients' pages, with hair of 0 to 10,000 mm. The rulers, shades,
  treatment rows and `!` marks agreed with the printed millimeters, and the totals with the entries.
  The entries were in order of time, and "No warnings" came just when there was nothing else to say.
- Closed standard streams, a save that can't be written, too few file descriptors, a file's
  permissions, a link to a missing file, and odd command lines. Nothing that was saved was lost.
- A name with each of 2,927 cased letters, looked up in Unicode's default upper, lower and title
  case. Only the Turkish `ı` failed.
- 50,000 clients (176 MB), and 5,000 clients with 2,000 treatments and 1,600 rules. No command took
  over 2 s.

### Bug: a Turkish name in capitals is a second client, whose perm gets no warning

```sh
hair treatments bleach dye perm
hair rule perm --over bleach --minutes 20
hair client 'Ayşe Yılmaz'
hair visit 'Ayşe Yılmaz' bleach --on 2026-11-01 --cut 300
hair visit 'AYŞE YILMAZ' dye --cut 300
```

**The right answer** is to record her second visit. NOTES.md says that "names of clients and
treatments match whatever their case", and YILMAZ is Yılmaz in capitals.

**The program** exits with 1: "there's no client named AYŞE YILMAZ; `hair client` adds one". If the
desk does that, it's accepted. After the same visit, `book 'AYŞE YILMAZ' 2027-01-10 10:00 perm` says
"No warnings.", though she was bleached ten weeks ago.

Likewise `ipek` doesn't find `İpek`, and can be added beside her. With `kına` listed,
`drop-treatment KINA` is refused as not listed, and `treatments KINA` adds `kina`, with no rules.

### For the owner to decide

Each of these follows README.md and NOTES.md, so I don't count it as a bug. They were run on
2027-01-09, in a salon with `perm --over bleach`. The worst are first.

1. **A rate of 0 gets no CHECK, and turns the margin off.** Enter `bleach:roots --on 2025-06-01
   --cut 300`, and then `--on 2025-07-01 --grown-to front=300`, as for a fringe that was trimmed at
   home. Her whole head now "grows 0 mm in 30 days", and the bleach is still at 0-30 mm after 19
   months. `perm:200-300` gets "No warnings.", even with a margin of 50. Without the second visit
   it gets a WARNING. Should a rate that's too slow get a CHECK, as one that's too fast does?
2. **A visit with a slip in its year can be cut off without a word.** Enter `--on 2025-06-01 --cut
   300` and `--on 2026-12-01 --cut 200`. Then enter this week's `bleach:ends` with `--on 2026-01-05`
   for 2027-01-05. The reply doesn't say "No bleach is left", as it would after a mistyped cut, and
   her perm gets "No warnings." Should a visit say when its own treatment is already gone?
3. **A cut that nobody recorded puts "ends" on hair that isn't there.** Enter `--on 2026-01-09 --cut
   300`. She's cut to about 200 mm elsewhere, and has `bleach:ends --on 2027-01-02` with no length.
   Today's `--cut 200` then says "No bleach is left", and her perm gets "No warnings.", even with a
   margin of 50. Should a service ask for a length when the last one is that old?
4. **One change in the wrong folder hides the missing file.** There, `tomorrow` exits with 3. But
   `margin 20` creates a new salon and prints its usual line, and from then on `tomorrow` says "no
   appointments". The real salon's margin isn't set. Should a command say that it made a new file?
5. **Booking ahead of a later booking doesn't mention it.** Book a perm at 14:00 on untreated hair,
   and then bleach at 10:00 that day. Both replies say "No warnings." The sheet gives the perm a
   CHECK, but no extra time until the bleach is recorded. Should `book` name the later appointments
   that its services are ruled against?
