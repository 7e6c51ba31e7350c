# Reviews

## 2027-01-06, of b6bdd3d (after `same_carrier_minutes`)
**No bug found.**

### What I tried
- 40,000 random schedules through the command, against a separate model that tries every chain in exact
  fractions. They mixed same-carrier times, cutoffs a minute either way, clock changes, refusals, breaks,
  surcharges, handling and limits on ties. About 12,000 reports had a same-carrier transfer. Every choice,
  line of working, time to spare and list of ties agreed, as did the order that NOTES.md gives for ties.
- Odd input: the edges of `same_carrier_minutes`, `null`, repeated fields, 3,000 ways to write a number,
  odd dates and offsets, 3,630 pairs of letters that differ in case, and 6,000 damaged files. Also files
  cut short, doubled, swapped or piped, and a full disk. No search crashed, and no number was misread.
- Size: a million departures with 1,000 terminals and 1,000 carriers (2.4 s and 740 MB with same-carrier
  times), a mistake at the end of that file, a chain of 200,000 legs, 200,000 choices, and 2^2000 ties.
  Without the new field, a million gave the same report as the build before it, in about the same time.
- The library from another project, including writing a `Timetable` to JSON and reading it back.

### Gaps for the owner to decide
Each is as the documents or the claims allow, so none is counted as a bug. The first four give no warning.
1. **Refused cargo can travel under a near spelling.** Declare "lithium battery" in the example schedule,
   and ship it: Tern Air's TA10 is choice 1. README.md says so of plurals and synonyms. The same goes for
   "lithium-batteries", and for spellings that look just like "lithium batteries" on screen: one with a
   soft hyphen (U+00AD), as pasted text can have, a variation selector (U+FE0F) or a Cyrillic а. Both
   spellings have to be declared. Should hyphens and all invisible characters count as spacing?
2. **A clock change that isn't listed can hide a missed cutoff.** At LAX (-08:00, a transfer of 2h), an
   arrival at 2027-03-14 01:00 and a cutoff at 03:30 give "30m to spare". It's really missed by 30 minutes,
   and is dropped once the change is listed. README.md warns of this, as the owner asked.
3. **Two spellings of a carrier are two carriers.** In the ticket's case 1, list TA31 under "TERN AIR": the
   schedule is accepted, and the choice at 1,027.60 USD is gone. A carrier with two tariffs has to be listed
   under two names, so it loses the shorter transfer between them too. Each listing also has only its own
   refusals. Should such names be refused, as kinds of cargo are?
4. **`Tariff.charge` doesn't check the order of breaks.** Called directly for 200 kg, with breaks from 45 kg
   at 5 and from 100 kg at 3, it gives 600.00. With those two swapped, it gives 1,000.00. `Schedule.of`
   refuses that order, so searches aren't affected.
5. **A large `--ties` can use up memory or the disk.** 200,000 ties of 30 legs took 950 MB and 28 s, and
   printed 2.4 GB. The option allows 1,000,000,000. README.md warns of the memory.
6. **One placeholder rate refuses the whole search.** Give TA10 a rate of 999999999999 and ship 100,000 kg:
   it exits with 2 and names the leg, as the owner asked.

Two harmless things: a choice's heading can show its arrival with the offset of a tie that isn't listed, as
NOTES.md says, and `--help` to a full disk exits with 101, where a lost report exits with 3.
