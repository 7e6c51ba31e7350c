# Reviews

## 2027-01-06, of b6bdd3d (after `same_carrier_minutes`)
**No bug found.**

### What I tried
- 40,000 random schedules through the command, against a separate model that tries every chain in exact
  fractions. They mixed same-carrier times, cutoffs a minute either way, clock changes, refusals, breaks,
  surcharges, handling and limits on ties. About 12,000 reports had a same-carrier transfer. Every choice,
  line of working, time to spare and list of ties agreed, as did the order that NOTES.md gives for ties.
- Odd input: the edges of `same_carrier_minutes`, `null`, repeated fields, 3,000 ways to write a number,
  odd dates and offsets, 3,630 pairs of letters that differ in case, and 6,000 damaged files. Also files
  cut short, doubled, swapped or piped, and a full disk. No search crashed, and no number was misread.
- Size: a million departures with 1,000 terminals and 1,000 carriers (2.4 s and 740 MB with same-carrier
  times), a mistake at the end of that file, a chain of 200,000 legs, 200,000 choices, and 2^2000 ties.
  Without the new field, a million gave the same report as the build before it, in about the same time.
- The library from another project, including writing a `Timetable` to JSON and reading it back.

### Gaps for the owner to decide
Each is as the documents or the claims allow, so none is counted as a bug. The first four give no warning.
1. **Refused cargo can travel under a near spelling.** Declare "lithium battery" in the example schedule,
   and ship it: Tern Air's TA10 is choice 1. README.md says so of plurals and synonyms. The same goes for
   "lithium-batteries", and for spellings that look just like "lithium batteries" on screen: one with a
   soft hyphen (U+00AD), as pasted text can have, a variation selector (U+FE0F) or a Cyrillic а. Both
   spellings have to be declared. Should hyphens and all invisible characters count as spacing?
2. **A clock change that isn't listed can hide a missed cutoff.** At LAX (-08:00, a transfer of 2h), an
   arrival at 2027-03-14 01:00 and a cutoff at 03:30 give "30m to spare". It's really missed by 30 minutes,
   and is dropped once the change is listed. README.md warns of this, as the owner asked.
3. **Two spellings of a carrier are two carriers.** In the ticket's case 1, list TA31 under "TERN AIR": the
   schedule is accepted, and the choice at 1,027.60 USD is gone. A carrier with two tariffs has to be listed
   under two names, so it loses the shorter transfer between them too. Each listing also has only its own
   refusals. Should such names be refused, as kinds of cargo are?
4. **`Tariff.charge` doesn't check the order of breaks.** Called directly for 200 kg, with breaks from 45 kg
   at 5 and from 100 kg at 3, it gives 600.00. With those two swapped, it gives 1,000.00. `Schedule.of`
   refuses that order, so searches aren't affected.
5. **A large `--ties` can use up memory or the disk.** 200,000 ties of 30 legs took 950 MB and 28 s, and
   printed 2.4 GB. The option allows 1,000,000,000. README.md warns of the memory.
6. **One placeholder rate refuses the whole search.** Give TA10 a rate of 999999999999 and ship 100,000 kg:
   it exits with 2 and names the leg, as the owner asked.

Two harmless things: a choice's heading can show its arrival with the offset of a tie that isn't listed, as
NOTES.md says, and `--help` to a full disk exits with 101, where a lost report exits with 3.

## 2027-01-06, of c2c4375 (a second look, where the first didn't)
**One bug, which needs rare spellings but gives no warning.**

### Bug: refused cargo travels under a spelling that differs only in case, or in how an accent is typed
**Input.** In the example schedule, add both spellings of one row to `cargo_kinds`, and the first to Tern Air's
`refuses`. Make the second the example shipment's only `cargo`. They're written here as JSON.

| Refused | Shipped | The difference |
|-|-|-|
| `"t\u0131bb\u00ee at\u0131k"` | `"TIBB\u0130\u0302 ATIK"` | Turkish "tıbbî atık" (medical waste), and in capitals with İ and a circumflex |
| `"t\u0131bbi\u0302 at\u0131k"` | `"TIBB\u0130\u0302 ATIK"` | The same, with both circumflexes typed separately, so only the case differs |
| `"\u03b6\u1ff7\u03b1"` | `"\u0396\u1ffc\u0342\u0391"` | Polytonic Greek "ζῷα" (animals), and in capitals |
| `"\u03b6\u1ff7\u03b1"` | `"\u03b6\u1ff3\u0342\u03b1"` | The same word, with ῷ typed as one character and as two |

**Right.** Exit 2 and no report, with an error that quotes both spellings. That's rule 7 of NOTES.md, which also
says that "the Turkish ı and İ are i, and an accented letter is the same whether it's typed as one character or
two". README.md says that such a schedule is refused, and lists the rule as proved, given `spelling_key`.

**Seen.** For each row, exit 0 and `Choice 1 of 3: 1,247.80 USD` by Tern Air TA10, with no "Not used" line.

**How far it goes.** Of 20,293 pairs that Unicode's default rules call equal, once spaces are removed, 942 were
accepted. All of those had a Greek iota subscript (U+0345, alone or as part of a letter). Tried by hand, a
dotted i with another accent gets through too: `"p\u1ecb"` with `"P\u0130\u0323"`, and `"\u00cc"` with its
Lithuanian lower case, `"i\u0307\u0300"`. Plain "pil" with "PİL" is refused, as is "tıbbî atık" with "TIBBÎ ATIK".

### What else I tried, and found right
- Real clock changes from 2005 to 2035, in the 136 different histories of the time zone database. About 21,000
  times near a change got the right offset, and 1,481 that are skipped or shown twice were refused as such.
- 1,000 networks of up to 1,500 departures, too large to try every chain. Choices and ties stayed the same when
  the lists were shuffled, the terminals put in other zones, and the dates moved across a leap day, 1970, 2038 or
  February 2100. A carrier that refuses the cargo gave the same choices as one that isn't listed.
- 136,860 different characters as kinds of cargo in one schedule: none was taken for another.
- Files: a byte-order mark, CRLF, UTF-16, Latin-1, links, odd names, 4.4 GB with padding, a pipe that stalls for
  75 s, and 1,000 runs while the schedule was being replaced. Each gave a right report or exit 2.
- Output to a stalled or non-blocking pipe was whole, and a signal during the report never gave exit 0.
- The library: 2,000 searches as concurrent tasks on one schedule gave the same choices as one at a time.

### More gaps for the owner to decide
None is counted as a bug. The first five give no warning.
1. **A corrected departure doesn't replace the old one.** List TA10 again with the same departure time, a cutoff
   of 2027-03-01 14:00 and a rate of 7.5. The example shipment, ready at 15:00, is still offered TA10 at the old
   cutoff and price. Exact copies count as ties, so five of TA10 push a different tied flight past the limit. A
   surcharge that's pasted twice is charged twice, and shown twice. Should such repeats be refused?
2. **`write_report` trusts that its choices came from its query.** Keep the example's choices, add a later-listed
   copy of TA22 at another rate, and report them with the new schedule. Choice 1 is then that flight to LAX at
   TA10's price, and choice 2 takes PR1, whose cutoff it misses, "with  to spare". With one departure fewer, it
   panics. With a query for lithium batteries, it offers Tern Air under "Not used: Tern Air". It's the caller's
   slip, but README.md doesn't say that choices only hold for the schedule and shipment that were searched.
3. **A time's own offset isn't checked against its terminal's clock,** even where changes are listed. Put a stray
   `Z` on TA22's arrival, and PR1 is offered with "7h to spare", where it's really missed by an hour.
4. **A placeholder rate of 0 on a break makes a leg free.** Give TA10 a break from 30,000 kg at 0, as an empty
   cell might. The 120 kg shipment is billed at that weight for 0.00 USD, which hides every other choice.
5. **Two spellings of a terminal are two terminals,** as with carriers. Declare "LAX " too, with a space at its
   end, and have Prairie Road leave from it: choices 2 and 3 are gone.
6. **Every currency has two decimal places.** Yen are quoted as 1,247.80 JPY, and 12.125 KWD is refused.
7. **Time grows with a leg's breaks times the choices that use it.** 50,000 of each, in a file of 10 MB, took 32 s,
   and either alone about half a second or less. README.md says that time keeps in step with the files and the
   report. No real tariff is that long, and 1,000 breaks with 50,000 choices took 1.2 s.
