# paid-parking

Checks parking citations against meter and phone payments, to find drivers who paid but mistyped a
plate or chose the zone across the street. Each citation comes out as **cancel**, **review** or
**uphold**, with the relevant payments and a sentence for a letter.

    stet build
    tmp/main --rules example/rules.json --sightings example/sightings.csv \
      example/citations.csv example/meters.csv example/phones.csv

That prints [example/report.txt](example/report.txt), which has entries such as this:

    C103: cancel (mistyped_plate)
      Citation C103, issued on January 7, 2027 at 1:40 PM for parking without payment, is canceled because you paid for parking from 1:00 PM to 2:00 PM, although plate MVX2946 was entered as MVX2964.
      - phone P2: MVX2964 in zone 102, 2027-01-07 13:00 to 2027-01-07 14:00

A run remembers nothing of earlier ones. If a day's citations are split between runs, give each run
the other cars as sightings, or one payment could cancel two cars' tickets.

Add `--format csv` for a row for each citation, to use in a mail merge. Send drivers only the
sentence, since the list of payments may show another car's plate.

The exit code is 0 if every citation was decided, 1 for a mistake in a file, 2 for a wrong command
line or a file that can't be read, and 3 if output was lost. The run stops at the first file with a
mistake, and nothing is decided. If that file's header is good, all of its bad rows are reported.

An old export would uphold tickets that were paid for. So for each local date that has a citation,
there's a warning on standard error if none of a source's sessions begins on it:

    paid-parking: warning: no phone session begins on 2027-01-07, the date of 10 citations

Each source that has a session in the run is checked, or both if there are no sessions. A warning
changes no outcome, nor the exit code. It doesn't notice part of a day that's missing, or a source
that was left out altogether. Nobody pays on a free day, so the warnings ignore every citation issued
at a free minute of a listed zone.

## The files
The CSV files are UTF-8. Columns are found by name, and other columns are ignored.

| File | Columns |
|-|-|
| Citations | `id`, `plate`, `zone`, `issued`, `offense` |
| Payments, in one or more files | `id`, `source` (meter or phone), `plate`, `zone`, `start`, `end` |
| Sightings of parked cars, optional | `plate`, `zone`, `seen` |

Each extension is a row of its own. A time such as `2027-01-07 14:30` is local, unless it ends in `Z`
or an offset such as `-06:00`. Every citation also counts as a sighting.

Payment rows with the same source, id and starting minute are one session, and only the last of them
counts. If that has no minutes, the session is gone. A row with no plate neither replaces another nor
is replaced. So **give the payment files oldest first**, and note that two payments that share a
source, id and start are taken for one. If any sessions' rows differ, a last warning counts them:

    paid-parking: warning: later rows corrected 2 sessions

Stray quotes, such as ditto marks, can join several rows into one. So a cell with both a line break
and a comma is refused, even in the header or an ignored column. Real notes with both are refused
too, so leave that column out of the export. A header is also refused if a date and time follows a
line break in it, since that's a record.

Other cells of two lines are allowed. So stray quotes can still lose a row, but only where a quoted
cell has a line break and no comma.

The rules are JSON, as in [example/rules.json](example/rules.json):

| Setting | Meaning | Default |
|-|-|-|
| `time_zone` | The city's, such as `America/Chicago` | required |
| `zones` | Each zone, with its `max_stay_minutes` if it has a limit, and its `hours` unless it always charges | required |
| `holidays` | Dates on which the zones that have `hours` are free, such as `["2027-01-18"]` | none |
| `offenses` | Each code's `kind` (`unpaid`, `overstay` or `unrelated`), and a `description` that completes "issued for …" | required |
| `neighbors` | Pairs of zones that drivers mix up | none |
| `grace_before_minutes` | How long before a session a ticket is excused | 0 |
| `grace_after_minutes` | The same after a session, and after the maximum stay | 0 |
| `same_visit_minutes` | How far beyond a session's grace periods a sighting or a ticket is still part of that visit | 240 |
| `forgive_several_mistakes` | `true` to cancel tickets for not paying that have several mistakes, as described below | `false` |
| `lookalikes` | Groups of characters that look alike | `["0OQ", "1IL", "2Z", "5S", "6G", "8B"]` |
| `placeholders` | Words that aren't plates. A city's list replaces the default, and may be empty | `["NONE", "NOPLATE", "NOTAG", "TEMP", "UNKNOWN"]` |

Placeholders are tidied as plates are, so `no plate` is `NOPLATE`, and each needs a letter or a digit.
Only an exact match counts, so `N0NE` is a plate. A citation, payment or sighting under a placeholder
is treated as having no plate, though the CSV's `plate` column still shows the word.

### Charging hours
A zone that charges only at some times lists them:

    "101": {
      "max_stay_minutes": 120,
      "hours": [
        {"days": ["mon", "tue", "wed", "thu", "fri"], "from": "08:00", "to": "18:00"},
        {"days": ["sat"], "from": "20:00", "to": "24:00"},
        {"days": ["sun"], "from": "00:00", "to": "02:00"}
      ]
    }

Days are `mon` to `sun`, and each one is listed, so `["mon", "sat"]` is two days. Times are `HH:MM`,
and `to` may be `24:00`. Hours past midnight take two entries. Overlaps and repeats are harmless.
Empty `hours` or `days`, a bad day, time or date, or a `from` that isn't before `to` gives exit code 1.

A minute is *charged* if the city's clocks show an entry's day, at or after `from` and before `to`, on
a date that isn't a holiday. Others are *free*. An hour that the clocks repeat counts twice, and a
skipped one never. A zone without `hours` always charges, even on holidays.

## How it decides
Sessions join into one stay if they overlap, or if the grace periods fill the gap between them. A
*mistake* is a neighboring zone, a pair of adjacent digits swapped, or any number of lookalikes.

Only the cited zone's hours count, wherever a session was bought. A ticket at a free minute is decided
whatever the payments and sightings show, though `unknown_offense`, `unrelated_offense`, `no_plate`
and `unknown_zone` come first. Grace periods don't stretch free time.

A stay's length is its charged minutes, up to but not including the ticket's. Free time pauses the
count: with hours of 8:00 to 18:00, a session from 17:00 has used 130 minutes at 9:10 the next day. The
"paid time" in a letter is in charged minutes too. Sessions, their grace periods and
`same_visit_minutes` run on the clock, so a free minute that nothing covers starts a new stay.

A car was *seen overstaying* if it was cited or seen in the cited zone more charged minutes ago than the
maximum stay and both grace periods, and sessions that may be the driver's, trusted or not, cover every
minute since. A ticket at a charged minute that would be canceled, or be `overstay_in_doubt`, is then
`unclear_stay`, and lists that whole stay.

A car was *recently seen elsewhere* if its exact plate was cited or seen in another listed zone before
the ticket's minute, by no more charged minutes than the maximum stay and the grace period after it.

| Outcome | Reason | When |
|-|-|-|
| cancel | `free_parking` | The ticket is for not paying, at a free minute |
| review | `overstay_in_free_time` | The ticket is for overstaying, at a free minute |
| cancel | `paid` | A session for that plate and zone covers the ticket |
| cancel | `mistyped_plate`, `neighboring_zone` | A session with one mistake covers it |
| cancel | `forgiven_mistakes` | A session with more mistakes covers it, and they're forgiven |
| review | `several_mistakes` | The same, but they aren't forgiven |
| review | `disputed_payment` | A near match covers it, but that exact plate was seen there on another visit or in an unlisted zone, or a second car there nearly matches too |
| review | `unknown_payment_zone` | A session for that plate or a near match covers it, in a zone that the rules don't list |
| review | `unclear_stay` | The stay is too long, but is made of sessions under different plates or zones |
| review | `may_have_moved` | It would be `over_max_stay`, but the car was recently seen elsewhere |
| review | `overstay_in_doubt` | The ticket is for overstaying, but the paid stay was within the limit |
| review | `unknown_offense`, `unknown_zone`, `no_plate` | The rules don't list a code, or the citation's plate is blank or a placeholder |
| uphold | `unrelated_offense` | Payment has no bearing on the offense |
| uphold | `over_max_stay` | The stay was paid for, correctly or with one mistake, but had passed the zone's maximum |
| uphold | `other_cars_payment` | A near match covers it, but that exact plate was seen there on the same visit |
| uphold | `expired`, `paid_late`, `other_zone`, `no_payment` | No session covers it |
| uphold | `overstay_stands` | The same, for a ticket for overstaying |

### Forgiving several mistakes
With `"forgive_several_mistakes": true`, a ticket for not paying that would go to review as
`several_mistakes` is canceled as `forgiven_mistakes`. It lists the same payments, and its sentence
names each plate and zone that was entered wrongly:

    …is canceled because you paid for parking from 2:00 PM to 3:00 PM, although plate WPA6412 was entered as WPA6142 and neighboring zone 102 was chosen instead of zone 101.

Only the mistakes are forgiven. So the ticket still goes to review as `several_mistakes` if the stay
had passed the zone's maximum, or if another of its sessions is disputed and may be another car's.
A wrong character or a neighbor's neighbor still isn't a mistake, and no other answer changes, even
for overstaying. Any value but `true` or `false` gives exit code 1.

## What's proved
These hold within one run, for any rules and records, once they've been read. Most are stated in
src/promises.stet. They use these words:

- A session *covers* a ticket that was issued during it or its grace periods.
- It's *correct* if it has the cited plate and zone.
- It *may be the driver's* if it's in the cited zone, a neighbor or an unlisted zone, and is for the
  cited plate, or for a near match whose exact plate wasn't seen there on that visit.
- Such a near match is *disputed* if another car has a claim to it, as under `disputed_payment` above.
- A session is *trusted* if it's correct, or has just one mistake and no other car has a claim to it.
- A stay is *too long* if, by the time of the ticket, it had run for more charged minutes than the
  maximum stay and the grace period after it.

**Corrections**
- The sessions are exactly the rows that have minutes, and that no later row replaces. That the command
  takes the files in order, and decides on just those sessions, is only tested.

**Every ticket**
- Each citation gets exactly one outcome, in the order given.
- An unrelated offense is always upheld. Only a ticket for not paying, in a listed zone, is ever
  canceled.
- A ticket with no plate lists no payments, and goes to review unless its offense is unrelated. Leaving
  out the payments and sightings that have no plate changes no decision. That a placeholder is read
  as no plate is only tested.
- A plate is a near match exactly when it differs by lookalikes, by one swap of adjacent digits of the
  cited plate, or by both. Two different characters are lookalikes exactly when one group has both.

**Free time**
- A zone with hours charges for a minute exactly when one of its entries has that local day and time,
  and the date isn't a holiday. One without hours charges for every minute. A count of charged minutes
  is what counting them one by one would give. Working out the local day and time is only tested.
- At a free minute, nothing but an unrelated offense is upheld. If the ticket has a plate, it's
  canceled if it's for not paying, and goes to review if it's for overstaying, with no payments
  listed. No ticket at a charged minute, or in an unlisted zone, gets either reason for free time.

**A ticket for not paying, at a listed zone's charged minute**
- It's never canceled if the car was seen overstaying. Nor is a ticket for overstaying then
  `overstay_in_doubt`.
- If a correct session covers it, and the correct sessions make too long a stay, it's upheld, or goes to
  review if the car was recently seen elsewhere. If that stay isn't too long, it's canceled, or goes to
  review if the car was seen overstaying.
- If no correct session covers it, it's canceled for a single mistake exactly when a trusted session
  covers it, the trusted sessions don't make too long a stay, and the car wasn't seen overstaying.
- The only other way to cancel it is `forgiven_mistakes`, which it gets exactly when all of these hold:
  - `forgive_several_mistakes` is on.
  - A session that may be the driver's covers it. Each one that does is undisputed, is in that zone or
    a neighbor, and has more than one mistake.
  - The stay, counting every session that may be the driver's, isn't too long and has no disputed
    session.
- Turning that setting off makes each forgiven ticket `several_mistakes`, with the same payments, and
  changes no other decision in the run.

**Upheld tickets**
- If a session that may be the driver's covers a ticket, it's upheld only as `unrelated_offense` or
  `over_max_stay`.
- An `over_max_stay` lists only trusted sessions. If an untrusted one that may be the driver's covers
  the ticket, it gets that reason only if a correct one covers it too.
- No ticket is `over_max_stay` if the car was recently seen elsewhere, and none is `may_have_moved`
  unless it was. That doesn't apply to `overstay_stands`, which leaves the officer's finding as it is.
- When a ticket for overstaying is upheld as `over_max_stay`, that the stay really was too long is
  only tested.

**Canceled tickets**
- A cancellation never lists a near match whose exact plate was cited or seen, at any time, in the
  payment's zone, a neighbor of that zone or an unlisted one.
- A cancellation at a charged minute lists a session that covers the ticket, and no session does that
  for two plates. Two plates' cancellations may still both list a session that covers neither ticket.
- No session that a cancellation lists began more charged minutes before the ticket than the maximum
  stay and the grace period after it.

**Letters**
- The paid time of a set of sessions counts each charged minute once, and no free one. That a letter
  counts by the cited zone's hours is only tested.
- Every decision has the payments and the maximum stay that its sentence needs. Deciding, wording and
  laying out the report never panic, though they could run out of memory.
- Unless the ticket is canceled, a decision's sentence is the same whatever plates its payments
  have, so it can't quote another car's.

**The rules on the maximum stay share a gap:** a car that wasn't seen overstaying can stay longer and
still have its ticket canceled. If a correct session covers the ticket, an earlier one with one mistake
counts only as far back as the car was seen in that zone. So does an untrusted one, if any trusted
session covers it.

## What's only tested
- Reading the files and the rules, which includes tidying plates and codes, time zones, the default
  settings, and that a damaged file causes no panic.
- That a cell with a line break and a comma is refused, and that one pair of stray quotes loses no row.
  A pair is tried at every two places in each kind of file.
- The choice between review and uphold where the list above is silent, the reason, and just which
  payments are listed. Whole runs are compared with the slow model in src/model.tests, on generated
  settings and streets that give every reason.
- The words of each sentence, the layout of the report, the warnings and the exit codes.

## Speed
A million payments and 100,000 citations take about 2 seconds and 400 MB, or 5 seconds and 1.1 GB with
three million sightings. Records with a blank plate or a placeholder don't slow it. Thousands that share
any other word do, so list that word in `placeholders`.

Saved typos, consecutive plates and numeric plates take about as long as plates with no near matches.
If months-long sessions are among them, they take about twice as long. test/near_matches.sh and
slow/near_matches.sh allow three times.

Hours and sessions that last a year don't slow it either. Counting paid time up to the year 9999 takes
about 5 ms for each letter that needs it.
