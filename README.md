# paid-parking

This command helps a city cancel mistaken parking tickets before people have to appeal. It checks
citations against meter and phone payments, and finds the drivers who paid but mistyped a plate or chose
the zone across the street. Each citation comes out as **cancel**, **review** or **uphold**, with the
relevant payments and a sentence for a letter.

## Running it
Build it, and give it the city's rules, the citations and the payment files, oldest first:

    stet build
    tmp/main --rules example/rules.json --sightings example/sightings.csv \
      example/citations.csv example/meters.csv example/phones.csv

That prints [example/report.txt](example/report.txt), which has entries such as this:

    C103: cancel (mistyped_plate)
      Citation C103, issued on January 7, 2027 at 1:40 PM for parking without payment, is canceled because you paid for parking from 1:00 PM to 2:00 PM, although plate MVX2946 was entered as MVX2964.
      - phone P2: MVX2964 in zone 102, 2027-01-07 13:00 to 2027-01-07 14:00

Add `--format csv` to get a row for each citation, for a mail merge. Send drivers only the sentence,
since the list of payments may show another car's plate. If you split a day's citations between runs,
give each run the other cars as sightings, or one payment could cancel two cars' tickets.

The exit code is 0 if every citation was decided, 1 for a mistake in a file, 2 for a wrong command line
or a file that can't be read, and 3 if output was lost. An old export would uphold tickets that were
paid for, so there's a warning if a source has no session that begins on a citation's date.

## The files
The records are CSV files in UTF-8. Columns are found by name, and others are ignored. A time such as
`2027-01-07 14:30` is local, unless it ends in `Z` or an offset such as `-06:00`.

| File | Columns |
|-|-|
| Citations | `id`, `plate`, `zone`, `issued`, `offense` |
| Payments | `id`, `source` (meter or phone), `plate`, `zone`, `start`, `end` |
| Sightings of parked cars, which are optional | `plate`, `zone`, `seen` |

A payment row replaces any earlier one with the same source, id and starting minute, if both have plates.

Stray quotes can join several rows into one, so a cell with both a line break and a comma is refused,
even in an ignored column. Other cells of two lines are allowed, so a row can still be lost, but only
where a quoted cell has a line break and no comma.

The rules are JSON, as in [example/rules.json](example/rules.json):

| Setting | Meaning | Default |
|-|-|-|
| `time_zone` | The city's, such as `America/Chicago` | required |
| `zones` | Each zone, with any `max_stay_minutes`, and its `hours` unless it always charges | required |
| `offenses` | Each code's `kind` (`unpaid`, `overstay` or `unrelated`), and a `description` that completes "issued for …" | required |
| `neighbors` | Pairs of zones that drivers mix up | none |
| `grace_before_minutes` | How long before a session a ticket is excused | 0 |
| `grace_after_minutes` | The same after a session, and after the maximum stay | 0 |
| `same_visit_minutes` | How far a session's visit extends beyond its grace periods | 240 |
| `holidays` | Dates on which zones with `hours` are free, such as `["2027-01-18"]` | none |
| `forgive_several_mistakes` | Whether several mistakes can still cancel a ticket | `false` |
| `lookalikes` | Groups of characters that look alike | `["0OQ", "1IL", "2Z", "5S", "6G", "8B"]` |
| `placeholders` | Words that are read as no plate | `["NONE", "NOPLATE", "NOTAG", "TEMP", "UNKNOWN"]` |

A zone's `hours` name each day, and hours past midnight take two entries:

    "hours": [
      {"days": ["fri", "sat"], "from": "20:00", "to": "24:00"},
      {"days": ["sat", "sun"], "from": "00:00", "to": "02:00"}
    ]

## How it decides
The code, the claims and the rest of this page use these terms.

- A minute is *charged* if the cited zone has no `hours`, or the city's clocks show a time within them
  on a date that isn't a holiday. Other minutes are *free*.
- A *session* is one payment or extension. It *covers* a ticket issued during it or its grace periods.
- A *near match* differs from the cited plate by lookalikes, by one swap of that plate's adjacent
  digits, or by both. Each of those is one *mistake*, and so is a neighboring zone.
- A near match is *another car's* if its exact plate was seen in or next to its zone on that visit. It's
  *disputed* if that plate was seen there at another time or in an unlisted zone, or if a second car on
  that visit nearly matches too. Every citation counts as a sighting.
- There are three levels of trust, and each includes the one before. A session is *correct* if it has the
  cited plate and zone. It's *trusted* if it differs from those by at most one mistake, and is neither
  disputed nor another car's. It's *possible* if it has the cited plate or a near match that isn't another
  car's, in the cited zone, a neighbor or an unlisted zone. One that's possible but not trusted is *doubtful*.
- Sessions join into a *stay* if they cover every minute between them. A stay is *too long* if it had run,
  before the ticket's minute, for more charged minutes than the maximum stay and the grace after it.
- A car was *seen overstaying* if it was seen in the cited zone more charged minutes ago than the maximum
  stay and both grace periods, and possible sessions cover every minute since.
- A car was *recently elsewhere* if it was seen in another listed zone before the ticket's minute, by no
  more charged minutes than the maximum stay and the grace after it.

First come the tickets that payments can't decide. Any other is judged by the stay of the highest level
of trust that covers it. The first row that applies gives the answer.

| When | Outcome | Reason |
|-|-|-|
| The rules don't list the offense. | review | `unknown_offense` |
| The offense is unrelated to payment. | uphold | `unrelated_offense` |
| The ticket has no plate, or its zone isn't listed. | review | `no_plate`, `unknown_zone` |
| It's for not paying, at a free minute. | cancel | `free_parking` |
| It's for overstaying, at a free minute. | review | `overstay_in_free_time` |
| **A correct or trusted stay covers it, and isn't too long:** | | |
| The car was seen overstaying. | review | `unclear_stay` |
| The ticket is for overstaying. | review | `overstay_in_doubt` |
| It's for not paying. The reason names the mistake, if there was one. | cancel | `paid`, `mistyped_plate`, `neighboring_zone` |
| **That stay is too long, and either it's correct or no doubtful session covers the ticket:** | | |
| It has several plates or zones. | review | `unclear_stay` |
| The car was recently elsewhere. | review | `may_have_moved` |
| Neither is so. | uphold | `over_max_stay` |
| **A doubtful session covers the ticket:** | | |
| The possible stay is too long, and has several plates or zones. | review | `unclear_stay` |
| Such a session is disputed, or is in an unlisted zone. | review | `disputed_payment`, `unknown_payment_zone` |
| The city forgives several mistakes, the ticket is for not paying, and the possible stay isn't too long and has no disputed session. | cancel | `forgiven_mistakes` |
| The mistakes aren't forgiven. | review | `several_mistakes` |
| **No possible session covers the ticket:** | | |
| It's for overstaying. | uphold | `overstay_stands` |
| The plate was paid for in a zone further off. | uphold | `other_zone` |
| It falls in the visit of an earlier or a later trusted session. | uphold | `expired`, `paid_late` |
| Another car's near match covers it, or nothing does. | uphold | `other_cars_payment`, `no_payment` |

The maximum stay has a gap. A session of a lower level counts toward it only as far back as the car was
seen in that zone, so a car that wasn't seen can stay longer and still have its ticket canceled.

[NOTES.md](NOTES.md) has the rules that must always hold, and the rare cases.

## What's proved
These hold within one run, for any rules and records once they've been read. Most are stated in
src/promises.stet.

- Each citation gets exactly one outcome, in the order given. An unrelated offense is always upheld, and
  only a ticket for not paying, in a listed zone, is ever canceled.
- At a charged minute, such a ticket is canceled exactly when the table says so. If a correct stay covers
  it, the choice between review and uphold follows the table too.
- A cancellation at a charged minute lists a session that covers the ticket, and no session does that for
  two plates. No cancellation lists a near match that's disputed or another car's, or a session that
  began early enough to make the stay too long.
- If the car was seen overstaying, a ticket at a charged minute is never canceled or `overstay_in_doubt`.
- A ticket that a possible session covers is upheld only as `unrelated_offense` or `over_max_stay`. An
  `over_max_stay` lists only trusted sessions, and if a doubtful session covers it, a correct one does too.
- No ticket is `over_max_stay` if the car was recently elsewhere, and none is `may_have_moved` unless it
  was. That's where the program itself infers a stay from payments, so it doesn't apply to
  `overstay_stands`, which leaves the officer's finding as it is.
- At a free minute, only an unrelated offense is upheld. A ticket that the table gives a reason for free
  time gets it, with no payments listed, and none at a charged minute or in an unlisted zone does.
- A ticket with no plate lists no payments, and goes to review unless its offense is unrelated. Payments
  and sightings with no plate change no decision.
- Turning `forgive_several_mistakes` off makes each forgiven ticket `several_mistakes`, with the same
  payments, and changes no other decision.
- Near matches, lookalikes and charged minutes are as defined above. Paid time counts each charged minute
  once, however sessions overlap, and no free one.
- The sessions are exactly the payment rows that have minutes, and that no later row replaces.
- Unless a ticket is canceled, its sentence is the same whatever plates its payments have, so it can't
  quote another car's.
- Deciding, wording and laying out the report never panic, though they could run out of memory.

## What's only tested
- The rest of the table is tested, with each reason and just which payments it lists. That includes
  whether the stay was really too long when a ticket for overstaying is `over_max_stay`. Whole runs are
  compared with the slow model in src/model.tests, on generated streets that give every reason.
- Reading the files is tested, including plates, placeholders, local times, defaults and damaged input.
  So is that the command takes its files in order, and decides on just the sessions that remain.
- The limit on stray quotes is tested. One pair is tried at every two places in each kind of file, and
  never loses a row.
- The sentences are tested, including that they count paid time by the cited zone's hours. So are the
  report's layout, the warnings and the exit codes.

To check all of this, run `stet prove --thorough` and `stet test --thorough --scripts`.

## Speed
A million payments and 100,000 citations take about 2 seconds and 400 MB, or 5 seconds and 1.1 GB with
three million sightings. Near matches can double the time if months-long sessions are among them, and
test/near_matches.sh and slow/near_matches.sh allow three times. Thousands of records that share a word
in place of a plate are slow, so list that word in `placeholders`.
