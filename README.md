# Seeded tamper spot checks

This is an HTTP service for a compliance team that can't re-verify every entry of a large append-only log. It picks a random sample of entries to check on a schedule, says how likely that sample is to catch tampering, and keeps a record of what was found. It stores its data in Postgres, and never sees the log's entries.

1. A log's *keeper* reports how many entries it has.
2. An *auditor* registers an *audit* of that log, with a seed, a sample size and a period.
3. Once in each period, a *run* of the audit stores a *sample*, which is a list of positions in the log. Any auditor can draw it again from the seed, to confirm it.
4. An auditor downloads the sample as a *checklist*, checks those entries, and uploads the answers. The service keeps them as *findings*, and says whether the sample has passed.

The rules for a sample, its confidence and the decision to clear a finding of tampering are proved. The HTTP routes and the SQL around them are only tested. [The last section](#whats-proved-and-whats-only-tested) has the details.

## Trying it
This example goes from starting the server to a sample that has passed. Run it in bash from this folder, with curl 7.82 or later. Postgres has to be installed, and `DATABASE_URL` unset, so that the server gets a new development database.

    stet build
    export ADMIN_TOKEN=$(openssl rand -hex 16)
    DATA=$(mktemp -d) kit/bin/with-database tmp/main &
    until curl -sf -o /dev/null 127.0.0.1:8080/healthz; do sleep 1; done

    api() { curl -s -w '\n' -H "Authorization: Bearer $1" "127.0.0.1:8080$2" "${@:3}"; }
    token() { api "$ADMIN_TOKEN" "/accounts/$1/token" -X POST | cut -d'"' -f4; }

The admin adds a keeper and an auditor, and gives each a token.

    api "$ADMIN_TOKEN" /accounts --json '{"name": "kim", "role": "keeper"}'    # {"id":2}
    api "$ADMIN_TOKEN" /accounts --json '{"name": "ann", "role": "auditor"}'   # {"id":3}
    kim=$(token 2) ann=$(token 3)

Kim adds a log of 1,000 entries. Ann asks for five of them to be checked each day, and for the chance of noticing if 100 have been tampered with. The first run is at once.

    api "$kim" /logs --json '{"name": "payments", "size": 1000}'
    api "$ann" /audits --json '{"log_id": 1, "seed": "2027-Q1", "sample_size": 5, "period_seconds": 86400, "tampered": 100}'
    until api "$ann" /audits/1/samples/1 | grep positions; do sleep 1; done
    # …"confidence":0.410167818,…"outcome":"open","positions":[14,359,417,469,677]}

She confirms that the seed gives that sample, and downloads its checklist.

    api "$ann" /audits/1/samples/1/confirm --json '{"seed": "2027-Q1", "log_size": 1000}'
    # {"confirmed":true}
    api "$ann" /audits/1/samples/1/checklist.csv > tmp/blank.csv

She would now check those five entries, and fill in the checklist in a spreadsheet. Here `sed` answers `yes` in every row. Once she has uploaded it, both the sample and the log have passed.

    sed 's/,,,/,yes,Ann,/' tmp/blank.csv > tmp/filled.csv
    api "$ann" /audits/1/samples/1/findings -H 'Content-Type: text/csv' --data-binary @tmp/filled.csv
    # {"recorded":5,"checked":5,"not_intact":0,"outcome":"passed"}
    api "$ann" /logs/1
    # …"standing":"passed","passed_size":1000}

    kill $!    # This stops the server.

For a real audit, use a random seed. Anyone who guesses it knows which entries won't be checked.

## Running it on your own database
`stet build` writes the server to tmp/main. It needs Postgres 14 or later, and makes its own tables. Any number of copies can share the database.

    ADMIN_TOKEN=… DATABASE_URL=postgres://… tmp/main

`ADMIN_TOKEN` has to be at least 16 bytes long. The server listens on 127.0.0.1:8080, unless you set `HOST` or `PORT`.

## Routes
| Route | Who | What it takes or gives |
|-|-|-|
| `POST /accounts` | staff | `name`, and a `role` of `keeper`, `auditor` or `staff`. Staff can do all that an auditor can |
| `POST /accounts/:id/token` | staff | A new token, which ends the last one. Account 1 is the admin's and gets 409, so to replace that token, change ADMIN_TOKEN and restart every copy |
| `POST /logs` | a keeper | `name`, `size` |
| `PUT /logs/:id/size` | its keeper | `size` |
| `GET /logs`, `GET /logs/:id` | its keeper, auditors | The last size reported, and when. Auditors also get its `standing` and `passed_size`, and can filter the list by `?standing=` |
| `POST /audits` | auditors | `log_id`, `seed`, `sample_size`, `period_seconds`, `tampered`, and optionally `catch_at_least` |
| `GET /audits`, `GET /audits/:id` | auditors | The plan, its `next_run_at`, and its numbers of `runs`, `open_runs` and `failed_runs` |
| `POST /audits/:id/stop` | its auditor, staff | Ends the runs, and keeps the samples |
| `GET /audits/:id/samples` | auditors | The samples without their positions, newest first. `?outcome=` picks the `open`, `passed` or `failed` ones |
| `GET /audits/:id/samples/:run` | auditors | One sample, with its `checked`, `not_intact` and `outcome`. Runs count from 1, and positions from 0 |
| `GET /audits/:id/samples/:run/checklist.csv` | auditors | A row for each position, with its latest finding filled in |
| `POST /audits/:id/samples/:run/findings` | auditors | A filled-in checklist. Gives the number `recorded`, and `checked`, `not_intact` and `outcome` |
| `GET /audits/:id/samples/:run/findings` | auditors | Every finding, oldest first: `position`, `intact`, `checked_by`, `notes`, `recorded_at`, and the uploader's `account_id` and `account_name` |
| `POST /audits/:id/samples/:run/confirm` | auditors | Whether this `seed` and `log_size` give the stored positions |
| `POST /redraw` | auditors | The positions for a `seed`, `log_size` and `sample_size` |
| `GET /confidence` | auditors | The confidence for `?log_size=&sample_size=&tampered=`, and optionally `catch_at_least` |
| `GET /healthz` | anyone | Whether the server is taking requests. It doesn't look at the database |

A list has up to 100 `items`, or fewer with `?limit=`, and its `next` goes in `?after=`. On a list and on `/confidence`, a query name that the route doesn't take gets 400, with that name as its `field`.

To retry a write safely, send an `Idempotency-Key` header. The exception is `POST /accounts/:id/token`, which ignores that header. A repeat gives another token, and ends the first one.

A log has up to 2^53 − 1 entries, a sample 1 to 100,000 requested positions, and a seed 1 to 200 characters. A period is from a minute to ten years, and `catch_at_least` is from 1 to 100.

## Findings and outcomes
Upload a checklist as `text/csv` in UTF-8, with the download's header and any of its rows, in any order. It may be up to 16 MiB, and the audit may have stopped. `intact` is `yes`, `no` or blank, `checked by` has up to 100 characters, and `notes` up to 1,000.

A row adds a *finding*, unless its `intact` is blank or it repeats its position's latest finding. The latest is the one that counts. A sample's `checked` is how many positions have a finding, and `not_intact` is how many have `no` as their latest. Its `outcome` is `failed` if any does, `passed` if all are checked, and otherwise `open`.

Changing a `no` to `yes` takes all of these:
- Notes that begin with `cleared:`, in any case, and go on to a reason that isn't blank, as in `cleared: wrong key was used`.
- Notes that differ from those of every earlier finding for that position in that run.
- An account that has never recorded `no` for that position in that run.

A row that lacks one gets 409, which says what it lacks, and any other bad row gets 400, which comes first. A refused upload records nothing, and names its first row at fault, where the header is row 1.

**The service takes the auditor's word for a finding.** It never sees an entry, so `passed` only means that auditors said `yes` to every position. **Nor can it judge a reason,** so `cleared: x` is enough. A copy of a download, or of an upload that was accepted, can't clear a `no`, but its other rows count as new answers, so download it again before you carry on.

A download puts a `'` before a name or a note whose first character, after any white space, is `=`, `+`, `-` or `@`, and before one such as `007` that a spreadsheet would change as a number. An upload takes out only a `'` that a download would put back. **A spreadsheet may still convert other text,** such as `Jan 5`, and a row that comes back changed is a new finding.

## How a log stands
Auditors and staff see two more fields on a log. They cover every sample of every audit of that log, stopped audits included, and change as soon as a sample is stored or an upload is recorded.
- `standing` is `failed` if any of those samples has failed, or else `open` if any is open, or else `passed`. A log with no sample is `unaudited`, even if it has an audit that hasn't drawn yet.
- `passed_size` is the largest `log_size` among the samples that have passed, or null if none has. Beside `size`, it shows how much the log has grown since a spot check last passed. A sample that then gets a `no` no longer counts.

`GET /logs?standing=failed` lists only the logs with that standing. An unknown standing gets 400, and an empty one filters nothing.

**`passed` speaks only of the sampled positions.** It says nothing of the log's other entries, even those below `passed_size`. An empty sample passes too, so a log that was sampled while empty stays `passed`, with a `passed_size` of 0, until another sample is drawn.

A keeper gets neither field, and gets 403 for filtering by a standing, since that would tell them whether tampering had been noticed.

## The confidence
Suppose that `tampered` of the log's entries have been changed, by someone who knows neither the seed nor the positions. The confidence is the chance that the sample holds at least `catch_at_least` of them, which is 1 unless you say otherwise. It's the upper tail of the hypergeometric distribution, to nine places. It's never rounded up to 1, but a chance of under half a billionth shows as 0.

**It's only earned once the whole sample is checked.** It stays as it was drawn, so it reads the same for a sample that nobody has looked at. Read it beside `checked` and `outcome`.

It's for the size that the keeper reported. So an audit's confidence can fall as its log grows, even while its samples get larger. With a `sample_size` of 100 and a `tampered` of 1, it's 1 for a log of 50 entries, and 0.1 once that log has 1,000.

## Limits
- **A keeper's size is taken on trust.** One that's too small hides the log's end from the audit, and raises its confidence. One that's too large can't be taken back.
- **A size that doesn't change gives the same sample at every run.** So a keeper who learns which entries were checked can hold the size still and tamper with the rest, while the confidence reads the same. Two logs of one size with one seed have the same weakness.
- **Every run samples the whole log,** and not just what was added since the last run. So a large log's new entries get few checks.
- **A sample that's never filled in keeps its log `open`,** even once its audit is stopped.
- **A checklist doesn't name its run,** so any run with the same positions accepts it. Take care to upload it to the run that it came from.
- **A file with semicolons between its cells, or with Windows-1252 accents, is refused.** Save a checklist with commas, in UTF-8.
- **Notes beside a blank `intact` are dropped,** and the upload still succeeds.
- **A `no` that repeats a colleague's isn't recorded,** if its `checked by` and `notes` are the same too. So its sender can still clear it.
- **Any seed is confirmed for a sample of the whole log,** since every seed gives those positions. Only the log's size has to be right.
- **Staff are trusted.** They see every seed and hand out every token, so they can act as a keeper or an auditor, and can add a second account to clear their own `no`. No route lists or disables accounts.
- **Storage is unbounded,** and no log, sample or finding can be deleted. The largest sample takes 1.4 MB, so one audit that draws it every minute adds 2 GB a day. Each upload can add 100,000 findings.

## Redrawing a sample without the service
1. The key is the first 16 bytes of the SHA-256 of the seed, in UTF-8.
2. For a counter of 0, 1, 2 and so on, take the SipHash-2-4 of the log's size followed by the counter, each as 8 little-endian bytes.
3. Skip a hash of `2^64 − (2^64 mod log_size)` or more. Any other gives the position `hash mod log_size`, which is kept unless it's a repeat.
4. Stop at `min(sample_size, log_size)` positions, and sort them.

test/reference.py has this in Python.

## What's proved, and what's only tested
**These are proved,** for every input that the limits allow:
- A sample never holds a position twice, all of its positions lie within the log, and its size is the smaller of the requested size and the log's.
- The confidence is within a billionth of the hypergeometric tail, as the textbook's formula gives it.
- The confidence lies between 0 and 1, and a larger sample never has a lower one, for the same log size, `tampered` and `catch_at_least`. It's 1 exactly when the sample can't miss. If the sample can't catch enough, it's 0.
- The sample that a run sends to the database has the positions and the confidence that its audit's seed and numbers give, for the log size that's stored with it.
- From a run's due time, its period and when it began, the next run is worked out as the first time on the schedule after that beginning, until the year 10000.
- Taken by itself, an uploaded answer counts as a new finding, unless it repeats the latest finding or is a `yes` after a `no`. So a new `no` is never the reason for a 409, but it's still not recorded if the rest of its upload is refused.
- A `yes` after a `no` counts just when three things are true. Its notes begin with `cleared:`, in any case, and go on to something that isn't blank. No earlier finding there has those notes. Its account has never said `no` there. Finding out those last two is only tested.
- The check of who may see a log's standing, or a log that isn't their own, turns away a keeper, and lets in auditors and staff.

These proofs cover the calculations and decisions, and not the code around them. It's only tested that each is given the right request, audit, log, role or earlier findings, and that its answer is acted on, stored and shown.

**The compiler checks these:**
- A sample's positions depend on nothing but the seed, the log's size and the requested size.
- Only a scheduled run can store a sample, and only in the way that's proved above.
- Audits, samples, outcomes and findings can only be read by a scheduled run, or for a caller who has been let in as an auditor. That a keeper is never let in as one is checked on each request, and tested.

**The database checks these at each write,** whichever program makes it:
- A new sample's positions rise, so none is repeated, and they lie within its log size, which is no more than its log has reached. There are as many as its audit asks for, or as the log has if that's fewer.
- A new sample's confidence is between 0 and 1. It's 1 exactly when the sample can't miss. If the sample can't catch enough, it's 0.
- A stored sample is never changed or deleted, and no run has two.
- A finding is for one of its sample's positions, comes after all of its run's earlier ones, and is never changed or deleted.
- No account changes a `no` to `yes` where it has ever recorded `no`.
- A sample's `checked`, `not_intact` and `outcome` are brought up to date from each finding as it's added, and a statement that sets them is refused. So it's `passed` only if every position's latest finding is `yes`.
- An audit's plan never changes, a stopped audit stays stopped, and no audit or log is deleted.
- A log's size never goes down, its id never changes, and its keeper never has a role that sees seeds.
- The admin's account has no stored token, which would outlast a change of ADMIN_TOKEN.

The database can't tell whether the positions are the seed's, which is what confirming a sample does, or whether a confidence between 0 and 1 is the right one. It takes a finding's account on trust, and doesn't look at the notes when a `no` is cleared. It doesn't check again the samples that were stored before a rule was added, and the tables' owner can drop any rule.

**These are only tested:**
- A draw follows the recipe above, favors no sample, and ends. The slowest, of a whole log of 100,000, takes about 1.2 million hashes.
- Runs happen on time, use their own log's last report, and survive crashes and races.
- What's stored is what's shown, downloaded and confirmed, and pages of samples are newest first.
- A checklist is read as a spreadsheet saves it with commas and in UTF-8. Names and notes are stored as sent, apart from a download's marks. A download has no formula, and uploading one unchanged records nothing. No real spreadsheet is used.
- Uploads follow the rules above, and are compared with a plain model of them. Each is recorded whole or not at all, in races and crashes too.
- A sample's counts and outcome are the same whether its rows come in one upload or in many. An upload only reads the findings at its own positions, so it takes about as long at the end of a sample as at its start.
- An audit's counts and `?outcome=` agree with its samples.
- A log's `standing` and `passed_size`, and `?standing=`, agree with its own samples, and are compared with a plain model. `passed_size` is read from each audit's last passed run, so it relies on a later run never having a smaller log size. The service's runs never do, but the database doesn't check that of a sample that another program adds.
- No reply to a keeper depends on a seed, a sample or a finding. One scene is played with two different audits, and another with two different uploads, and the keeper's replies from every route are compared. How long a reply takes isn't compared.
- The lists and `/confidence` refuse other query names, and a number that's out of range is told its range.
- Each role can only see and do what the table of routes allows it. Every route that needs a token refuses a replaced token, even in a request that had begun to arrive. A download that's already being sent can go on for up to 30 seconds.
