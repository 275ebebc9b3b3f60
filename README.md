# Seeded tamper spot checks

An HTTP service on Postgres for a team that can't re-verify every entry of an append-only log. A log's *keeper* reports its size, and an *auditor* registers an audit with a seed, a sample size and a period. At each run the service stores a sample of positions to check, with the chance that it catches tampering. Another auditor can redraw the sample to confirm it, and download it as a checklist.

## Running it
`stet build` writes the server to tmp/main. It needs Postgres 14 or later, and makes its own tables. Any number of copies can share the database.

    export ADMIN_TOKEN=$(openssl rand -hex 16)
    DATABASE_URL=postgres://… tmp/main &

To try it on a development database, start it with `kit/bin/with-database tmp/main &` instead. It listens on 127.0.0.1:8080, unless you set HOST or PORT.

    api() { curl -s -H "Authorization: Bearer $1" "127.0.0.1:8080$2" "${@:3}"; }
    token() { api "$ADMIN_TOKEN" "/accounts/$1/token" -X POST | cut -d'"' -f4; }

    api "$ADMIN_TOKEN" /accounts --json '{"name": "kim", "role": "keeper"}'    # {"id":2}
    api "$ADMIN_TOKEN" /accounts --json '{"name": "ann", "role": "auditor"}'   # {"id":3}
    kim=$(token 2) ann=$(token 3)

    api "$kim" /logs --json '{"name": "payments", "size": 1000}'
    api "$ann" /audits --json '{"log_id": 1, "seed": "2027-Q1", "sample_size": 5, "period_seconds": 86400, "tampered": 100}'
    sleep 2
    api "$ann" /audits/1/samples/1    # …"confidence":0.410167818,"positions":[14,359,417,469,677]}
    api "$ann" /audits/1/samples/1/confirm --json '{"seed": "2027-Q1", "log_size": 1000}'    # {"confirmed":true}
    api "$ann" /audits/1/samples/1/checklist.csv

For a real audit, use a random seed. Anyone who guesses it knows which entries won't be checked.

## Routes
| Route | Who | What it takes or gives |
|-|-|-|
| `POST /accounts` | staff | `name`, and a `role` of `keeper`, `auditor` or `staff`. Staff can do all that an auditor can |
| `POST /accounts/:id/token` | staff | A new token, which ends the last one. Account 1 is the admin's and gets 409, so to replace that token, change ADMIN_TOKEN and restart every copy |
| `POST /logs` | a keeper | `name`, `size` |
| `PUT /logs/:id/size` | its keeper | `size` |
| `GET /logs`, `GET /logs/:id` | its keeper, auditors | The last size reported, and when |
| `POST /audits` | auditors | `log_id`, `seed`, `sample_size`, `period_seconds`, `tampered`, and optionally `catch_at_least` |
| `GET /audits`, `GET /audits/:id` | auditors | The plan, its number of `runs` and its `next_run_at` |
| `POST /audits/:id/stop` | its auditor, staff | Ends the runs, and keeps the samples |
| `GET /audits/:id/samples` | auditors | The samples without their positions, newest first |
| `GET /audits/:id/samples/:run` | auditors | One sample. Runs count from 1, and positions from 0 |
| `GET /audits/:id/samples/:run/checklist.csv` | auditors | A row to fill in for each position |
| `POST /audits/:id/samples/:run/confirm` | auditors | Whether this `seed` and `log_size` give the stored positions |
| `POST /redraw` | auditors | The positions for a `seed`, `log_size` and `sample_size` |
| `GET /confidence` | auditors | The confidence for `?log_size=&sample_size=&tampered=`, and optionally `catch_at_least` |
| `GET /healthz` | anyone | Whether the server is taking requests. It doesn't look at the database |

A list has up to 100 `items`, and its `next` goes in `?after=`. To retry a write safely, send an `Idempotency-Key` header.

A log has up to 2^53 − 1 entries, a sample 1 to 100,000 requested positions, and a seed 1 to 200 characters. A period is from a minute to ten years, and `catch_at_least` is from 1 to 100.

## The confidence
Suppose that `tampered` of the log's entries have been changed, by someone who knows neither the seed nor the positions. The confidence is the chance that the sample holds at least `catch_at_least` of them, which is 1 unless you say otherwise. It's the upper tail of the hypergeometric distribution, to nine places. It's never rounded up to 1, but a chance of under half a billionth shows as 0.

It's for the size that the keeper reported. So an audit's confidence can fall as its log grows, even while its samples get larger. With a `sample_size` of 100 and a `tampered` of 1, it's 1 for a log of 50 entries, and 0.1 once that log has 1,000.

## Redrawing a sample without the service
1. The key is the first 16 bytes of the SHA-256 of the seed, in UTF-8.
2. For a counter of 0, 1, 2 and so on, take the SipHash-2-4 of the log's size followed by the counter, each as 8 little-endian bytes.
3. Skip a hash of `2^64 − (2^64 mod log_size)` or more. Any other gives the position `hash mod log_size`, which is kept unless it's a repeat.
4. Stop at `min(sample_size, log_size)` positions, and sort them.

test/largest.py has this in Python.

## What's proved, and what's only tested
**Proved,** for every input that the limits allow:
- A draw never holds a position twice, all of its positions lie within the log, and its size is the smaller of the requested size and the log's. That it ends is only tested.
- The confidence is within a billionth of the hypergeometric tail, as the textbook's formula gives it.
- The confidence lies between 0 and 1, and a larger sample never has a lower one, for the same log size, `tampered` and `catch_at_least`. It's 1 exactly when the sample can't miss. If the sample can't catch enough, it's 0.
- The sample that a run sends to the database has the draw and the confidence that its audit's seed and numbers give, for the log size that's stored with it. The proof starts from the audit and the log that the run holds. That it read the right ones, and that auditors are shown what was stored, is only tested.
- The time that's worked out for the next run is the first on the audit's schedule after this one began, until the year 10000.

**Checked by the compiler:**
- A draw depends on nothing but the seed and the two sizes.
- Only the function that's proved above uses the job's right to write samples.
- The tables of audits and samples can only be queried by the job, or with an `Auditor` in hand. That a keeper is never admitted as one is checked on each request, and tested.

**Checked by the database at each write,** whichever program makes it:
- A new sample's positions rise, so none is repeated, and they lie within its log size, which is no more than its log has reached. There are as many as its audit asks for, or as the log has if that's fewer.
- A new sample's confidence is between 0 and 1. It's 1 exactly when the sample can't miss. If the sample can't catch enough, it's 0.
- A stored sample is never changed or deleted, and no run has two.
- An audit's plan never changes, a stopped audit stays stopped, and no audit or log is deleted.
- A log's size never goes down, its id never changes, and its keeper never has a role that sees seeds.
- The admin's account has no stored token, which would outlast a change of ADMIN_TOKEN.

The database can't tell whether the positions are the seed's, which is what confirming a sample does, or whether a confidence between 0 and 1 is the right one. It doesn't check again the samples that were stored before a rule was added, and the tables' owner can drop any rule.

**Only tested:**
- That a draw follows the recipe above, favors no sample, and ends. The slowest, of a whole log of 100,000, takes about 1.2 million hashes.
- That runs happen on time, use their own log's last report, and survive crashes and races.
- That what's stored is what's shown, downloaded and confirmed, and that pages of samples are newest first.
- That no reply to a keeper depends on a seed or a sample. One scene is played with two different audits, and the keeper's replies from every route are compared. How long a reply takes isn't compared.
- Who may see and do what, and that every route refuses a replaced token, even in a request that had begun to arrive.
