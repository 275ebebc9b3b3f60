# Reviews

## 2027-01-07, of 9457440
One bug, which is slowness. I found no wrong answer, lost data or panic.

### Bug: a checklist that's uploaded in small parts takes minutes
**Input.** On a new database, add a log of 1,000,000 entries, and an audit of it with the seed `2027-Q1`, a `sample_size` of 100,000 and a `tampered` of 100. Send `POSITION,yes,Ann,` for every position to `POST /audits/:id/samples/1/findings`, a few rows at a time, one upload after another. That's how a script would report entries as it verifies them, and README.md allows "any of its rows".

**Right answer.** An upload should take about as long at the end of a sample as at its start, since it adds as many rows. A row takes about 3 ms to upload to an empty sample, and the whole checklist under a second.

**What it did.** Each upload gets slower as its sample gains findings. The answers were all right.

| Sample | Rows in each upload | In all | An early upload | A late one |
|-|-|-|-|-|
| 100,000 | 100,000 | 0.9 s | | |
| 100,000 | 100 | 2 minutes | 33 ms | 212 ms |
| 100,000 | 10 | 20 minutes | 33 ms | 203 ms |
| 10,000 | 10,000 | 0.1 s | | |
| 10,000 | 1 | 3 minutes | 9 ms | 27 ms |

Other callers feel it too. With 100,000 findings stored, 40 one-row uploads at once took 8 s, and held up a keeper's `PUT /logs/:id/size` for 2 s. With 1.2 million (the whole checklist, revised 11 times), 11 of 40 one-row uploads of a `no` got 503 after a minute or more, and the keeper waited 14 s.

### For the owner to decide
README.md or NOTES.md allows each of these, or nearly does, but they could hurt a user. I tried the first seven.
1. **An old copy of a checklist can clear a `no` by accident.** Bo uploads `14,yes,Bo,looks fine`, and Ann then uploads `14,no,Ann,hash differs`. Bo finishes his own copy and uploads it. That clears Ann's `no` with no warning, and the log goes from `failed` to `passed`.
2. **The notes that report tampering are enough to clear it.** After Ann's `no`, Bo's `14,yes,Ann,hash differs` passes the sample. He only has to change one cell of the download.
3. **A checklist is accepted for the wrong log,** if both have the same seed and size. Uploading one log's finished checklist to the other's run made that log `passed`. Nothing inside the file says which run it's for.
4. **A log that was sampled while empty stays `passed`.** With its audit stopped, it still was at 1,000,000 entries, so no filter for logs that need attention lists it.
5. **A download outlives its token.** I replaced the token after 1,000 bytes. Other requests got 401, but all 104 MB arrived, and a slow reader was only cut off after 24 s. It shows nothing newer than the request, but rule 9 says that a replaced token "can do nothing more".
6. **Some spreadsheets' CSV is refused:** semicolons between cells, Windows-1252 accents, and lines that end in a lone CR. For semicolons, the 400 only says that the header is wrong.
7. **A note such as ` =1+1`, with a space first, is downloaded with no `'`.** A spreadsheet that trims cells might run it, against rule 14. I had none to try.
8. **The keeper steers the sample, and staff can do anything.** README.md's "Limits" has these. A keeper who holds the size still gets the same positions checked at every run.

### What I tried
All of it ran against the built server on Postgres, and the races against two copies.
- Numbers at and past their limits, odd names and seeds, bad cursors, and strangers and keepers on auditors' routes.
- 1,500 confidences against exact fractions, and the standings, passed sizes and filtered pages of 3,016 logs against their samples.
- About 300,000 awkward notes through upload, download and upload again. Files that were cut short, doubled, in other encodings, or 16 MiB of empty rows.
- Idempotency keys that were repeated, raced, or reused for another run, file or account.
- 3,000 audits registered, drawn and filled in by 32 callers at once, with 2,500 then stopped as they came due. Twelve of the largest uploads to one run at once. An audit with 200,000 runs.
- Killing a copy during draws and an upload, freezing one for 75 s during draws while the log grew, and ending the database's connections during a download.

## 2027-01-07, of a2f59c5
This second review looked where the first didn't. It found two bugs, both in a finding's text. I found no wrong sample, confidence, outcome or standing, and no panic. The code hasn't changed since the first review, so its bug is still open.

Both inputs are rows for `POST /audits/1/samples/1/findings`, after the header. The audit is README.md's: a log of 1,000, the seed `2027-Q1` and a `sample_size` of 5.

### Bug 1: a note that begins with a quoted value loses its opening quote
**Input.** `14,no,Ann,'3f2a9c' was expected`

**Right answer.** The finding's `notes` is `'3f2a9c' was expected`. NOTES.md has an upload take out only a `'` that a download would add, and "otherwise the text is kept exactly". A download adds none to `3f2a9c' was expected`.

**What it did.** It answered 200, and stored `3f2a9c' was expected`. The list of findings and the download both show that, and a finding can never be changed. Sending the row again to correct it gets `recorded` 0. It happened to each note that I tried with a `'` first and a digit later, and to `checked by` too.

| Uploaded | Stored |
|-|-|
| `'amount' was 500` | `amount' was 500` |
| `'user42' was removed` | `user42' was removed` |
| `'amount' was changed` | `'amount' was changed`, which is right |

### Bug 2: a note such as `-£500` is downloaded with no `'`
**Input.** `14,no,Ann,-£500`, `359,no,Ann,+€20` and `417,no,Ann,-$500`. Then download the checklist.

**Right answer.** Each note has a `'` before it. NOTES.md says that a download puts one "wherever a spreadsheet would run or convert it". The project's own test, "a download has no formula, and reads back as it was", allows no cell that begins with a sign.

**What it did.** The cells were `-£500`, `+€20` and `'-$500`. I gave `-£500` to that test's check in a scratch copy, and it failed. These get no `'` either:
- With a sign: `-20 €`, `-¥100`, `-₹100`, and `-1 234` with a no-break space.
- With none: `£500`, `Jan 5`, `5 Jan 2027` and `1:30 PM`, though `$500` and `2027-01-05` get one.

I had no spreadsheet, so I saw the missing mark and not what comes of it. No unmarked cell that I saw could call a function. The likely harm is that a spreadsheet rewrites the note. A colleague who uploads that copy then records a `no` of their own, and can no longer clear it.

### For the owner to decide
I tried each of these.
1. **A misspelled query name is ignored, and changes the answer.** `GET /confidence?log_size=1000&sample_size=5&tampered=100&catch_atleast=3` gives 0.410167818, where `catch_at_least=3` gives 0.00836578. The same slip in `POST /audits` gets 400. `GET /logs?outcome=failed` lists passed logs too.
2. **A row with notes and a blank `intact` is dropped.** `14,,Ann,hash differs` gets 200, and the note is kept nowhere. Among many rows, only `recorded` would show that.
3. **An auditor can clear a `no` that they also sent.** Ann and then Bo each upload `14,no,,`. Bo's is a repeat and isn't recorded, so his `14,yes,Bo,my slip` clears it. Had his `no` differed from hers, he would have got 409.
4. **Notes that can't be seen are enough to clear a `no`:** a lone soft hyphen, left-to-right mark or control character.
5. **One mistyped size can keep a log from ever passing.** A keeper reported 10,000 for 1,000, and four of the next sample's five positions didn't exist. Stopping the audit left the log `open`, and only an untrue `yes` for each would pass it. A new log doesn't take the old one off the list.
6. **A wrong seed is confirmed if the sample is the whole log.** The positions do agree, but an auditor may read it as confirming the seed.
7. **`POST /accounts/:id/token` ignores `Idempotency-Key`,** though README.md offers that for any write. A repeat gave a new token, and the first then got 401.

### What I tried
All of it ran against the built server on Postgres 15.
- Every note of up to five characters from two sets of awkward ones, 1.9 million in all, comparing what was sent with what was stored and downloaded. No unchanged download recorded anything.
- Uploads of 16 MB that were all quotes, line breaks, backslashes or signs. Each took about a second or less.
- Upgrades from three earlier releases while the old one went on drawing, and a dump and restore after each. Five copies starting at once on a new schema.
- 30 audits with a period of a minute, in real time, through a database outage of 130 s that began during their draws.
- Registering and drawing the largest samples on two copies, while keepers reported sizes 2,000 to 5,000 times a second.
- 50,000 logs, 100,000 audits and 1.4 million samples, with stale and fresh statistics. No request took over a second.
- A download and an upload that each took over a minute. SIGTERM during a download, on HTTP/1.0 and 1.1, which resets the connection, so a short file doesn't look whole.
- Odd keys, methods and headers, and `truncate` and `merge` against the database's rules.
