# Reviews

## 2027-01-07, of 9457440
One bug, which is slowness. I found no wrong answer, lost data or panic.

### Bug: a checklist that's uploaded in small parts takes minutes
**Input.** On a new database, add a log of 1,000,000 entries, and an audit of it with the seed `2027-Q1`, a `sample_size` of 100,000 and a `tampered` of 100. Send `POSITION,yes,Ann,` for every position to `POST /audits/:id/samples/1/findings`, a few rows at a time, one upload after another. That's how a script would report entries as it verifies them, and README.md allows "any of its rows".

**Right answer.** An upload should take about as long at the end of a sample as at its start, since it adds as many rows. A row takes about 3 ms to upload to an empty sample, and the whole checklist under a second.

**What it did.** Each upload gets slower as its sample gains findings. The answers were all right.

| Sample | Rows in each upload | In all | An early upload | A late one |
|-|-|-|-|-|
| 100,000 | 100,000 | 0.9 s | | |
| 100,000 | 100 | 2 minutes | 33 ms | 212 ms |
| 100,000 | 10 | 20 minutes | 33 ms | 203 ms |
| 10,000 | 10,000 | 0.1 s | | |
| 10,000 | 1 | 3 minutes | 9 ms | 27 ms |

Other callers feel it too. With 100,000 findings stored, 40 one-row uploads at once took 8 s, and held up a keeper's `PUT /logs/:id/size` for 2 s. With 1.2 million (the whole checklist, revised 11 times), 11 of 40 one-row uploads of a `no` got 503 after a minute or more, and the keeper waited 14 s.

### For the owner to decide
README.md or NOTES.md allows each of these, or nearly does, but they could hurt a user. I tried the first seven.
1. **An old copy of a checklist can clear a `no` by accident.** Bo uploads `14,yes,Bo,looks fine`, and Ann then uploads `14,no,Ann,hash differs`. Bo finishes his own copy and uploads it. That clears Ann's `no` with no warning, and the log goes from `failed` to `passed`.
2. **The notes that report tampering are enough to clear it.** After Ann's `no`, Bo's `14,yes,Ann,hash differs` passes the sample. He only has to change one cell of the download.
3. **A checklist is accepted for the wrong log,** if both have the same seed and size. Uploading one log's finished checklist to the other's run made that log `passed`. Nothing inside the file says which run it's for.
4. **A log that was sampled while empty stays `passed`.** With its audit stopped, it still was at 1,000,000 entries, so no filter for logs that need attention lists it.
5. **A download outlives its token.** I replaced the token after 1,000 bytes. Other requests got 401, but all 104 MB arrived, and a slow reader was only cut off after 24 s. It shows nothing newer than the request, but rule 9 says that a replaced token "can do nothing more".
6. **Some spreadsheets' CSV is refused:** semicolons between cells, Windows-1252 accents, and lines that end in a lone CR. For semicolons, the 400 only says that the header is wrong.
7. **A note such as ` =1+1`, with a space first, is downloaded with no `'`.** A spreadsheet that trims cells might run it, against rule 14. I had none to try.
8. **The keeper steers the sample, and staff can do anything.** README.md's "Limits" has these. A keeper who holds the size still gets the same positions checked at every run.

### What I tried
All of it ran against the built server on Postgres, and the races against two copies.
- Numbers at and past their limits, odd names and seeds, bad cursors, and strangers and keepers on auditors' routes.
- 1,500 confidences against exact fractions, and the standings, passed sizes and filtered pages of 3,016 logs against their samples.
- About 300,000 awkward notes through upload, download and upload again. Files that were cut short, doubled, in other encodings, or 16 MiB of empty rows.
- Idempotency keys that were repeated, raced, or reused for another run, file or account.
- 3,000 audits registered, drawn and filled in by 32 callers at once, with 2,500 then stopped as they came due. Twelve of the largest uploads to one run at once. An audit with 200,000 runs.
- Killing a copy during draws and an upload, freezing one for 75 s during draws while the log grew, and ending the database's connections during a download.
