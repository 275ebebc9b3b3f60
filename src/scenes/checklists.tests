// The downloaded checklist, and its marks. src/checklist.tests tries the file's format with no
// server.
import csv
import keys
import server/scenarios
import ../main { server_keys, with_server }
import ./helpers {
  Plan, audit_daily, checklist_heading, findings_in, result_of, run_1, set_up_audit, set_up_log,
  set_up_sample, upload, upload_file,
}

with scenarios
with Keys, keys.KeyChecks = server_keys()

test "a checklist has a row for each position" {
  with_server(() => {
    (kim, ann, bo) = set_up_sample()
    sheet = bo.get("/audits/1/samples/1/checklist.csv")
    expect sheet.body == "{checklist_heading}14,,,\r\n359,,,\r\n417,,,\r\n469,,,\r\n677,,,\r\n"
    expect sheet.header("content-type") == "text/csv; charset=utf-8"
    expect sheet.header("content-security-policy") == "sandbox; default-src 'none'"
    expect sheet.header("cache-control") == "private, no-store"
    expect sheet.header("content-disposition").contains("audit-1-run-1.csv")
    expect ann.get("/audits/1/samples/2/checklist.csv").status() == 404
    expect kim.get("/audits/1/samples/1/checklist.csv").status() == 403
  })
}

test "a position that a spreadsheet would round is marked as text" {
  with_server(() => {
    (_, ann) = set_up_audit((1 << 53) - 1, Plan { sample_size: 2 })
    rows = ann.get("/audits/1/samples/1/checklist.csv").body.lines()
    expect rows[1..] == [`"'1144616071228658","","",""`, `"'2600656335297315","","",""`]
  })
}

test "a position of 11 digits has no mark, and one of 12 has" {
  with_server(() => {
    (_, ann) = set_up_log(200_000_000_000)
    sample = audit_daily(ann, log_id: 1, sample_size: 2)
    rows = ann.get("{sample}/checklist.csv").body.lines()
    expect rows[1..] == ["26692601382,,,", `"'153188190039","","",""`]
  })
}

test "a name or a note keeps a quote of its own, and loses only a download's mark" {
  with_server(() => {
    (_, ann, bo) = set_up_sample()
    _ = upload(ann, [
      "14,no,Ann,'3f2a9c' was expected",
      "359,no,'user42' of ops,'amount' was 500",
      "417,no,Ann,'007",
      "469,no,Ann,'=1+1",
    ])

    expect findings_in(ann).map(found => (found.checked_by, found.notes)) == [
      ("Ann", "'3f2a9c' was expected"),
      ("'user42' of ops", "'amount' was 500"),
      ("Ann", "007"),
      ("Ann", "=1+1"),
    ]
    expect result_of(upload_file(bo, bo.get("{run_1}/checklist.csv").body)) == (0, 4, 4, "failed")
  })
}

test "a note that looks like a formula is downloaded with a mark" {
  with_server(() => {
    (_, ann, bo) = set_up_sample()
    _ = upload(ann, ["14,no,Ann,-£500", "359,no,Ann,+€20", "417,no,Ann, =1+1", "469,no,Ann,-$500"])
    expect findings_in(ann).map(found => found.notes) == ["-£500", "+€20", " =1+1", "-$500"]

    sheet = bo.get("{run_1}/checklist.csv").body
    expect csv.rows(sheet, ',')[1..].map(cells => cells[3])
      == ["'-£500", "'+€20", "' =1+1", "'-$500", ""]
    expect result_of(upload_file(bo, sheet)) == (0, 4, 4, "failed")
  })
}
