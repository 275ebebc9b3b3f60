// The names and numbers that routes take, and what they say of any other.
import json
import keys
import server/scenarios { TestClient, fill_in_path, served_routes }
import ../main { server_keys, with_server }
import ./helpers {
  Plan, add_log, admin, confirm, is_refused_for, register, run_1, set_up_log, set_up_sample,
}

with scenarios
with Keys, keys.KeyChecks = server_keys()

// ## Queries

test "a query name that the route doesn't take is refused by name" {
  with_server(() => {
    (kim, ann, _) = set_up_sample()
    question = "/confidence?log_size=1000&sample_size=5&tampered=100"
    expect ann.get("{question}&catch_at_least=3").json_at("confidence") == "0.008365780"
    for (path, name) in [
      ("{question}&catch_atleast=3", "catch_atleast"),
      (question.replace("log_size", "logsize"), "logsize"),
      ("/logs?outcome=failed", "outcome"),
      ("/audits?log_id=1", "log_id"),
      ("/audits/1/samples?standing=passed", "standing"),
      ("{run_1}/findings?position=14", "position"),
    ] {
      expect is_refused_for(ann.get(path), name)
    }

    expect is_refused_for(kim.get("/logs?outcome=failed"), "outcome")
    expect kim.get("/audits?log_id=1").status() == 403
    expect ann.get("/logs?standing=&limit=1").int_at("items.0.id") == 1
    expect ann.get("/logs?%73tanding=open&&").int_at("items.0.id") == 1
  })
}

// What README.md says that a route takes, with a good value for each name.
fn query_for(pattern: Str) -> List<(Text, Text)> {
  paging: List<(Text, Text)> = [("after", ""), ("limit", "1")]
  match pattern {
    "/confidence" => [
      ("log_size", "9"),
      ("sample_size", "2"),
      ("tampered", "3"),
      ("catch_at_least", "1"),
    ]
    "/logs" => paging + [("standing", "open")]
    "/audits/:id/samples" => paging + [("outcome", "open")]
    else => paging
  }
}

// This finds each list by itself, including any that's added later. It tries the other routes'
// names on each, and slips in its own.
test "every list, and the confidence, takes its own query names and no others" (slip: u8) {
  with_server(() => {
    (_, ann, _) = set_up_sample()
    patterns = served_routes().filter(route => route.0 == "GET").map(route => route.1)
    var tried = 0
    for pattern in patterns {
      own = query_for(pattern)
      query = own.map(((name, value)) => "{name}={value}").join("&")
      path = fill_in_path(pattern, ["1"])[0]
      reply = ann.get("{path}?{query}")
      expect reply.status() == 200
      if pattern != "/confidence" and not reply.contains(`"items":`) { continue }

      var others =
        Set.of(patterns.flat_map(it => query_for(it)).filter(it => not own.has(it)).map(it => it.0))
      for (name, _) in own {
        at = Int(slip) % name.size
        others.extend([name[..at] + name[at + 1..], name.upper_ascii(), "{name}s"])
      }

      for name in others {
        sent = ["{name}=1&{query}", "{query}&{name}=", "{query}&{name}"][Int(slip) % 3]
        expect is_refused_for(ann.get("{path}?{sent}"), name)
      }

      tried += 1
    }

    expect tried >= 5
  })
}

// ## Ranges

test "a sample size that's out of range is told the range" {
  with_server(() => {
    (_, ann) = set_up_log(1000)
    for sample_size in [100_001, 0] {
      for reply in [
        register(ann, Plan { sample_size }),
        ann.post("/redraw", "\{\"seed\":\"a\",\"log_size\":9,\"sample_size\":{sample_size}\}"),
        ann.get("/confidence?log_size=9&sample_size={sample_size}&tampered=1"),
      ] {
        expect is_refused_for(reply, "sample_size")
        expect reply.text_at("error").contains("must be 1 to 100000")
      }
    }
  })
}

// These are README.md's.
table range_of(name: Str) -> (Int, Int) {
  "size" or "log_size" => (0, (1 << 53) - 1)
  "sample_size"        => (1, 100_000)
  "tampered"           => (1, (1 << 53) - 1)
  "catch_at_least"     => (1, 100)
  "period_seconds"     => (60, 10 * 366 * 86_400)
  else                 => panic("it has no range")
}

test "a number is taken at both ends of its range, and past either is told just that range" {
  with_server(() => {
    (kim, ann, _) = set_up_sample()
    plan = "sample_size=100&tampered=100&catch_at_least=1"
    routes: List<(TestClient, Text, Text, Text, Text)> = [
      (kim, "POST", "/logs", `"name":"a",`, "size=1"),
      (kim, "PUT", "/logs/1/size", "", "size=1"),
      (ann, "POST", "/audits", `"log_id":1,"seed":"a",`, "{plan}&period_seconds=600"),
      (ann, "POST", "{run_1}/confirm", `"seed":"a",`, "log_size=9"),
      (ann, "POST", "/redraw", `"seed":"a",`, "log_size=9&sample_size=5"),
      (ann, "GET", "/confidence", "", "log_size=9&{plan}"),
    ]

    for (caller, method, path, others, numbers) in routes {
      for number in numbers.split('&') {
        name = number.cut('=').0
        (low, high) = range_of(name)
        for value in [low - 1, low, high, high + 1] {
          query = numbers.replace(number, "{name}={value}")
          body = "\{{others}\"{query.replace("=", "\":").replace("&", ",\"")}\}"
          reply = if method == "GET" {
            caller.get("{path}?{query}")
          } else {
            caller.call(method, path, body)
          }

          if low <= value <= high {
            // A log's name is taken, or its size would go down, only if the number was read.
            expect reply.status() is 200 | 201
              or reply.text_at("code") is "name_taken" | "log_shrank"
          } else {
            expect is_refused_for(reply, name)
            expect reply.text_at("error").ends_with("must be {low} to {high}")
          }
        }
      }
    }
  })
}

test "a name has 1 to 100 characters, and a seed up to 200, however many bytes they take" {
  with_server(() => {
    (kim, ann) = set_up_log(1000)
    for (length, status) in [(0, 400), (100, 201), (101, 400)] {
      name = "é".repeat(length)
      account = json.object().put("name", name).put("role", "auditor").finish()
      expect admin().post("/accounts", account).status() == status
      expect add_log(kim, 1000, name).status() == status
    }

    expect register(ann, Plan { seed: "é".repeat(200) }).status() == 201
    expect register(ann, Plan { seed: "é".repeat(201) }).status() == 400
  })
}
