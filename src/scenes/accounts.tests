// Accounts, and replacing their tokens.
import keys
import tasks
import server/scenarios { Reply, TestClient, anonymous, fill_in_path, served_routes, wait }
import ../access { Role }
import ../main { server_keys, with_server }
import ./helpers { add_account, add_log, admin, with_token }

with scenarios
with Keys, keys.KeyChecks = server_keys()

test "only staff hand out tokens, and a new token ends the last one" {
  with_server(() => {
    kim = add_account("kim", :keeper)
    expect add_log(kim, 0).status() == 201 and add_log(anonymous(), 0).status() == 401
    expect kim.post("/accounts/2/token", "").status() == 403
    expect admin().post("/accounts/2/token", "").status() == 201
    expect add_log(kim, 0, "other").status() == 401
  })
}

// Replaces the token of account 2, which is the caller's, while their request is still arriving.
// Returns the reply to that request, and a client with the new token.
fn call_as_token_ends(caller: TestClient, method: Str, path: Str) -> (Reply, TestClient) {
  (late, replaced) = tasks.all(
    () => caller.with_slow_body(1s).call(method, path, "\{\}"),
    () => {
      wait(200ms)
      admin().post("/accounts/2/token", "")
    },
  )

  (late, with_token("owner", replaced.text_at("token")))
}

test "a token that's replaced while its request is arriving can't get itself a new one" {
  with_server(() => {
    (late, owner) = call_as_token_ends(add_account("sam", :staff), "POST", "/accounts/2/token")
    expect late.status() == 401 and owner.get("/audits").status() == 200
  })
}

test "a token can't outlast its replacement by racing it" {
  admins_turn = each(0..3)
  with_server(() => {
    thief = add_account("sam", :staff)
    replies = tasks.map_index(3, turn => {
      caller = if turn == admins_turn { admin() } else { thief }
      caller.post("/accounts/2/token", "")
    })

    expect with_token("owner", replies[admins_turn].text_at("token")).get("/audits").status() == 200
  })
}

// This finds each route by itself. Staff are never refused for their role, which would come first.
test "every route refuses a token that was replaced while its request was arriving" {
  with_server(() => {
    var sam = add_account("sam", :staff), not_refused = List<Text>()
    for (method, pattern) in served_routes() {
      (late, owner) = call_as_token_ends(sam, method, fill_in_path(pattern, ["1"])[0])
      if late.status() != 401 { not_refused.push("{method} {pattern}") }
      sam = owner
    }

    expect not_refused == ["GET /healthz"]
  })
}

test "the admin's token isn't said to be replaced, since it would go on working" {
  with_server(() => {
    expect admin().post("/accounts/1/token", "").status() == 409
    expect admin().get("/audits").status() == 200
  })
}

type AccountIndex = Int where 0 <= it < 4
type Replacements = List<(AccountIndex, AccountIndex)> where it.size <= 6

// In each step, one account asks for a new token for another, or for itself.
test "an account's only working token is the last that it was given" (steps: Replacements) {
  with_server(() => {
    var current = [admin()] + Role.all.map(role => add_account(role.name, role))
    var ended = List<TestClient>()
    for (asker, account) in steps {
      reply = current[asker].post("/accounts/{account + 1}/token", "")
      if reply.status() == 201 {
        given = with_token("account {account + 1}", reply.text_at("token"))
        ended.push(replace(edit current[account], given))
      }

      for client in current { expect client.get("/logs").status() == 200 }
      for client in ended { expect client.get("/logs").status() == 401 }
    }
  })
}
