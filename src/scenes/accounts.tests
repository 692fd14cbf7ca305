// Accounts, and their tokens.
import sql
import tasks
import server/db { Schema }
import server/scenarios { Reply, TestClient }
import server/test_db
import /src/database
import /src/main { with_server, with_server_on }
import ./support/reads { is_already_done, refusal }
import ./support/requests {
  add_admin, add_clerk, add_site, add_technician, admin, send_across, with_token,
}

with main

test "a technician belongs to a site that exists" {
  with_server(() => {
    expect admin().post("/accounts", `{"name":"Ann","role":"technician"}`).status() == 400
    expect admin().post("/accounts", `{"name":"Ann","role":"depot","site":"akl"}`).status() == 400
    reply = admin().post("/accounts", `{"name":"Ann","role":"technician","site":"akl"}`)
    expect reply.text_at("code") == "unknown_site"
  })
}

test "only an admin hands out tokens, and a token ends when it's replaced or revoked" {
  with_server(() => {
    add_site("akl")
    (clerk, technician) = (add_clerk(), add_technician("akl"))
    expect clerk.get("/sites").int_at("items.size") == 1
    expect clerk.post("/accounts/3/token", "").status() == 403
    expect technician.get("/accounts").status() == 403
    expect admin().get("/accounts").text_at("items.2.site") == "akl"

    expect admin().post("/accounts/2/token", "").status() == 201
    expect admin().delete("/accounts/3/token").status() == 204
    expect clerk.get("/sites").status() == 401 and technician.get("/sites").status() == 401
  })
}

fn ask_for_token(key: Str) -> Reply {
  admin().with_header("idempotency-key", key).post("/accounts/2/token", "")
}

fn token_works(issued: Reply) -> Bool {
  status = with_token("holder", issued.text_at("token")).get("/sites").status()
  expect status is 200 | 401
  status == 200
}

test "a request for a token that's repeated with its key changes nothing" {
  with_server(() => {
    _ = add_clerk()
    first = ask_for_token("k")
    expect first.status() == 201 and is_already_done(ask_for_token("k")) and token_works(first)
    second = ask_for_token("k2")
    expect second.status() == 201 and token_works(second) and not token_works(first)

    expect admin().delete("/accounts/2/token").status() == 204
    for key in ["k", "k2"] { expect is_already_done(ask_for_token(key)) }
    expect not token_works(first) and not token_works(second)

    unkeyed = List.filled_by(2, _ => admin().post("/accounts/2/token", ""))
    expect unkeyed.all(reply => reply.status() == 201)
    expect unkeyed.map(reply => token_works(reply)) == [false, true]
  })
}

test "a request for a token that's sent three times at once with one key makes one token" {
  with_server(() => {
    _ = add_clerk()
    replies = tasks.map_index(3, _ => ask_for_token("k"))
    expect replies.count(reply => is_already_done(reply)) == 2
    expect replies.any(reply => reply.status() == 201 and token_works(reply))
  })
}

test "the first admin's token is a setting, so a request to end it is refused" {
  with_server(() => {
    for reply in [admin().delete("/accounts/1/token"), admin().post("/accounts/1/token", "")] {
      expect reply.status() == 409 and reply.text_at("code") == "token_is_a_setting"
    }

    expect admin().get("/accounts").status() == 200
  })
}

test "the first admin has no second token, even if an older build stored one" {
  store_token: Sql = "update account set token_hash = sha256('a second token') where id = 1"
  through_accounts = database.Migrations.steps[..4]
  with_server_on(through_accounts, [store_token], () => {
    expect with_token("old", "a second token").get("/sites").status() == 401
    expect refusal(store_token).contains("first_admin_has_no_stored_token")
  })
}

type AccountId = Int where 1 <= it <= 4
type TokenChange = replace(AccountId) | revoke(AccountId)
type TokenChanges = List<TokenChange> where it.size <= 8

test "a token works until the service says that it has ended, and no longer" (
  changes: TokenChanges,
) {
  set_time_limit(5m)
  with_server(() => {
    add_site("akl")
    var live = Map.of_pairs([(1, admin()), (2, add_admin()), (3, add_clerk())])
    live[4] = add_technician("akl")
    var ended = List<TestClient>()

    for change in changes {
      (id, reply) = match change {
        :replace(id) => (id, admin().post("/accounts/{id}/token", ""))
        :revoke(id) => (id, admin().delete("/accounts/{id}/token"))
      }

      is_done = reply.status() < 300
      expect is_done or id == 1
      if is_done {
        if live.swap_remove(id) is some(client) { ended.push(client) }
        if change is :replace(_) { live[id] = with_token("new", reply.text_at("token")) }
      }

      for _, client in live { expect client.get("/sites").status() == 200 }
      for client in ended { expect client.get("/sites").status() == 401 }
    }
  })
}

test "a dismissed admin can't get a new token by a request that they began earlier" {
  with_server(() => {
    reply = send_across(add_admin(), ("POST", "/accounts/2/token", "\{}"), () => {
      expect admin().delete("/accounts/2/token").status() == 204
    })

    expect reply.status() == 401
    expect test_db.rows("select id from account where token_hash is not null").is_empty()
  })
}
