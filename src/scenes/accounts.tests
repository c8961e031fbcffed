// Accounts and their tokens.
import sql
import server/scenarios { TestClient, anonymous }
import /src/main { with_server, with_upgraded_server }
import ./calls { add_account, admin, with_token }
import ./replies { items_at }

with main

test "only a manager hands out tokens, and a new token ends the last one" {
  with_server(() => {
    ana = add_account("Ana", :operator)
    expect ana.get("/bins").status() == 200 and anonymous().get("/bins").status() == 401
    expect ana.post("/accounts/2/token", "").status() == 403
    expect add_account("Ben", :manager).post("/accounts/2/token", "").status() == 201
    expect ana.get("/bins").status() == 401
  })
}

test "a manager lists the accounts a page at a time, with nothing of their tokens" {
  with_server(() => {
    (ana, ben) = (add_account("Ana", :operator), add_account("Ben", :manager))
    first_two = `{"id":1,"name":"admin","role":"manager"},{"id":2,"name":"Ana","role":"operator"}`
    third = `{"id":3,"name":"Ben","role":"manager"}`
    expect ben.get("/accounts").json_at("items") == "[{first_two},{third}]"

    page = admin().get("/accounts?limit=2")
    expect page.json_at("items") == "[{first_two}]"
    expect admin().get("/accounts?limit=2&after={page.text_at("next")}").json_at("items")
      == "[{third}]"
    expect ana.get("/accounts").status() == 403 and anonymous().get("/accounts").status() == 401
  })
}

test "a new token for each listed account shuts out a manager who had issued others" {
  with_server(() => {
    ben = add_account("Ben", :manager)
    _ = add_account("Ana", :operator)
    spare = ben.post("/accounts", `{"name":"Spare","role":"manager"}`).int_at("id")
    kept =
      [3, spare].map(id => with_token("Ben", ben.post("/accounts/{id}/token", "").text_at("token")))

    listed = admin().get("/accounts")
    for id in items_at(listed, "items", path => listed.int_at("{path}.id")) {
      if id != 1 {
        expect admin().post("/accounts/{id}/token", "").status() == 201
      }
    }

    for client in [ben, kept[0], kept[1]] { expect client.get("/bins").status() == 401 }
  })
}

test "the admin's account isn't given a token, since that couldn't end ADMIN_TOKEN" {
  with_server(() => {
    expect admin().post("/accounts/1/token", "").status() == 409
    expect admin().get("/recalls").status() == 200
  })
}

test "an upgrade ends a token that was stored for the admin, and no other" {
  inserts: List<Sql> = [
    "update account set token_hash = sha256('for-admin')",
    "insert into account (name, role, token_hash) values ('bo', 'manager', sha256('for-bo'))",
  ]

  // The first 17 steps are those from before that was refused.
  with_upgraded_server(steps: 17, inserts, () => {
    expect with_token("old admin", "for-admin").get("/bins").status() == 401
    expect with_token("bo", "for-bo").get("/bins").status() == 200
  })
}

// The admin, a manager and an operator, in order of their accounts.
type Holder = Int where 0 <= it <= 2

test "each account has one token that works, whoever asks for new ones" (
  requests: [(Holder, Holder); 6],
) {
  with_server(() => {
    var current = [admin(), add_account("Ben", :manager), add_account("Ana", :operator)]
    var ended = List<TestClient>()
    for (asker, holder) in requests {
      reply = current[asker].post("/accounts/{holder + 1}/token", "")
      if reply.status() == 201 {
        ended.push(replace(edit current[holder], with_token("next", reply.text_at("token"))))
      }

      for client in current { expect client.get("/bins").status() == 200 }
      for client in ended { expect client.get("/bins").status() == 401 }
    }
  })
}
