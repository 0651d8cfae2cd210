import tasks
import server/scenarios { TestClient, anonymous }
import ./scene { expect_refused, hire, logged_in, new_account, north, try_login, with_server }

fn account_path(client: TestClient, name: Str) -> Text {
  accounts = client.get("/accounts")
  for at in 0..accounts.int_at("items.size") {
    if accounts.text_at("items.{at}.name") == name {
      return "/accounts/{accounts.text_at("items.{at}.id")}"
    }
  }

  panic("nobody has that name")
}

test "only an admin makes accounts, and only a senior enters a substation" with scenarios {
  with_server(() => {
    (tom, eve, sam) = (hire("tom", :technician), hire("eve", :engineer), hire("sam", :senior))
    tom_id = tom.get("/accounts").text_at("items.1.id")
    for person in [tom, eve, sam] {
      expect person.post("/accounts", new_account("mal", :technician)).status() == 403
      expect person.patch("/accounts/{tom_id}", `{"role":"engineer"}`).status() == 403
    }

    for person in [tom, eve, logged_in("ada")] {
      expect person.post("/substations", north).status() == 403
    }

    expect anonymous().post("/substations", north).status() == 401
  })
}

test "a new role, or a disabled account, applies at once" with scenarios {
  with_server(() => {
    (ada, eve) = (logged_in("ada"), hire("eve", :engineer))
    path = "/accounts/{try_login("eve", "eve password").text_at("id")}"
    expect ada.patch(path, `{"role":"senior"}`).text_at("role") == "senior"
    expect eve.post("/substations", north).status() == 201

    expect ada.patch(path, `{"disabled":true}`).status() == 200
    expect eve.get("/accounts").status() == 401
    expect try_login("eve", "eve password").status() == 403

    expect ada.patch(path, `{"disabled":false}`).status() == 200
    expect try_login("eve", "eve password").status() == 200
  })
}

test "someone can replace the password that the admin gave them" with scenarios {
  with_server(() => {
    change = `{"old_password":"eve password","password":"only mine now"}`
    expect hire("eve", :engineer).post("/password", change).status() == 200
    expect try_login("eve", "eve password").status() == 401
    expect try_login("eve", "only mine now").status() == 200
  })
}

test "an admin who leaves can be disabled" with scenarios {
  with_server(() => {
    (ada, bob) = (logged_in("ada"), hire("bob", :admin))
    expect bob.patch(account_path(bob, "ada"), `{"disabled":true}`).status() == 200
    expect ada.post("/accounts", new_account("mal", :senior)).status() == 401
  })
}

test "an admin can give anyone else any role, or disable them" with scenarios {
  (had, given) = (each(Role.all), each(Role.all))
  with_server(() => {
    (ada, bob) = (logged_in("ada"), hire("bob", had))
    path = account_path(ada, "bob")
    expect ada.patch(path, json.object().put("role", given).finish()).text_at("role") == given.name
    expect bob.post("/accounts", new_account("mal", :senior)).status()
      == if given is :admin { 201 } else { 403 }

    expect ada.patch(path, `{"disabled":true}`).status() == 200
    expect bob.get("/accounts").status() == 401
    expect ada.patch(path, `{"disabled":false}`).status() == 200
    expect try_login("bob", "bob password").text_at("role") == given.name
  })
}

// The two ways to stop being an admin.
fn loss_of_admin() -> Str { each(`{"disabled":true}`, `{"role":"senior"}`) }

test "an admin can't lock themselves out" with scenarios {
  edit_sent = loss_of_admin()
  with_server(() => {
    ada = logged_in("ada")
    expect ada.patch(account_path(ada, "ada"), edit_sent).status() == 403
    expect ada.post("/accounts", new_account("tom", :technician)).status() == 201
  })
}

test "of two admins who remove each other at once, just one is left" with scenarios {
  edit_sent = loss_of_admin()
  with_server(() => {
    admins = [logged_in("ada"), hire("bob", :admin)]
    others = ["bob", "ada"].map(name => account_path(admins[0], name))
    statuses = simulate(only: [], () => {
      tasks.map_index(2, i => admins[i].patch(others[i], edit_sent).status())
    })

    expect statuses.count(status => status == 200) == 1
    for i, admin in admins {
      is_left = admin.post("/accounts", new_account("tom{i}", :technician)).status() == 201
      expect is_left == (statuses[i] == 200)
    }
  })
}

test "a repeated request for an account is refused, and makes no second one" with scenarios {
  with_server(() => {
    ada = logged_in("ada")
    keyed = ada.with_header("idempotency-key", "k")
    expect keyed.post("/accounts", new_account("tom", :technician)).status() == 201
    again = keyed.post("/accounts", new_account("tom", :technician))
    expect_refused(again, 409, "already_done")
    expect ada.get("/accounts").body.count(`"name":"tom"`) == 1
  })
}
