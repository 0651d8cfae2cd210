// Logging in, and the accounts that an admin makes. Nobody can sign themselves up.
import error
import json { Json }
import server/account
import server/http { Anyone, NoLimit, Request, Response, SignedIn, Staff }
import server/members
import server/verbs { Verbs }
import ./access { Role }
import ./state { database }

pub fn add_routes(edit router: http.Router<Text>) {
  router.write("POST /logout", log_out)
  router.read("GET /accounts", list)
  router.write("PATCH /accounts/:id", update)

  // These hash a password, so they get a longer time limit.
  router.with(members.slow, group => {
    group.write("POST /login", log_in)
    group.write("POST /password", change_password)
    group.write("POST /accounts", create)
  })
}

data AccountReply is Json { id: Text, name: Text, role: Role, disabled: Bool }

fn reply_for(member: members.Member) -> AccountReply {
  role = Role.from_number(member.role) else panic("an account is only given a Role's number")
  AccountReply { id: member.id, name: member.name, role, disabled: member.disabled }
}

// server/members limits the rate of logins itself.
fn log_in(_: Anyone<NoLimit>, request: Request) -> Response {
  login = members.login_in(request, "name")
  members.log_in(request, login, database, (_, member) => http.json_of(200, reply_for(member)))
}

fn log_out(caller: SignedIn<Text>, request: Request) -> Response {
  members.log_out(request, caller, database)
}

data PasswordChange is Json { old_password: account.Password, password: account.Password }

fn change_password(caller: SignedIn<Text>, request: Request, change: PasswordChange) -> Response {
  members.new_password(
    request,
    caller,
    change.old_password,
    change.password,
    database,
    (_, member) => { http.json_of(200, reply_for(member)) },
  )
}

data AccountsReply is Json { items: List<AccountReply> }

// The book names people by their ids, so anyone who reads it may look them up.
fn list(_: SignedIn<Text>) -> AccountsReply {
  AccountsReply { items: database.members().list().items.map(reply_for) }
}

data NewAccount is Json { name: Text, password: Text, role: Role }

fn create(admin: Staff<Text>, request: Request, new: NewAccount) -> Response {
  hash = members.hash_password(new.password, database)
  database.write(request, admin, (_, tx) => {
    id = members.add_account(edit tx, new.name, hash, database).id
    members.set_role(edit tx, id, new.role.number, members.as_staff(admin), database)
    http.json_of(201, reply_for(error.found(tx.members.get(id))))
  })
}

data AccountUpdate is Json { role: Role? = none, disabled: Bool? = none }

// Someone who leaves is disabled and not removed, so that the book still shows who did what.
fn update(admin: Staff<Text>, request: Request, id: Str, wanted: AccountUpdate) -> Response {
  database.write(request, admin, (_, tx) => {
    // So there's always an admin left.
    if id == tx.user_id {
      fail error.forbidden("Another admin has to edit your account.", code: "own_account")
    }

    // `members.as_staff` wouldn't cover other admins, so none could ever be removed.
    permission = members.allowed_by_app()
    if wanted.role is some(role) {
      members.set_role(edit tx, id, role.number, permission, database)
    }

    match wanted.disabled {
      some(true) => members.disable(edit tx, id, permission, database)
      some(false) => members.enable(edit tx, id, permission, database)
      none => {}
    }

    http.json_of(200, reply_for(error.found(tx.members.get(id))))
  })
}
