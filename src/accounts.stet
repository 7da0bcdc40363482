// Logging in and out, and the admin's routes for accounts.
import error
import json { Json }
import server/account { Password }
import server/db { Tx }
import server/http { Anyone, Created, NoLimit, Request, Response, SignedIn, Staff }
import server/members
import server/members_sql
import server/verbs { Verbs }
import ./access { Role }
import ./database

pub fn add_routes(edit router: http.Router<Text>) {
  router.write("POST /logout", log_out)
  router.read("GET /accounts", list_accounts)
  router.read("GET /accounts/:id", show_account)
  router.change("PUT /accounts/:id", set_access)

  // These hash a password, so they get a longer time limit.
  router.with(members.slow, group => {
    group.write("POST /login", log_in)
    group.write("PUT /password", change_password)
    group.write("POST /accounts", add_account)
  })
}

// server/members slows down a guesser itself, so this route needs no limit of its own.
fn log_in(_: Anyone<NoLimit>, request: Request) -> Response {
  login = members.login_in(request, "name")
  members.log_in(request, login, database.accounts, (_, member) => account_reply(member))
}

fn log_out(caller: SignedIn<Text>, request: Request) -> Response {
  members.log_out(request, caller, database.accounts)
}

data PasswordChange is Json { old_password: Password, new_password: Password }

fn change_password(caller: SignedIn<Text>, request: Request, change: PasswordChange) -> Response {
  members.new_password(
    request,
    caller,
    change.old_password,
    change.new_password,
    database.accounts,
    (_, member) => account_reply(member),
  )
}

data Account is Json { id: Text, name: Text, role: Role, is_disabled: Bool = false }
data Accounts is Json { items: List<Account> }

fn account_of(member: members.Member) -> Account {
  role = access.role_with_rank(member.role)
  Account { id: member.id, name: member.name, role, is_disabled: member.disabled }
}

// server/members adds the new session's token to this.
fn account_reply(member: members.Member) -> Response {
  http.json(200, json.encode(account_of(member)))
}

fn list_accounts(_: Staff<Text>) -> Accounts {
  Accounts { items: members_sql.list().items.map(account_of) }
}

// Anyone who's signed in may look up who saved a rule or submitted a procedure.
fn show_account(_: SignedIn<Text>, id: Str) -> Account {
  account_of(error.found(members_sql.get(id)))
}

data NewAccount is Json { name: Text, password: Text, role: Role }

fn add_account(admin: Staff<Text>, new: NewAccount) -> Created<Account> {
  hash = members.hash_password(new.password, database.accounts)
  Created(db.transaction(tx => {
    member = members.add_account(edit tx, new.name, hash, database.accounts)
    members.set_role(
      edit tx,
      member.id,
      new.role.rank(),
      members.as_staff(admin),
      database.accounts,
    )
    Account { id: member.id, name: member.name, role: new.role }
  }))
}

data Access is Json { role: Role, is_disabled: Bool }

// An account is disabled and never removed, since rules and approvals say who made them.
fn set_access(admin: Staff<Text>, edit tx: Tx, id: Str, wanted: Access) {
  permission = access.permission_over(admin, id)
  if wanted.is_disabled {
    members.disable(edit tx, id, permission, database.accounts)
  } else {
    members.enable(edit tx, id, permission, database.accounts)
  }

  members.set_role(edit tx, id, wanted.role.rank(), permission, database.accounts)
}
