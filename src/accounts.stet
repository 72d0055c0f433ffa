// Accounts. Nobody joins by themselves, since a seller can take the marketplace's few slots and
// publish deals in its name.
import error
import json { Json }
import server/account
import server/http { Anyone, NoLimit, Request, Response, SignedIn, Staff }
import server/members
import server/verbs { Verbs }
import ./access
import ./state { database, State }
import ./writes { NoBody }

pub fn add_routes(edit router: http.Router<Text>) {
  router.write("POST /logout", log_out)
  router.write("DELETE /sellers/:name", remove_seller)
  database.background(edit router, operator => {
    // allow(slow-guard): it's one lookup for each batch, to be sure that the seller was removed.
    members.clean_up_removed(operator, database, State.remove_seller_batch)
  })

  // These hash a password, so they get a longer time limit.
  router.with(members.slow, group => {
    group.write("POST /sellers", add_seller)
    group.write("PUT /sellers/:name/password", reset_password)
    group.write("POST /login", log_in)
    group.write("PUT /password", change_password)
  })
}

data NewSeller is Json { name: Text, password: Text }
data SellerView is Json { id: Text, name: Text }

fn add_seller(caller: Staff<Text>, request: Request, new: NewSeller) -> Response {
  password = members.hash_password(new.password, database)
  database.write(request, caller, (_, tx) => {
    seller = members.add_account(edit tx, new.name, password, database)
    http.json_of(201, SellerView { id: seller.id, name: seller.name })
  })
}

data PasswordReset is Json { password: Text }

// It ends the seller's sessions. Staff can only do this to a lower role, so not to themselves.
fn reset_password(
  caller: Staff<Text>,
  request: Request,
  name: Str,
  reset: PasswordReset,
) -> Response {
  password = members.hash_password(reset.password, database)
  database.write(request, caller, (_, tx) => {
    seller = access.seller_named(tx.members, name)
    members.set_password(edit tx, seller.id, password, members.as_staff(caller), database)
    http.empty(204)
  })
}

fn remove_seller(caller: Staff<Text>, request: Request, name: Str, _: NoBody) -> Response {
  database.write(request, caller, (_, tx) => {
    seller = access.seller_named(tx.members, name)
    members.remove_account(edit tx, seller.id, members.as_staff(caller), database)
    http.empty(204)
  })
}

// server/members limits this itself.
fn log_in(_: Anyone<NoLimit>, request: Request) -> Response {
  // This reads a form too, and skips any field that it doesn't know.
  login = members.login_in(request, "name")
  if writes.body_has(request, "dry_run") or writes.body_has(request, "hours") {
    fail error.bad_request("Signing in takes no dry_run or hours.")
  }

  members.log_in(request, login, database, (_, member) => member.to_response())
}

fn log_out(caller: SignedIn<Text>, request: Request, _: NoBody) -> Response {
  members.log_out(request, caller, database)
}

data PasswordChange is Json { password: account.Password, new_password: account.Password }

fn change_password(caller: SignedIn<Text>, request: Request, change: PasswordChange) -> Response {
  members.new_password(
    request,
    caller,
    change.password,
    change.new_password,
    database,
    (_, member) => { member.to_response() },
  )
}
