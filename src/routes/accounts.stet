// Logging in and out, and the staff's accounts. Nobody signs up by themselves.
import json { Json }
import server/account
import server/http { Anyone, NoLimit, Request, Response }
import server/members
import server/verbs { Verbs }
import /src/access { Owner, Worker }
import /src/state { database }

pub fn add_routes(edit router: http.Router<Text>) {
  router.write("POST /logout", log_out)
  router.read("GET /staff", list_staff)
  router.write("DELETE /staff/:id", remove_staff)

  // These hash a password, so they get a longer time limit.
  router.with(members.slow, group => {
    group.write("POST /login", log_in)
    group.write("POST /password", change_password)
    group.with(http.Options { sensitive: true }, inner => inner.write("POST /staff", add_staff))
  })
}

// server/members limits this route itself.
fn log_in(_: Anyone<NoLimit>, request: Request) -> Response {
  members.log_in_by_name(request, database)
}

fn log_out(caller: Worker, request: Request) -> Response {
  members.log_out(request, caller, database)
}

data NewPassword is Json { old_password: account.Password, new_password: account.Password }

fn change_password(caller: Worker, request: Request, sent: NewPassword) -> Response {
  members.new_password(
    request,
    caller,
    sent.old_password,
    sent.new_password,
    database,
    (_, member) => member.to_response(),
  )
}

data StaffList is Json { staff: List<members.Member> }

fn list_staff(_: Owner) -> StaffList {
  StaffList {
    staff: database.members().list().items.filter(member => member.role < access.owner_role),
  }
}

data NewStaff is Json { name: Text, password: Text }

fn add_staff(caller: Owner, request: Request, new: NewStaff) -> Response {
  hash = members.hash_password(new.password, database)
  database.write(request, caller, (_, tx) => {
    members.add_account(edit tx, new.name, hash, database).to_member().to_response(201)
  })
}

fn remove_staff(caller: Owner, request: Request, id: Str) -> Response {
  database.write(request, caller, (_, tx) => {
    members.remove_account(edit tx, id, members.as_staff(caller), database)
    http.empty(204)
  })
}
