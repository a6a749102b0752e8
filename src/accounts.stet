// Signing in, and the designer's routes for contributors. Nobody can sign up uninvited.
import json { Json }
import server/account
import server/auth
import server/http { Anyone, NoLimit, Request, Response, SignedIn, Staff }
import server/members
import server/password_reset
import server/verbs { Verbs }
import ./state { database, designer_role }

pub fn add_routes(edit router: http.Router<Text>) {
  router.read("GET /people", list)
  router.write("POST /people", invite)
  router.write("DELETE /people/:id", remove)
  router.write("POST /logout", log_out)

  // These hash a password, so they get a longer time limit. The library limits their rates.
  router.with(members.slow, group => {
    group.write("POST /join", join)
    group.write("POST /login", log_in)
    group.write("PUT /password", change_password)
  })
}

// Makes the account that the settings name, unless an earlier start did. Staff can remove only
// those with a lower role, so each designer gets a higher one than all before.
pub fn add_designer() {
  highest = database.members().list().items.map(member => member.role).max()
  role = highest.map(it => it + 1) else designer_role
  members.add_admin_from_env("DESIGNER_NAME", "DESIGNER_PASSWORD", database, role)
}

data Person is Json { id: Text, name: Text, is_designer: Bool, has_joined: Bool }
data People is Json { people: List<Person> }

fn person(member: members.Member) -> Person {
  Person {
    id: member.id,
    name: member.name,
    is_designer: member.role >= designer_role,
    has_joined: not member.invited,
  }
}

fn list(_: Staff<Text>) -> People {
  People { people: database.members().list().items.map(person) }
}

data Invitation is Json { name: Text }

// The designer hands the code to the contributor, who chooses a password with it.
fn invite(designer: Staff<Text>, request: Request, invitation: Invitation) -> Response {
  code = auth.new_token()
  response = database.write(request, designer, (_, tx) => {
    permission = members.as_staff(designer)
    member = password_reset.invite_by_hand(edit tx, invitation.name, code, permission, database)
    http.json_of(201, person(member))
  })

  response.with_token("code", code)
}

fn remove(designer: Staff<Text>, request: Request, id: Str) -> Response {
  database.write(request, designer, (_, tx) => {
    members.remove_account(edit tx, id, members.as_staff(designer), database)
    http.empty(204)
  })
}

data Joining is Json { code: Text, password: account.Password }

fn join(_: Anyone<NoLimit>, request: Request, joining: Joining) -> Response {
  password_reset.finish(
    request,
    joining.code,
    joining.password,
    database,
    (_, _) => http.empty(204),
  )
}

fn log_in(_: Anyone<NoLimit>, request: Request) -> Response {
  members.log_in_by_name(request, database)
}

fn log_out(caller: SignedIn<Text>, request: Request) -> Response {
  members.log_out(request, caller, database)
}

data Passwords is Json { old_password: account.Password, new_password: account.Password }

fn change_password(caller: SignedIn<Text>, request: Request, sent: Passwords) -> Response {
  members.new_password(
    request,
    caller,
    sent.old_password,
    sent.new_password,
    database,
    (_, member) => { http.json_of(200, person(member)) },
  )
}
