// The accounts of those who work in the office.
import json { Json }
import server/http { Anyone, NoLimit, Request, Response }
import server/members
import server/verbs { Verbs }
import ./access { Role, accounts }

pub fn add_routes(edit router: http.Router<Text>) {
  router.with(members.slow, group => group.write("POST /login", log_in))
}

data Account is Json { id: Text, name: Text, role: Role }

fn account_of(member: members.Member) -> Account {
  role = Role.all.first_where(each => each.rank == member.role) else panic("an unknown rank")
  Account { id: member.id, name: member.name, role }
}

// The library slows down a guesser, so the route has no limit of its own.
fn log_in(_: Anyone<NoLimit>, request: Request) -> Response {
  members.log_in(request, members.login_in(request, "name"), accounts, (_, member) => {
    http.json(200, json.encode(account_of(member)))
  })
}
