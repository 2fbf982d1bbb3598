// The routes by which an admin manages keys.
import codec
import json { Json }
import server/auth
import server/http { Request, Response }
import server/verbs { Verbs }
import ./access { Admin, Role }
import ./names { Name }
import ./state { database, IssuedKey }

pub fn add_routes(edit router: http.Router<Text>) { router.write("POST /keys", issue) }

data Holder is Json { role: Role, name: Name }

// A holder has one key, so this ends any that they had before.
fn issue(admin: Admin, request: Request, holder: Holder) -> Response {
  Holder { role, name } = holder
  token = auth.new_token()
  hash = codec.hex(token.hash)
  response = database.write(request, admin.caller, (state, _) => {
    state.keys.put(access.holder_id(role, name), IssuedKey { role, name, hash })
    http.json_of(201, holder)
  })

  response.with_token("key", token)
}
