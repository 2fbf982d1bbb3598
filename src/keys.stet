// Signing in, and the routes by which an admin manages keys.
import codec
import error
import json { Json }
import server/auth
import server/config
import server/http { Request, Response }
import server/verbs { Verbs }
import ./access { Admin, Role }
import ./names { Name }
import ./state { database, IssuedKey }

pub fn add_routes(edit router: http.Router<Text>) {
  router.write("POST /keys", issue)
  router.read("GET /keys", list)
  router.write("DELETE /keys/:role/:name", revoke)
}

pub fn sign_in(admins: config.Tokens, request: http.SignInRequest) -> auth.SignIn<Text> {
  if auth.verify_token(request.bearer(), admins) is some(proof) {
    return auth.by_proof(proof, access.admin_code)
  }

  auth.by_hash(request.bearer(), hash => {
    (holder, key) = database.state().keys.find(it => it.hash, codec.hex(hash)) else return :unknown
    :found(holder, key.role.code)
  })
}

data Holder is Json { role: Role, name: Name }

// A holder has one key, so this ends any that they had before.
fn issue(admin: Admin, request: Request, holder: Holder) -> Response {
  Holder { role, name } = holder
  token = auth.new_token()
  hash = codec.hex(token.hash)
  response = database.write(request, admin.caller, (state, _) => {
    state.keys.put(access.holder_id(role, name), IssuedKey { role, name, hash })
    http.json_of(201, holder)
  })

  response.with_token("key", token)
}

data Holders is Json { keys: List<Holder> }

fn list(_: Admin, request: Request) -> Holders {
  database.read(request, state => {
    Holders {
      keys: state.keys.all().values().map(key => Holder { role: key.role, name: key.name }),
    }
  })
}

fn revoke(admin: Admin, request: Request, role: Role, name: Name) -> Response {
  holder = access.holder_id(role, name)
  database.write(request, admin.caller, (state, _) => {
    if not state.keys.has(holder) { fail error.not_found() }
    state.keys.remove(holder)
    http.empty(204)
  })
}
