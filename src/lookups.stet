// The routes by which a supervisor looks at single calls.
import error
import json { Json }
import server/http { Request }
import server/verbs { Verbs }
import ./access { Supervisor }
import ./calls { Leg }
import ./names { Name }
import ./state { database }

pub fn add_routes(edit router: http.Router<Text>) { router.read("GET /calls/:id", show_call) }

data CallView { id: Name, booking: Text?, legs: List<Leg> }
CallView is Json { writes_null = true }

fn show_call(_: Supervisor, request: Request, id: Name) -> CallView {
  database.read(request, state => {
    posted = error.found(state.calls.get(id))
    CallView { id, booking: posted.booking.map(it => Text(it)), legs: [posted.first_leg] }
  })
}
