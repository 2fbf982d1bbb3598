// Who may do what. Each kind of caller has a type, which a handler takes as its first parameter.
import error
import json { Json }
import server/http { SignedIn }
import server/verbs { NoDatabase }
import ./names { Name }

// What an issued key is for. `code` is the caller's role to the server library. Codes aren't
// ranks, so a supervisor can't post calls, and a phone system can't read figures.
pub table Role | code: Int {
  feed         | 1
  agent        | 2
  supervisor   | 3
}

pub Role is Json

// Admins are named in the setting ADMIN_TOKENS, so no issued key has this code.
pub const admin_code = 4

// No role can pass for another.
claim every role: Role {
  role.code != admin_code and every other: Role { other == role or other.code != role.code }
}

// The id that a key's holder is signed in with.
pub fn holder_id(role: Role, name: Str) -> Text { "{role.name}:{name}" }

fn permit(is_allowed: Bool) {
  if not is_allowed {
    fail error.forbidden("Your key isn't for this.", code: "not_allowed")
  }
}

// Someone who manages keys.
pub check Admin { pub caller: SignedIn<Text> }

pub Admin is verbs.Caller<Text> {
  checks = ["admin"]
  fn admit(take by: SignedIn<Text>, _given: (), edit _tx: NoDatabase) -> Admin {
    claim succeeds == (old by.role == admin_code)

    permit(by.role == admin_code)
    Admin { caller: by }
  }
}

// A phone or booking system.
pub check Feed { pub caller: SignedIn<Text> }

pub Feed is verbs.Caller<Text> {
  checks = ["feed"]
  fn admit(take by: SignedIn<Text>, _given: (), edit _tx: NoDatabase) -> Feed {
    claim succeeds == (old by.role == Role.feed.code)

    permit(by.role == Role.feed.code)
    Feed { caller: by }
  }
}

// Someone who may see every call, and everyone's figures.
pub check Supervisor { caller: SignedIn<Text> }

pub Supervisor is verbs.Caller<Text> {
  checks = ["supervisor"]
  fn admit(take by: SignedIn<Text>, _given: (), edit _tx: NoDatabase) -> Supervisor {
    claim succeeds == (old by.role == Role.supervisor.code)

    permit(by.role == Role.supervisor.code)
    Supervisor { caller: by }
  }
}

// Someone who may see the figures of `agent`, who is the one named in the path.
pub check FiguresOf { pub readonly agent: Name }

pub data AgentInPath { agent: Name }

pub FiguresOf is verbs.Caller<Text> {
  checks = ["that agent or a supervisor"]
  fn admit(take by: SignedIn<Text>, given: AgentInPath, edit _tx: NoDatabase) -> FiguresOf {
    claim succeeds
      == (old by.role == Role.supervisor.code
        or (old by.role == Role.agent.code and old by.id == "agent:{given.agent}"))
    claim if succeeds { result.agent == given.agent }

    is_own = by.role == Role.agent.code and by.id == holder_id(:agent, given.agent)
    permit(is_own or by.role == Role.supervisor.code)
    FiguresOf { agent: given.agent }
  }
}
