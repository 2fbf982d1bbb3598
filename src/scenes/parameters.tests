// How the query of a report or a list is read.
import server/scenarios { anonymous }
import ../names { Name }
import ./helpers { expect_refused, leg, post, with_center, with_key, with_server }

with scenarios

test "a team's name is decoded from the query" {
  with_center((feed, sue) => {
    post(feed, "/calls/c1", leg("ann", "é & a+b=c?", :november(2)))
    for query in ["team=%C3%A9+%26+a%2Bb%3Dc%3F", "&t%65am=%c3%a9%20%26%20a%2bb=c?&"] {
      expect sue.get("/reports/agents?{query}").int_at("agents.size") == 1
    }
  })
}

test "an unknown or repeated parameter, or a bad value, is refused by name" {
  with_server(() => {
    sue = with_key("supervisor", "sue")
    for (query, parameter) in [
      ("taem=red", "taem"),
      ("Team=red", "Team"),
      ("team=red&team=blue", "team"),
      ("team=red&t%65am=red", "team"),
      ("team=", "team"),
      ("team", "team"),
      ("team=%ff", "team"),
      ("from=2026-02-30", "from"),
      ("to=", "to"),
      ("from=2026-11-02&to=2026-11-01", "to"),
      ("verdict=open", "verdict"),
      ("agent=a/b", "agent"),
      ("reason=weather", "reason"),
      ("outcome=", "outcome"),
      ("first=yes", "first"),
      ("after_disruption=1", "after_disruption"),
      ("handed_over=TRUE", "handed_over"),
      ("rang_again", "rang_again"),
      ("limit=0", "limit"),
      ("limit=501", "limit"),
      ("after=nonsense", "after"),
      ("after=", "after"),
    ] {
      for name in ["agents", "calls", "agents/ann/calls"] {
        expect_refused(sue.get("/reports/{name}?{query}"), parameter)
      }
    }

    expect_refused(sue.get("/reports/agents?team={"x".repeat(129)}"), "team")
    expect_refused(sue.get("/reports/agents?verdict=settled"), "verdict")
    expect_refused(sue.get("/reports/agents/ann/calls?agent=bo"), "agent")
  })
}

test "a report that only takes a period refuses any other filter, once its caller is allowed" {
  with_server(() => {
    (sue, ann) = (with_key("supervisor", "sue"), with_key("agent", "ann"))
    expect_refused(sue.get("/reports/teams?form=2027-01-01"), "form")
    expect_refused(sue.get("/reports/answers?team=blue"), "team")
    expect_refused(sue.get("/reports/agents/ann?from=2026-10-01&limit=5"), "limit")
    expect_refused(ann.get("/reports/agents/ann?form=2027-01-01"), "form")
    for name in ["teams", "answers", "agents/bo"] {
      expect sue.get("/reports/{name}").status() == 200
      expect sue.get("/reports/{name}?from=2026-10-01&to=2026-10-31").status() == 200
      expect ann.get("/reports/{name}?form=2027-01-01").status() == 403
      expect anonymous().get("/reports/{name}?form=2027-01-01").status() == 401
    }
  })
}

const list_parameters = "from to team reason outcome verdict first after_disruption handed_over "
  + "rang_again after limit"

// Each report, and the parameters that README.md gives it.
const report_parameters: List<(Text, Text)> = [
  ("teams", "from to"),
  ("answers", "from to"),
  ("agents", "from to team"),
  ("agents/ann", "from to"),
  ("agents/ann/calls", list_parameters),
  ("calls", "{list_parameters} agent"),
]

test "no report ignores a parameter, whether it's another report's or is made up" (
  made_up: Name,
  value: Text,
  period: (Bool, Bool),
) {
  before = if period.0 { "from=2026-10-01&" } else { "" }
  after = if period.1 { "&to=2026-10-31" } else { "" }
  with_server(() => {
    sue = with_key("supervisor", "sue")
    for (report, known) in report_parameters {
      for name in "{list_parameters} agent {made_up}".words() {
        if known.words().has(name) { continue }
        query = "{before}{name}={value.percent_encode()}{after}"
        expect_refused(sue.get("/reports/{report}?{query}"), name)
      }
    }
  })
}
