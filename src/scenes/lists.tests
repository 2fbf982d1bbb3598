// The lists of calls, with their filters and pages.
import tasks
import server/scenarios { power_loss, start }
import ./centers { load_three_agents }
import ./helpers { fields, ids, ids_on_all_pages, leg, post, post_call, with_center, with_key }

with scenarios

test "the period's calls are listed newest first, each with what came of it" {
  with_center((feed, sue) => {
    load_three_agents(feed)
    listed = sue.get("/reports/calls")
    expect listed.int_at("total") == 9 and listed.json_at("next") == "null"
    expect ids(listed) == "f1 a3 c2 e1 a2 c1 d1 a1 b1"
    expect listed.json_at("calls.4")
      == `{"id":"a2","booking":"A",`
        + `"started_at":"2026-11-04T10:00:00.000Z","agent":"bo","team":"blue","reason":"voucher",`
        + `"outcome":"told_to_wait","minutes":5.0,"verdict":"called_again","first":false,`
        + `"after_disruption":false,"handed_over":false,"rang_again":true,"problem":"a1",`
        + `"minutes_with_later_calls":10.0,"next_call":{"id":"a3",`
        + `"started_at":"2026-11-06T10:00:00.000Z","agent":"ann","reason":"refund"}}`
    expect fields(listed, "calls.5", ["verdict", "rang_again", "next_call"])
      == `"settled" false null`
    expect fields(listed, "calls.3", ["agent", "team", "minutes"]) == `"bo" "blue" 15.0`
    expect fields(listed, "calls.6", [
      "verdict", "first", "problem", "booking", "reason", "outcome",
    ]) == `"untracked" true "d1" null null null`
  })
}

test "filters and periods choose rows, and don't change what a row says" {
  with_center((feed, sue) => {
    load_three_agents(feed)
    for (query, wanted) in [
      ("team=red&first=true", "c1 d1 a1 b1"),
      ("outcome=told_to_wait&verdict=called_again", "a2 a1"),
      ("after_disruption=true", "c2"),
      ("handed_over=true", "e1"),
      ("reason=none", "d1"),
      ("outcome=none", "d1"),
      ("reason=voucher", "a2"),
      ("agent=ann", "f1 a3 c1 d1 a1"),
      ("agent=di", ""),
      ("first=false&rang_again=false", "a3"),
      ("team=blue&after_disruption=false&handed_over=false", "f1 a2"),
    ] {
      listed = sue.get("/reports/calls?{query}")
      expect ids(listed) == wanted and listed.int_at("total") == wanted.words().count()
    }

    expect fields(sue.get("/reports/teams"), "teams.1", ["team", "problems"]) == `"red" 4`
    expect sue.get("/reports/calls?team=green").body == `{"total":0,"calls":[],"next":null}`
    expect sue.get("/reports/calls?agent=bo&from=2026-11-04&to=2026-11-04").json_at("calls")
      == "[{sue.get("/reports/calls").json_at("calls.4")}]"
  })
}

test "a customer who rang again shows at once, while the verdict is pending" {
  with_center((feed, sue) => {
    load_three_agents(feed)
    for (id, agent, hour) in [("g1", "ann", 7), ("g2", "cy", 8)] {
      post_call(feed, id, "G", "seat", :march(1), "0{hour}:00", "0{hour}:05", agent)
    }

    listed = sue.get("/reports/calls?verdict=pending&rang_again=true")
    expect ids(listed) == "g1" and listed.text_at("calls.0.next_call.id") == "g2"

    ann = with_key("agent", "ann")
    expect ids(ann.get("/reports/agents/ann/calls?verdict=pending&rang_again=true")) == "g1"
  })
}

test "paging goes on from where it was, after a correction, new posts and a restart" {
  with_center((feed, sue) => {
    load_three_agents(feed)
    var page = sue.get("/reports/calls?limit=3")
    expect ids(page) == "f1 a3 c2" and page.int_at("total") == 9

    post(feed, "/calls/c2", leg("bo", "blue", :november(9)))
    post(feed, "/calls/z", leg("ann", "red", :november(8)))
    post(feed, "/calls/y", leg("ann", "red", :november(1)))

    power_loss()
    start([])
    for wanted in ["e1 a2 c1", "d1 a1 b1", "y"] {
      page = sue.get("/reports/calls?limit=3&after={page.text_at("next")}")
      expect ids(page) == wanted and page.int_at("total") == 11
    }

    expect page.json_at("next") == "null"
    expect sue.get("/reports/calls?limit=11").json_at("next") == "null"
  })
}

test "paging neither skips nor repeats a call while others are being posted" {
  with_center((feed, sue) => {
    load_three_agents(feed)
    (shown, _) = simulate(
      only: [],
      () => tasks.all(
        () => ids_on_all_pages(sue, "/reports/calls?limit=2"),
        () => for day in 2..8 {
          post(feed, "/calls/b{day}", leg("di", "red", :november(day)))
        },
      ),
    )

    expect Set.of(shown).size == shown.size
    expect shown.filter(id => id == "b1" or not id.starts_with("b")).join(" ")
      == "f1 a3 c2 e1 a2 c1 d1 a1 b1"
  })
}

test "paging tells apart calls that began a microsecond apart" {
  with_center((feed, sue) => {
    for (id, micros) in [("a", 1), ("B", 2), ("a@b", 2), ("c", 3)] {
      call = leg("ann", "red", :november(2), "10:00:00.00000{micros}", "10:05")
      post(feed, "/calls/{id}", call)
    }

    expect ids_on_all_pages(sue, "/reports/calls?limit=1") == ["c", "B", "a@b", "a"]
  })
}
