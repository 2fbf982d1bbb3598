// Which of a booking's calls are one problem.
import server/scenarios
import ./centers { post_part }
import ./helpers { fields, leg, post, post_call, slow_payments, verdicts, with_center }

with scenarios

test "a booking's calls are chained, and chained again when one is late or corrected" {
  with_center((feed, sue) => {
    post_call(feed, "c3", "ABC123", "refund", :february(11), to: "10:10")
    post_call(feed, "c1", "abc123", "refund", :february(1), to: "10:04")
    expect sue.get("/bookings/abc123/problems").int_at("problems.size") == 2

    post_call(feed, "c2", "ABC123", "voucher", :february(6), to: "10:01")
    problem = sue.get("/calls/c3/problem")
    expect problem.text_at("id") == "c1" and problem.int_at("calls.size") == 3
    expect problem.json_at("minutes") == "15.0" and problem.text_at("status") == "resolved"
    expect problem.text_at("calls.1.id") == "c2"
    expect problem.text_at("calls.1.verdict") == "called_again"
    expect problem.text_at("calls.2.verdict") == "settled"

    post_call(feed, "c2", "XYZ789", "voucher", :february(6), to: "10:01")
    for id in ["c1", "c2", "c3"] { expect sue.get("/calls/{id}/problem").text_at("id") == id }
  })
}

test "a booking's problems are listed in the order that they began, whatever their topics" {
  with_center((feed, sue) => {
    for (id, reason, day) in [("c1", "refund", 20), ("c2", "seat", 2), ("c3", "refund", 1)] {
      post_call(feed, id, "ABC123", reason, :february(day))
    }

    listed = sue.get("/bookings/ABC123/problems")
    expect List.filled_by(listed.int_at("problems.size"), i => listed.text_at("problems.{i}.id"))
      == ["c3", "c2", "c1"]
  })
}

test "a call with no booking has a problem of its own" {
  with_center((feed, sue) => {
    for part in 0..5 { expect post_part(feed, part).status() == 204 }
    problem = sue.get("/calls/c1/problem")
    expect problem.text_at("status") == "untracked" and problem.int_at("calls.size") == 1
  })
}

test "a call that's posted under two ids counts against its agent, until the copy has no booking" {
  with_center((feed, sue) => {
    for id in ["b1", "b2"] { post_call(feed, id, "B", "refund", :october(1)) }
    expect verdicts(sue, "B") == ["b1 called_again, b2 settled"]
    expect sue.get("/calls/b1/problem").json_at("minutes") == "10.0"

    post(feed, "/calls/b2", leg("ann", "red", :october(1)).raw("booking", "null"))
    shown = ["problems", "resolved_first_call", "untracked", "first_call_resolution_percent"]
    expect fields(sue.get("/reports/teams"), "center", shown) == "2 1 1 100.0"
  })
}

test "a payment call doesn't chain calls about something else" {
  with_center(slow_payments, (feed, sue) => {
    post_call(feed, "f1", "f", "refund", :october(1))
    post_call(feed, "f2", "f", "seat", :october(2))
    post_call(feed, "f3", "f", "seat", :october(13))
    expect verdicts(sue, "f") == ["f1 settled", "f2 settled", "f3 settled"]
  })
}
