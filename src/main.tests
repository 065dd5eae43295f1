// These tests run the real server beside an empty database, on a simulated network and clock. The
// clock starts on 2027-03-01, just after 09:00.
import sql
import tasks
import server/db { Schema }
import server/scenarios { Reply, TestClient, anonymous, becomes_true, set_peer }
import server/test_db
import ./tests/helpers {
  accept, add_account, add_publisher, analyst, anns_sale, conflict, decide, decision, decline,
  exchanged, expect_refused, fields, item, tamper, ten_percent, three_orders, three_paid_orders,
  units_of,
}
import ./tests/races
import ./tests/season

with scenarios
with Keys, KeyChecks = helpers.fake_keys()

pub fn with_server(scene: fn()) { test_db.run(main, database.Migrations.steps, scene) }

// An early build had just this many migrations, the last of which is create_query.
const oldest_step_count = 15

// Starts the server on a database in which that build has saved `rows`.
pub fn after_upgrade(rows: sql.Sql, scene: fn()) {
  test_db.run(main, database.Migrations.steps[..oldest_step_count], inserts: [rows], scene)
}

// ## The rules as a whole

test "over a random season, statements and reports agree with a plain model" {
  set_time_limit(5m)
  seed = each(0..12)
  with_server(() => season.play(u64(seed)))
}

test "every true report is taken, in whatever order the reports arrive" {
  set_time_limit(5m)
  seed = each(0..6)
  with_server(() => season.play_stories(u64(seed), season.true_story))
}

test "every true report is taken, even if replacements share reports with other units" {
  set_time_limit(5m)
  seed = each(0..6)
  with_server(() => season.play_stories(u64(seed), season.tangled_story))
}

test "nothing is payable while the reports show that it's waiting, in whatever order they arrive" {
  set_time_limit(5m)
  seed = each(0..6)
  with_server(() => season.play_doubtful_stories(u64(seed)))
}

test "when reports arrive between closes, recoveries have the causes that a plain model gives" {
  set_time_limit(5m)
  seed = each(0..6)
  with_server(() => season.play_late_stories(u64(seed)))
}

test "a return and a missing order that race with a close are each counted once" {
  set_time_limit(5m)
  with_server(() => {
    (ann, shop) = anns_sale("2026-10", 5, 200)
    shop.sell("2", none, "2026-10", 1, 100)
    query = ann.ask("2").int_at("id")
    statuses = simulate(only: [], () => tasks.map_index(3, i => match i {
      0 => ann.close("2026-11").status()
      1 => shop.refund("1", "2026-11-20", 1).status()
      else => accept(query).status()
    }))

    expect statuses == [201, 201, 200]
    expect ann.close("2026-12").status() == 201
    expect fields(ann.get("balance"), ["stated", "correction"]) == "45.00 0.00"
  })
}

test "a balance that's read during a close or a return is from before it or after it" {
  set_time_limit(2m)
  with_server(() => if each(true, false) {
    expect races.balance_with_close() == ["0.00 0.00 0.00 100.00", "100.00 100.00 0.00 0.00"]
  } else {
    expect races.balance_with_return() == ["100.00 100.00 0.00 0.00", "100.00 40.00 -60.00 0.00"]
  })
}

test "a cost report that's read during a close or a return is from before it or after it" {
  set_time_limit(2m)
  with_server(() => if each(true, false) {
    expect races.report_with_close() == ["0.00 100.00 100.00"]
  } else {
    expect races.report_with_return() == ["0.00 100.00 100.00", "200.00 40.00 40.00"]
  })
}

test "terms that race with a close are either used by it or refused" {
  set_time_limit(2m)
  with_server(() => {
    expect races.terms_with_close() == ["200 200.00 0.00", "409 100.00 0.00"]
  })
}

test "a return or a missing order that races with a close is on that statement or the next" {
  set_time_limit(2m)
  with_server(() => if each(true, false) {
    expect races.return_with_close() == ["40.00 0.00 0.00", "100.00 -60.00 -60.00"]
  } else {
    expect races.accept_with_close() == ["110.00 0.00 0.00", "100.00 10.00 10.00"]
  })
}

test "two closes at once pay for a unit once" {
  set_time_limit(2m)
  with_server(() => if each(true, false) {
    expect races.close_with_close("2026-11") == [`"month_closed" 100.00`, `100.00 "month_closed"`]
  } else {
    expect races.close_with_close("2026-12") == [`"month_closed" 100.00`, "100.00 0.00"]
  })
}

test "a return that races with its own repeat counts once" {
  set_time_limit(2m)
  with_server(() => {
    expect races.return_with_its_repeat() == ["200 201 200.00", "201 200 200.00"]
  })
}

test "a query that's sent again while it's being accepted is refused" {
  set_time_limit(2m)
  with_server(() => {
    expect races.accept_with_same_query() == ["already_asked", "already_credited"]
  })
}

test "a move that races with either publisher's close is on that statement or the next" {
  set_time_limit(2m)
  with_server(() => if each(true, false) {
    expect races.move_with_close(is_losers_close: true)
      == ["0.00 0.00 0.00 100.00", "100.00 -100.00 -100.00 100.00"]
  } else {
    expect races.move_with_close(is_losers_close: false)
      == ["100.00 0.00 0.00 0.00", "0.00 100.00 0.00 100.00"]
  })
}

test "a move that races with a return or with another move comes wholly before it or after it" {
  set_time_limit(2m)
  with_server(() => if each(true, false) {
    expect races.move_with_return() == ["false -100.00 40.00", "true -100.00 40.00"]
  } else {
    expect races.move_with_opposite_move()
      == ["credited removed 100.00 100.00", "removed credited 100.00 100.00"]
  })
}

test "a decision that races with its repeat or with an accepted query counts once" {
  set_time_limit(2m)
  with_server(() => if each(true, false) {
    expect races.decline_with_its_repeat() == ["200 201 declined", "201 200 declined"]
  } else {
    expect races.credit_with_accept() == ["200 [removed]", "409 []"]
  })
}

test "a close that's interrupted is saved whole or not at all" {
  set_time_limit(5m)
  with_server(() => {
    (ann, _) = anns_sale("2026-10", 5, 200)
    _ = simulate(() => ann.close("2026-11"))
    expect becomes_true(5m, () => ann.close("2026-11").end is :status(409))
    expect ann.entries("2026-11") == "2026-10 release 100.00"
    expect ann.close_for_entries("2026-12") == ""
  })
}

test "a move that's interrupted is saved whole or not at all" {
  set_time_limit(5m)
  with_server(() => {
    (ann, bo, _) = three_paid_orders()
    _ = simulate(() => bo.credit("2", "d1"))
    expect becomes_true(5m, () => bo.credit("2", "d1").end is :status(200))
    expect ann.effects() == "removed"
    expect ann.close_for_totals(["2026-03"]) == "-60.00"
      and bo.close_for_totals(["2026-03"]) == "32.00"
  })
}
