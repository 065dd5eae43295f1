// Rows that an older build saved, once the server has migrated them.
import keys { KeyChecks }
import sql
import server/scenarios
import server/test_db
import ../main { after_upgrade }
import ./helpers { Account, add_publisher, analyst, expect_refused }

with scenarios
with Keys, KeyChecks = helpers.fake_keys()

test "statements that were closed before they had counts are given them" {
  closed: sql.Sql = """
    insert into account (name, role) values ('ann', 'publisher');
    with statements as (
      insert into statement values
        (2, '2026-11', now(), 5, 0, 0, 5, 0, 5, 0), (2, '2026-12', now(), 0, 0, 0, 0, 0, 0, 0)),
    standings as (insert into standing values (2, '2026-11', '2026-10', 100, 0.05, 5))
    insert into entry values
      (2, '2026-11', 1, '2026-10', 'release', '1', 'a', 1, 60, 0.05, 3),
      (2, '2026-11', 2, '2026-10', 'release', '1', 'b', 1, 40, 0.05, 2)
    """

  after_upgrade(closed, () => {
    expect analyst().get("/publishers/2/statements/2026-11").json_at("due") == "5.00"
    expect test_db.rows("select entry_count || ' ' || standing_count from statement order by month")
      == [[some("2 1")], [some("0 0")]]
  })
}

test "a token that was stored for the admin is ended, and no other is" {
  stored: sql.Sql = """
    insert into account (name, role) values ('ann', 'publisher');
    update account set token_hash = name::bytea
    """

  after_upgrade(stored, () => {
    expect test_db.rows("select name from account where token_hash is not null") == [[some("ann")]]
    expect_refused("admin_has_no_stored_token", "update account set token_hash = name::bytea")
  })
}

test "an order that was paid for before there were decisions can be moved" {
  paid: sql.Sql = """
    insert into account (name, role) values ('ann', 'publisher');
    insert into terms values (2, '2026-10', '[\{"from":0,"rate":0.05}]');
    insert into orders values ('1', 2, '2026-10-05Z', '2026-10', 30, '');
    insert into line values ('1', 'a', 'boots', 1, 100);
    insert into unit values
      ('1', 1, 'a', 100, 'a', 100, 'shipped', '2026-10-06Z', 's', '2026-11-05Z', 100);
    with statements as (insert into statement values (2, '2026-11', now(), 5, 0, 0, 5, 0, 5, 0)),
    standings as (insert into standing values (2, '2026-11', '2026-10', 100, 0.05, 5))
    insert into entry values (2, '2026-11', 1, '2026-10', 'release', '1', 'a', 1, 100, 0.05, 5)
    """

  after_upgrade(paid, () => {
    (ann, bo) = (Account { id: 2, client: analyst() }, add_publisher("bo"))
    expect ann.get("orders/1").json_at("declined") == "false"
    expect bo.credit("1", "d1").status() == 201
    expect ann.close_for_entries("2026-12") == "2026-10 recovery -5.00"
    expect bo.close_for_entries("2026-12") == "2026-10 release 5.00"
  })
}

test "a recovery that was closed before there were causes has none, and the next has its own" {
  recovered: sql.Sql = """
    insert into account (name, role) values ('ann', 'publisher');
    insert into terms values (2, '2026-10', '[\{"from":0,"rate":0.05}]');
    insert into orders values ('1', 2, '2026-10-05Z', '2026-10', 30, '');
    insert into line values ('1', 'a', 'boots', 2, 100);
    insert into unit values
      ('1', 1, 'a', 100, 'a', 0, 'returned', '2026-12-05Z', 's', null, 0),
      ('1', 2, 'a', 100, 'a', 0, 'returned', '2027-01-05Z', 's', null, 100);
    with statements as (
      insert into statement values
        (2, '2026-11', now(), 10, 0, 0, 10, 0, 10, 0), (2, '2026-12', now(), 0, -5, 0, -5, 0, 0, 5)),
    standings as (
      insert into standing values
        (2, '2026-11', '2026-10', 200, 0.05, 10), (2, '2026-12', '2026-10', 100, 0.05, 5))
    insert into entry values
      (2, '2026-11', 1, '2026-10', 'release', '1', 'a', 2, 200, 0.05, 10),
      (2, '2026-12', 1, '2026-10', 'recovery', '1', 'a', 1, 100, 0.05, -5)
    """

  after_upgrade(recovered, () => {
    ann = Account { id: 2, client: analyst() }
    expect ann.close_for_causes("2027-01") == "recovery -5.00 (returned 1 100.00)"
    expect ann.get("statements/2026-12/entries").json_at("items")
      == `[{"number":1,"sale_month":"2026-10","kind":"recovery","order_id":"1","line":"a",`
        + `"quantity":1,"volume":100.00,"rate":0.0500,"amount":-5.00}]`
    expect_refused("entry_is_fixed", "update entry set causes = '[]'")
  })
}
