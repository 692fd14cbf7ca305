// The rules that the database itself keeps, whoever writes to it.
import sql
import /src/main
import ./support/reads { refusal, whereabouts }
import ./support/requests {
  add_site, add_spare, admin, put_back, report, return_with_no_fault, ship, stock_shelf, transfer,
}
import ./support/setups { with_catalog, with_neighbors, with_network }

with main

test "the database itself refuses to move a unit unrecorded, or to rewrite its history" {
  with_catalog(() => {
    add_site("akl")
    for serial in ["D1", "D2"] { add_spare(serial) }
    _ = report(admin(), "/depot/scrap", "D2")

    bad_writes: List<(Sql, Text)> = [
      ("update unit set site = 'akl' where serial = 'D1'", "one_place"),
      (
        "update unit set place = 'to_site', site = 'akl', condition = 'faulty' where serial = 'D1'",
        "only_working_units_go_out",
      ),
      ("update unit set place = 'lost' where serial = 'D1'", "unit_is_as_its_history_says"),
      ("update unit set no_fault_returns = 1 where serial = 'D2'", "scrapping_is_final"),
      ("update event set note = 'changed'", "event_is_never_changed"),
      ("delete from event where serial = 'D2' and number = 1", "event_is_never_removed"),
    ]

    for (statement, rule) in bad_writes { expect refusal(statement).contains(rule) }
  })
}

test "the database itself refuses to set a unit back, or to add to its history out of turn" {
  with_network(() => {
    add_spare("S1")
    _ = ship("S1")  // This is its second entry.

    bad_writes: List<(Sql, Text)> = [
      ("update unit set place = 'depot', site = null, last_event = 1", "unit_moves_one_entry_on"),
      ("update unit set model = 'hd-b'", "unit_moves_one_entry_on"),
      (
        """
          with added as (insert into unit values ('S2', 'hd-a', 'drive', 'lost', null, 'faulty', 0, 2))
          insert into event (serial, number, family, account, action, place, condition)
          values ('S2', 2, 'drive', 1, 'lose', 'lost', 'faulty')
          """,
        "event_is_next_in_its_history",
      ),
      (
        """
          insert into event (serial, number, family, account, action, place, condition)
          values ('S1', 3, 'drive', 1, 'scrap', 'scrapped', 'working')
          """,
        "event_is_next_in_its_history",
      ),
      (
        """
          insert into event (serial, number, family, account, action, place, condition)
          values ('S1', 0, 'drive', 1, 'fail_test', 'depot', 'faulty')
          """,
        "event_is_next_in_its_history",
      ),
      (
        """
          with gone as (delete from unit returning *)
          insert into unit select serial, model, family, 'depot', null, condition, 0, 1 from gone
          """,
        "unit_is_never_removed",
      ),
    ]

    for (statement, rule) in bad_writes { expect refusal(statement).contains(rule) }
    expect refusal("truncate unit cascade") != ""  // db_rules refuses this without naming a rule.
    expect whereabouts("S1") == "to_site working"
  })
}

test "the database itself refuses to clear a flag, even with an entry in the history" {
  with_network(() => {
    return_with_no_fault("F1")
    put_back("F1")
    return_with_no_fault("F1")

    expect refusal("update unit set no_fault_returns = 0").contains("no_fault_returns_never_fall")
    clear_with_entry: Sql = """
      with cleared as (update unit set no_fault_returns = 1, last_event = last_event + 1 returning *)
      insert into event (serial, number, family, account, action, place, condition)
      select serial, last_event, family, 1, 'pass_test', place, condition from cleared
      """
    expect refusal(clear_with_entry).contains("no_fault_returns_never_fall")
    expect admin().get("/units/F1").json_at("is_flagged") == "true"
  })
}

test "the database itself refuses a move that times a shelf, or doesn't time a return" {
  with_network(() => {
    for serial in ["S1", "S2"] { add_spare(serial, site: "akl") }
    _ = report(admin(), "/sites/akl/returns", "S2")

    // The one on the shelf is sent back, and the other is put back on it.
    move_untimed: Sql = """
      with moved as (
        update unit set last_event = last_event + 1,
          place = case place when 'shelf' then 'to_depot' else 'shelf' end
        where serial = {each("S1", "S2")} returning *)
      insert into event (serial, number, family, account, action, place, site, condition)
      select serial, last_event, family, 1, 'move', place, site, condition from moved
      """
    expect refusal(move_untimed).contains("return_is_only_timed_on_the_way")
  })
}

test "the database itself refuses a sender that the unit's place or history doesn't bear out" {
  with_neighbors(() => {
    stock_shelf("akl", 4)
    _ = transfer("A1")
    bad_writes: List<(Sql, Text)> = [
      ("update unit set place = 'shelf' where serial = 'A1'", "only_a_transfer_has_a_sender"),
      ("update unit set from_site = 'syd' where serial = 'A1'", "only_a_transfer_has_a_sender"),
      (
        """
          with moved as (update unit set last_event = 3 where serial = 'A1' returning *)
          insert into event (serial, number, family, account, action, place, site, condition)
          select serial, last_event, family, 1, 'ship', place, site, condition from moved
          """,
        "sender_is_as_its_history_says",
      ),
      (
        """
          insert into event (serial, number, family, account, action, place, site, from_site, condition)
          values ('A2', 2, 'drive', 1, 'transfer', 'to_site', 'mel', 'akl', 'working')
          """,
        "a_transfer_has_a_lane",
      ),
    ]

    for (statement, rule) in bad_writes { expect refusal(statement).contains(rule) }
  })
}

fn with_entry(change: Sql, entry: Sql) -> Sql {
  """
    with changed as (update unit set {change}, last_event = last_event + 1 returning *)
    insert into event (serial, number, family, account, place, condition, action, old_model, new_model)
    select serial, last_event, family, 1, place, condition, {entry} from changed
    """
}

test "the database itself refuses a change of model that isn't as recorded, or that changes more" {
  with_catalog(() => {
    add_spare("X1")
    (as_recorded, only_the_model) =
      ("unit_keeps_its_model_unless_corrected", "correction_only_changes_the_model")
    a_to_b: Sql = "'correct_model', 'hd-a', 'hd-b'"

    // Each has a change to the unit, and its entry's action, old model and new model.
    bad_writes: List<(Sql, Sql, Text)> = [
      ("model = 'hd-b'", "'pass_test', null, null", as_recorded),
      ("model = 'hd-a'", a_to_b, as_recorded),
      ("model = 'hd-b'", "'correct_model', 'ps-a', 'hd-b'", as_recorded),
      ("model = 'hd-b'", "'pass_test', 'hd-a', 'hd-b'", "a_correction_names_two_models"),
      ("model = 'hd-a'", "'correct_model', null, null", "a_correction_names_two_models"),
      ("model = 'hd-a'", "'correct_model', 'hd-a', 'hd-a'", "a_correction_names_two_models"),
      ("model = 'hd-b', place = 'lost'", a_to_b, only_the_model),
      ("model = 'hd-b', condition = 'untested'", a_to_b, only_the_model),
      ("model = 'hd-b', no_fault_returns = 1", a_to_b, only_the_model),
      ("model = 'ps-a', family = 'psu'", "'correct_model', 'hd-a', 'ps-a'", only_the_model),
    ]

    for (change, entry, rule) in bad_writes {
      expect refusal(with_entry(change, entry)).contains(rule)
    }

    expect refusal(with_entry("model = 'hd-b'", a_to_b)) == ""
  })
}
