// A refusal at a limit gives the limit's number. state.tests has the limits on stored rows.
import server/scenarios
import ./newsroom { draw, hire, numbers_in, open_newsroom, try_to_watch, watch, with_server }

with scenarios

test "a reporter's 101st interest in a table is refused with the limit" {
  run_as_written()  // Shorter tests send each of these requests with damaged inputs.
  with_server(() => {
    ann = hire(open_newsroom(), "ann")
    var beat = ""
    for _ in 0..50 {
      beat = draw(ann, "Docks", ["a"])
      for kind in ["above_city", "below_city"] { _ = watch(ann, beat, kind) }
    }

    refusal = try_to_watch(ann, beat, "city_gap")
    expect refusal.status() == 409 and numbers_in(refusal) == [100]
  })
}
