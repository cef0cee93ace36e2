// Decides when a request may write. Each takes a turn, in the order that they came.
//
// - An ordinary write runs alongside any others. It waits only for the releases ahead of it.
// - A release, which is a posting or a retraction, waits for everything ahead of it and then runs
//   alone. The store gives up on a change that takes over 10 s if another is waiting for it, so the
//   others wait here instead.
// - A check of a password or a code is an ordinary write, except that it gives way to a release,
//   since a guesser can keep one going for a minute. Once a release has waited for `grace`, it's
//   overdue. Every check ahead of it is then interrupted, and starts again at the back.
import error
import tasks
import server/http { Request, Response, SignedIn }
import server/members
import server/saved_state { Author }
import ./state { State, database }

// This is several times what a right password takes, so a run of quick releases doesn't keep
// interrupting it.
const grace = 250ms

// `database.write`, once it's the request's turn.
pub inline fn write(
  request: Request,
  by: any Author,
  is_release: Bool = false,
  change: saved_state.Edit<State, Response>,
) -> Response {
  _turn = wait_for_turn(is_release)
  database.write(request, by, change)
}

pub fn log_out(request: Request, caller: SignedIn<Text>) -> Response {
  _turn = wait_for_turn()
  members.log_out(request, caller, database)
}

// Runs a library call that checks a password or a code, and writes if it's right. The call is made
// again each time that it gives way, unless it already has its answer or may have been saved.
pub fn giving_way<T>(check: fn() -> T fails error.Error) -> T {
  loop {
    turn = wait_for_turn()

    // A release behind it may have become overdue while it waited.
    if Turns.must_give_way(turn.number) { continue }
    return tasks.cancel_when(check, () => {
      _ = release_became_overdue.wait_until(() => Turns.must_give_way(turn.number))
    }) catch e {
      // The library gives one of these statuses when its wait is cut short.
      was_interrupted = Turns.must_give_way(turn.number) and e.status is 429 | 503
      if was_interrupted and e.had_no_effect() and not tasks.is_canceled() { continue }
      fail e
    }
  }
}

// It's private so that no route can keep a turn while it waits for something else.
fn wait_for_turn(is_release: Bool = false) -> Turn {
  turn = Turns.join(is_release)
  if is_release and outlasts_grace(turn) { Turns.mark_overdue(turn.number) }
  if not turn_ended.wait_until(() => Turns.may_run(turn.number)) {
    fail error.unavailable("it ran out of time while a release was being saved")
  }

  turn
}

// Waits until a release may run, or returns true if its grace runs out first. The time that other
// releases take doesn't count, since no password is checked then.
fn outlasts_grace(turn: Turn) -> Bool {
  var left = grace
  while not Turns.may_run(turn.number) and tasks.may_wait() {
    began = Clock.monotonic()
    if not turn_ended.wait_until(left, () => Turns.is_release_running()) { return true }
    left -= Clock.monotonic() - began
    _ = turn_ended.wait_until(() => Turns.may_run(turn.number) or not Turns.is_release_running())
  }

  false
}

pub locked port Turns = Queue {
  join,
  may_run,
  is_release_running,
  mark_overdue,
  must_give_way,
  leave,
}

default Turns = Queue {}

const turn_ended = tasks.Notify.new()
const release_became_overdue = tasks.Notify.new()

// It lasts until it's dropped, however its request ends.
pub unique type Turn { number: Int } cleanup Turns.leave(number)

data Place { number: Int, is_release: Bool }

// Turns are numbered from 1 as they come.
pub type Queue {
  places: List<Place> = [],  // those that are running, and then those that wait
  last_number: Int = 0,
  overdue_release: Int = 0,  // the highest number of a release that has been overdue
}

fn Queue.join(edit self, is_release: Bool) -> Turn {
  @last_number += 1
  @places.push(Place { number: @last_number, is_release })
  Turn { number: @last_number }
}

// A release may run when nothing is ahead of it, and any other turn when no release is.
fn Queue.may_run(self, number: Int) -> Bool {
  for index, place in @places {
    if place.number == number { return index == 0 or not place.is_release }
    if place.is_release { break }
  }

  false
}

// A release runs only from the first place.
fn Queue.is_release_running(self) -> Bool { @places.first()?.is_release else false }

fn Queue.mark_overdue(edit self, number: Int) {
  @overdue_release = max(@overdue_release, number)
  release_became_overdue.wake_all()
}

// Whether this turn is ahead of an overdue release. Only the check of a password or a code asks.
fn Queue.must_give_way(self, number: Int) -> Bool { number < @overdue_release }

fn Queue.leave(edit self, number: Int) {
  @places.retain(place => place.number != number)
  turn_ended.wake_all()
}
