// Keeps other requests from writing while a release is saved. The store gives up on a change that
// takes over 10 s if another is waiting for it, so they wait here instead.
import error
import tasks
import server/http { Request, Response, SignedIn }
import server/members
import server/saved_state { Author }
import ./state { State, database }

pub locked port Turns = Queue { join, is_ready, is_anyone_alone, hurry, is_in_the_way, leave }

default Turns = Queue {}

const moved = tasks.Notify.new()
const hurried = tasks.Notify.new()

// How long a release waits for passwords and codes to be checked. That's several times what a right
// one takes, so a run of quick releases doesn't keep interrupting it.
const grace = 250ms

data Place { number: Int, is_alone: Bool }

// The requests that are writing, and then those that wait, in the order that they came.
// `last_overdue` is the highest number of a turn whose `grace` has run out.
pub type Queue { places: List<Place> = [], count: Int = 0, last_overdue: Int = 0 }

// It lasts until it's dropped, however its request ends.
pub unique type Turn { number: Int } cleanup Turns.leave(number)

fn Queue.join(edit self, is_alone: Bool) -> Turn {
  @count += 1
  @places.push(Place { number: @count, is_alone })
  Turn { number: @count }
}

fn Queue.is_ready(self, number: Int) -> Bool {
  for index, place in @places {
    if place.number == number { return index == 0 or not place.is_alone }
    if place.is_alone { break }
  }

  false
}

fn Queue.is_anyone_alone(self) -> Bool { @places.first()?.is_alone else false }

fn Queue.hurry(edit self, number: Int) {
  @last_overdue = max(@last_overdue, number)
  hurried.wake_all()
}

fn Queue.is_in_the_way(self, number: Int) -> Bool { number < @last_overdue }

fn Queue.leave(edit self, number: Int) {
  @places.retain(place => place.number != number)
  moved.wake_all()
}

// Hurries those ahead of this turn if it isn't ready within `grace`. The time that other releases
// take doesn't count, since no password is checked then.
fn hurry_after_grace(turn: Turn) {
  var left = grace
  while not Turns.is_ready(turn.number) and tasks.may_wait() {
    began = Clock.monotonic()
    if not moved.wait_until(left, () => Turns.is_anyone_alone()) { return Turns.hurry(turn.number) }
    left -= Clock.monotonic() - began
    _ = moved.wait_until(() => Turns.is_ready(turn.number) or not Turns.is_anyone_alone())
  }
}

// Any number of turns run together, unless one `is_alone`. It's private so that no route can keep
// a turn while it waits for something else.
fn wait(is_alone: Bool = false) -> Turn {
  turn = Turns.join(is_alone)
  if is_alone { hurry_after_grace(turn) }
  if not moved.wait_until(() => Turns.is_ready(turn.number)) {
    fail error.unavailable("it ran out of time while a release was being saved")
  }

  turn
}

// `database.write`, once it's the request's turn.
pub inline fn write(
  request: Request,
  by: any Author,
  is_alone: Bool = false,
  change: saved_state.Edit<State, Response>,
) -> Response {
  _turn = wait(is_alone)
  database.write(request, by, change)
}

pub fn log_out(request: Request, caller: SignedIn<Text>) -> Response {
  _turn = wait()
  members.log_out(request, caller, database)
}

// Runs a library call that checks a password or a code, and writes if it's right. The write needs a
// turn, but the same call can keep a guesser waiting for a minute. So it's interrupted if it holds
// up a release, and is made again afterward.
pub fn giving_way<T>(attempt: fn() -> T fails error.Error) -> T {
  loop {
    turn = wait()
    if Turns.is_in_the_way(turn.number) { continue }
    return tasks.cancel_when(attempt, () => {
      _ = hurried.wait_until(() => Turns.is_in_the_way(turn.number))
    }) catch e {
      // The library gives one of these statuses when its wait is cut short.
      was_interrupted = Turns.is_in_the_way(turn.number) and e.status is 429 | 503
      if was_interrupted and e.had_no_effect() and not tasks.is_canceled() { continue }
      fail e
    }
  }
}
