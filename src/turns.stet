// Keeps other requests from writing while a release is saved. The store gives up on a change that
// takes over 10 s if another is waiting for it, so they wait here instead.
import error
import tasks
import server/http { Request, Response }
import server/saved_state { Author }
import ./state { State, database }

pub locked port Turns = Queue { join, is_ready, leave }

default Turns = Queue {}

const moved = tasks.Notify.new()

data Place { number: Int, is_alone: Bool }

// The requests that are writing, and then those that wait, in the order that they came.
pub type Queue { places: List<Place> = [], count: Int = 0 }

// It lasts until it's dropped, however its request ends.
pub unique type Turn { number: Int } cleanup Turns.leave(number)

fn Queue.join(edit self, is_alone: Bool) -> Turn {
  @count += 1
  @places.push(Place { number: @count, is_alone })
  Turn { number: @count }
}

fn Queue.is_ready(self, number: Int) -> Bool {
  for index, place in @places {
    if place.number == number { return index == 0 or not place.is_alone }
    if place.is_alone { break }
  }

  false
}

fn Queue.leave(edit self, number: Int) {
  @places.retain(place => place.number != number)
  moved.wake_all()
}

// Any number of turns run together, unless one `is_alone`.
pub fn wait(is_alone: Bool = false) -> Turn {
  turn = Turns.join(is_alone)
  if not moved.wait_until(() => Turns.is_ready(turn.number)) {
    fail error.unavailable("it ran out of time while a release was being saved")
  }

  turn
}

// `database.write`, once it's the request's turn.
pub inline fn write(
  request: Request,
  by: any Author,
  is_alone: Bool = false,
  change: saved_state.Edit<State, Response>,
) -> Response {
  _turn = wait(is_alone)
  database.write(request, by, change)
}
