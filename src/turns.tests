import sim

shared port Writers = Count { add, now }

type Count { writers: Int = 0 }

fn Count.add(edit self, more: Int) { @writers += more }

fn Count.now(self) -> Int { @writers }

type Seconds = Int where 0 <= it <= 5

type Kind = ordinary | release | login

// `patience` is how long it waits for its turn.
data Writer { kind: Kind, arrives: Seconds, takes: Seconds, patience: Seconds? }

type Crowd = List<Writer> where it.size <= 8

// This fails as the library's calls do when they're interrupted.
fn check_password(takes: Duration) {
  Writers.add(1)
  end = tasks.sleep(takes)
  Writers.add(-1)
  if end is :canceled { fail error.unavailable("it was interrupted") }
}

fn act(writer: Writer) {
  if writer.kind is :login { return giving_way(() => check_password(1s * writer.takes)) }

  is_release = writer.kind is :release
  _turn = wait_for_turn(is_release)
  Writers.add(1)
  if is_release { expect Writers.now() == 1 }
  _ = tasks.sleep(1s * writer.takes)
  if is_release { expect Writers.now() == 1 }
  Writers.add(-1)
}

test "a release overlaps no other turn, and whoever waits gets one" (crowd: Crowd)
    with Writers = Count {} {
  simulate(only: [], () => {
    _ = tasks.map(crowd, writer => {
      _ = tasks.sleep(1s * writer.arrives)
      tasks.limit_waits(1s * (writer.patience else 60), () => act(writer)) catch _ {
        expect writer.patience is not none
      }
    })
  })

  expect Writers.now() == 0
}

test "other turns run together, and a stream of them doesn't keep a release waiting" {
  began = Clock.monotonic()
  starts = tasks.map_index(4, number => {
    _ = tasks.sleep(1s * number)
    _turn = wait_for_turn(is_release: number == 2)
    start = (Clock.monotonic() - began).seconds()
    _ = tasks.sleep(10s)
    start
  })

  expect starts == [0, 1, 11, 21]
}

// Four releases of 10 s each queue up, with a login between each two. Returns when each one ended.
fn ends_of_releases_and_logins(login_takes: Duration) -> List<Duration> {
  began = Clock.monotonic()
  tasks.map_index(7, number => {
    _ = tasks.sleep(1s * number)
    if number % 2 == 0 {
      _turn = wait_for_turn(is_release: true)
      _ = tasks.sleep(10s)
    } else {
      giving_way(() => check_password(login_takes))
    }

    Clock.monotonic() - began
  })
}

test "a quick login keeps its place among long releases" with Writers = Count {} {
  expect ends_of_releases_and_logins(50ms) == [10s, 10.05s, 20.05s, 20.1s, 30.1s, 30.15s, 40.15s]
}

test "slow logins cost a release one grace between them, and then go last" with Writers = Count {} {
  expect ends_of_releases_and_logins(200ms) == [10s, 10.2s, 20.2s, 40.45s, 30.25s, 40.45s, 40.25s]
  expect ends_of_releases_and_logins(30s) == [10s, 70.25s, 20.25s, 70.25s, 30.25s, 70.25s, 40.25s]
}

test "an interrupted call isn't made again if it may have been saved, or has its answer" {
  failure = each(error.outcome_unknown("unsure", :unknown, :store), error.forbidden("wrong"))
  _ = tasks.all(
    () => {
      expect giving_way(() => if tasks.sleep(30s) is :canceled { fail copy failure }) fails _
    },
    () => {
      _ = tasks.sleep(1s)
      _ = wait_for_turn(is_release: true)
    },
  )
}

test "a request that panics gives up its turn" {
  sim.allow_panics(1)
  tasks.isolated(() => {
    _turn = wait_for_turn(is_release: true)
    panic("a bug")
  }) catch _ {}

  _ = tasks.limit_waits(1s, () => wait_for_turn(is_release: true))
}
