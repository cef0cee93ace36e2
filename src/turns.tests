import sim

shared port Writers = Count { add, now }

type Count { writers: Int = 0 }

fn Count.add(edit self, more: Int) { @writers += more }

fn Count.now(self) -> Int { @writers }

type Seconds = Int where 0 <= it <= 5

// `patience` is how long it waits for its turn.
data Writer { is_alone: Bool, arrives: Seconds, takes: Seconds, patience: Seconds? }

type Crowd = List<Writer> where it.size <= 8

fn act(writer: Writer) {
  _turn = wait(writer.is_alone)
  Writers.add(1)
  if writer.is_alone { expect Writers.now() == 1 }
  _ = tasks.sleep(1s * writer.takes)
  if writer.is_alone { expect Writers.now() == 1 }
  Writers.add(-1)
}

test "a turn that's alone overlaps no other, and whoever waits gets one" (crowd: Crowd)
    with Writers = Count {} {
  simulate(only: [], () => {
    _ = tasks.map(crowd, writer => {
      _ = tasks.sleep(1s * writer.arrives)
      tasks.limit_waits(1s * (writer.patience else 60), () => act(writer)) catch _ {
        expect writer.patience is not none
      }
    })
  })

  expect Writers.now() == 0
}

test "other turns run together, and a stream of them doesn't keep a release waiting" {
  began = Clock.monotonic()
  starts = tasks.map_index(4, number => {
    _ = tasks.sleep(1s * number)
    _turn = wait(is_alone: number == 2)
    start = (Clock.monotonic() - began).seconds()
    _ = tasks.sleep(10s)
    start
  })

  expect starts == [0, 1, 11, 21]
}

test "a request that panics gives up its turn" {
  sim.allow_panics(1)
  tasks.isolated(() => {
    _turn = wait(is_alone: true)
    panic("a bug")
  }) catch _ {}

  _ = tasks.limit_waits(1s, () => wait(is_alone: true))
}
