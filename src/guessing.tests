// Someone guesses at passwords or codes while the newsroom works.
import json
import random
import tasks
import server/scenarios { Reply, TestClient, anonymous, checkpoint, start, wait }
import ./newsroom {
  Desk, abc_rows, desk_with_a_lead, drawing, hire, invite, join, log_in, release_path,
  try_to_publish, with_server,
}

with scenarios

// Sends a request, and returns its status. It has to be answered within two seconds.
fn prompt_status(send: fn() -> Reply) -> Int {
  began = checkpoint().at
  reply = send()
  expect checkpoint().at - began < 2_000
  reply.status()
}

fn wrong_login(name: Str, number: Int) -> Reply {
  anonymous().post("/login", "name={name}&password=wrong+guess+{number}", :form)
}

// In a second the editor withdraws Ann's lead, and a second after that she saves a beat.
fn expect_prompt_correction(desk: Desk, is_retraction: Bool) {
  Desk { editor, ann, .. } = desk
  statuses = tasks.map_index(2, who => {
    wait(1s * (who + 1))
    prompt_status(() => match who {
      0 if is_retraction => editor.delete(release_path(2024))
      0 => try_to_publish(editor, 2024, abc_rows([80, 80, 80]))
      else => ann.post("/beats", drawing("Docks", ["c"]))
    })
  })

  expect statuses == [if is_retraction { 204 } else { 200 }, 201]
  expect ann.get("/inbox").text_at("corrections.0.kind") == "withdrawn"
}

test "wrong logins under one name don't hold up a correction" {
  run_as_written()  // Shorter tests send each of these requests with damaged inputs.
  is_retraction = each(false, true)
  with_server(() => {
    desk = desk_with_a_lead("count_rising")
    for number in 0..32 { expect wrong_login("nobody", number).status() == 401 }
    _ = tasks.all(
      () => expect_prompt_correction(desk, is_retraction),
      () => tasks.map_index(2, number => wrong_login("nobody", 32 + number)),
    )
  })
}

test "600 wrong logins at once don't hold up a correction" {
  run_as_written()  // Shorter tests send each of these requests with damaged inputs.
  set_time_limit(2m)
  is_retraction = each(false, true)
  with_server(() => {
    desk = desk_with_a_lead("count_rising")
    _ = tasks.all(
      () => {
        expect_prompt_correction(desk, is_retraction)
        expect prompt_status(() => desk.ann.post("/logout", "")) == 204
      },
      () => tasks.map_index(600, number => wrong_login("nobody{number}", number)),
    )

    expect log_in("ann").get("/inbox").status() == 200
  })
}

fn change_password(member: TestClient, old_password: Str) -> Reply {
  body = json.object().put("password", old_password).put("new_password", "something longer")
  member.put("/me/password", body.finish())
}

type Target = one_name | many_names | a_member | codes | old_password

// `address` is none for a guesser at the newsroom's own.
data Guess { target: Target, address: Int?, after: Duration }

// `thief` has a member's session, but not their password.
fn Guess.send(self, number: Int, thief: TestClient) -> Reply {
  var client = if @target is :old_password { copy thief } else { anonymous() }
  if @address is some(last) {
    client = client.with_header("x-forwarded-for", "203.0.113.{last}")
  }

  name = match @target {
    :one_name => "nobody"
    :many_names => "nobody{number}"
    :a_member => "editor"
    :codes => return client.post("/join", "\{\"code\":\"{number}\",\"password\":\"a wrong guess\"}")
    :old_password => return change_password(client, "wrong guess {number}")
  }

  client.post("/login", "name={name}&password=wrong+guess+{number}", :form)
}

// Three waves, each sent at once or spread over up to ten seconds. The first is at `target`.
fn any_guesses(edit rng: random.Rng, target: Target) -> List<Guess> {
  var guesses = List<Guess>()
  for aim in [target, Target.all[rng.below(5)], Target.all[rng.below(5)]] {
    (begin, gap, addresses) = (1ms * rng.below(5_000), 20ms * rng.below(3), rng.below(3))
    for number in 0..20 + rng.below(230) {
      address = if addresses == 0 { none } else { some(number % addresses) }
      guesses.push(Guess { target: aim, address, after: begin + gap * number })
    }
  }

  guesses
}

test "whatever is guessed at, and however, members' work is saved within two seconds" {
  run_as_written()  // Shorter tests send each of these requests with damaged inputs.
  set_time_limit(5m)
  seed = each(0..15)
  var rng = random.new(seed)
  guesses = any_guesses(edit rng, Target.all[seed % 5])
  starts = List.filled_by(40, _ => 100ms * rng.below(150))
  with_server(() => {
    start(["STET_BEHIND_PROXY=http", "HOSTS=127.0.0.1"])
    Desk { editor, ann, .. } = desk_with_a_lead()
    (thief, bo) = (hire(editor, "cy"), hire(editor, "bo"))
    _ = tasks.all(
      () => tasks.each_index(guesses.size, number => {
        wait(guesses[number].after)
        expect guesses[number].send(number, thief).status() is 401 | 403 | 429
      }),
      () => tasks.each_index(starts.size, number => {
        wait(starts[number])
        year = 1_900 + number
        expect prompt_status(() => try_to_publish(editor, year, abc_rows([1]))) == 201
        expect prompt_status(() => try_to_publish(editor, year, abc_rows([2]))) == 200
        expect prompt_status(() => ann.post("/beats", drawing("Docks", ["c"]))) == 201
        expect prompt_status(() => editor.delete(release_path(year))) == 204
      }),
      () => {
        wait(starts[0])
        expect prompt_status(() => change_password(bo, "bo password")) == 200
      },
    )
  })
}

// Runs `work` while the editor reissues a release every second.
fn amid_reissues<T>(editor: TestClient, work: fn() -> T) -> T {
  tasks.all(
    work,
    () => for estimate in 0..40 {
      expect prompt_status(() => try_to_publish(editor, 2024, abc_rows([estimate]))) == 200
      wait(1s)
    },
  ).0
}

test "a right password that waits for its try is still accepted after reissues have passed it" {
  run_as_written()  // Shorter tests send each of these requests with damaged inputs.
  with_server(() => {
    Desk { editor, ann, .. } = desk_with_a_lead()
    for number in 0..32 { _ = wrong_login("ann", number) }
    expect amid_reissues(editor, () => log_in("ann")).get("/inbox").status() == 200

    // After ten wrong ones, the library refuses a change of password in place of waiting.
    for number in 0..9 { _ = change_password(ann, "wrong guess {number}") }
    expect amid_reissues(editor, () => change_password(ann, "ann password")).status() == 200
  })
}

// Guesses for 50 s, and returns how many guesses were tried in that time.
fn count_tries(name: Str) -> Int {
  var count = 0
  end = checkpoint().at + 50_000
  loop {
    status = wrong_login(name, count).status()
    if checkpoint().at > end { return count }
    expect status == 401
    count += 1
  }
}

test "being interrupted by reissues gets a guesser no more tries" {
  run_as_written()  // Shorter tests send each of these requests with damaged inputs.
  with_server(() => {
    Desk { editor, .. } = desk_with_a_lead()

    // The library allows 30 at one name, and one more every 30 s.
    expect count_tries("nobody") == 31
    expect amid_reissues(editor, () => count_tries("ann")) == 31
  })
}

test "right passwords and codes that race a slow reissue are all saved, and so is it" {
  reissue_after = each(0ms, 100ms, 200ms)
  with_server(() => {
    Desk { editor, ann, .. } = desk_with_a_lead()
    code = invite(editor, "bo").text_at("code")
    scenarios.set_disk_fault(:slow(1s))
    replies = tasks.map_index(4, who => {
      wait(if who == 0 { reissue_after } else { 100ms })
      match who {
        0 => try_to_publish(editor, 2024, abc_rows([80]))
        1 => anonymous().post("/login", "name=editor&password=editor+password", :form)
        2 => join(code, "bo")
        else => change_password(ann, "ann password")
      }
    })

    expect replies.map(reply => reply.status()) == [200, 200, 204, 200]
  })
}
