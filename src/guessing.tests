// Someone guesses at passwords or codes while the newsroom works.
import tasks
import server/scenarios { Reply, anonymous, checkpoint, wait }
import ./newsroom { Desk, desk_with_a_lead, drawing, release, with_server }

with scenarios

const path = "/tables/vacancy/releases/2024"

// Sends a request, and returns its status. It has to be answered within two seconds.
fn prompt_status(send: fn() -> Reply) -> Int {
  began = checkpoint().at
  reply = send()
  expect checkpoint().at - began < 2_000
  reply.status()
}

fn wrong_login(name: Str, number: Int) -> Reply {
  anonymous().post("/login", "name={name}&password=wrong+guess+{number}", :form)
}

// In a second the editor withdraws Ann's lead, and a second after that she saves a beat.
fn expect_prompt_correction(desk: Desk, is_retraction: Bool) {
  Desk { editor, ann, .. } = desk
  statuses = tasks.map_index(2, who => {
    wait(1s * (who + 1))
    prompt_status(() => match who {
      0 if is_retraction => editor.delete(path)
      0 => editor.put(path, release([("a", 80), ("b", 80), ("c", 80)]))
      else => ann.post("/beats", drawing("Docks", ["c"]))
    })
  })

  expect statuses == [if is_retraction { 204 } else { 200 }, 201]
  expect ann.get("/inbox").text_at("corrections.0.kind") == "withdrawn"
}

test "wrong logins under one name don't hold up a correction" {
  run_as_written()  // Shorter tests send each of these requests with damaged inputs.
  is_retraction = each(false, true)
  with_server(() => {
    desk = desk_with_a_lead("count_rising")
    for number in 0..32 { expect wrong_login("nobody", number).status() == 401 }
    _ = tasks.all(
      () => expect_prompt_correction(desk, is_retraction),
      () => tasks.map_index(2, number => wrong_login("nobody", 32 + number)),
    )
  })
}

test "600 wrong logins at once don't hold up a correction" {
  run_as_written()  // Shorter tests send each of these requests with damaged inputs.
  set_time_limit(2m)
  is_retraction = each(false, true)
  with_server(() => {
    desk = desk_with_a_lead("count_rising")
    _ = tasks.all(
      () => {
        expect_prompt_correction(desk, is_retraction)
        expect prompt_status(() => desk.ann.post("/logout", "")) == 204
      },
      () => tasks.map_index(600, number => wrong_login("nobody{number}", number)),
    )

    expect newsroom.log_in("ann").get("/inbox").status() == 200
  })
}
