import random
import tasks
import server/scenarios { Reply, TestClient, anonymous, checkpoint, start, stored_rows, wait }
import ./newsroom { abc_rows }

with scenarios

test "only an editor's invitation lets someone in, and it works once" {
  newsroom.with_server(() => {
    editor = newsroom.log_in("editor")
    expect newsroom.join("made up", "ann").status() == 403

    code = newsroom.invite(editor, "ann").text_at("code")
    expect editor.get("/members").json_at("members.1.has_joined") == "false"
    expect newsroom.join(code, "ann").status() == 204
    expect newsroom.join(code, "someone else").status() == 403

    ann = newsroom.log_in("ann")
    expect newsroom.invite(ann, "bo").status() == 403
    expect ann.put("/tables/vacancy", `{"title":"Vacant homes","areas":["a"]}`).status() == 403
  })
}

test "an editor can remove a reporter, but not themselves" {
  newsroom.with_server(() => {
    editor = newsroom.log_in("editor")
    ann = newsroom.hire(editor, "ann")
    listed = editor.get("/members")
    expect editor.delete("/members/{listed.text_at("members.0.id")}").status() == 403
    expect editor.delete("/members/{listed.text_at("members.1.id")}").status() == 204
    expect ann.get("/tables/vacancy").status() == 401
  })
}

test "removing someone who hasn't joined ends their invitation" {
  newsroom.with_server(() => {
    editor = newsroom.log_in("editor")
    invitation = newsroom.invite(editor, "ann")
    expect editor.delete("/members/{invitation.text_at("id")}").status() == 204
    expect newsroom.join(invitation.text_at("code"), "ann").status() == 403
  })
}

test "inviting someone again replaces their code" {
  newsroom.with_server(() => {
    editor = newsroom.log_in("editor")
    (first, second) = (newsroom.invite(editor, "ann"), newsroom.invite(editor, "ann"))
    expect newsroom.join(first.text_at("code"), "ann").status() == 403
    expect newsroom.join(second.text_at("code"), "ann").status() == 204
  })
}

test "changing a password takes the old one" {
  newsroom.with_server(() => {
    editor = newsroom.log_in("editor")
    wrong = `{"password":"a wrong guess","new_password":"something longer"}`
    expect editor.put("/me/password", wrong).status() == 403

    right = `{"password":"editor password","new_password":"something longer"}`
    expect editor.put("/me/password", right).status() == 200
    expect anonymous().post("/login", `{"name":"editor","password":"something longer"}`).status()
      == 200
  })
}

test "a large desk is deleted without holding up other writers" {
  run_as_written()  // Shorter tests send each of these requests with damaged inputs.
  set_time_limit(2m)
  newsroom.with_server(() => {
    editor = newsroom.open_newsroom()
    ann = newsroom.hire(editor, "ann")
    for _ in 0..100 {
      _ = newsroom.watch(ann, newsroom.draw(ann, "Docks", ["a"]), "count_rising")
    }

    newsroom.publish(editor, 2019, abc_rows([0]))
    for estimate in 100..=220 { newsroom.publish(editor, 2024, abc_rows([estimate])) }
    expect stored_rows("corrections").size == 12_000

    since = checkpoint()
    expect editor.delete("/members/{editor.get("/members").text_at("members.1.id")}").status()
      == 204
    wait(1m)
    for name in ["beats", "interests", "leads", "corrections"] {
      expect stored_rows(name).is_empty()
    }

    // The store warns of any change of over 10,000 rows.
    expect not since.was_logged("can make other changes wait")
  })
}

test "whatever fails, and though a reissue comes meanwhile, just the removed desk is deleted" {
  newsroom.with_server(() => {
    newsroom.Desk { editor, ann, .. } = newsroom.desk_with_a_lead()
    for reporter in [ann, ann, editor] {
      _ = newsroom.watch(reporter, newsroom.draw(reporter, "Docks", ["b"]), "count_rising")
    }

    member = "/members/{editor.get("/members").text_at("members.1.id")}"
    reissue = abc_rows([100, 300])
    simulate(() => {
      _ = editor.delete(member)
      _ = newsroom.try_to_publish(editor, 2024, reissue)
    })

    // An editor who got no reply sends each again.
    expect editor.delete(member).status() is 204 | 404
    expect newsroom.try_to_publish(editor, 2024, reissue).status() == 200
    wait(10m)
    for name in ["beats", "interests", "leads", "corrections"] {
      expect stored_rows(name).size == 1
    }

    inbox = editor.get("/inbox")
    expect inbox.int_at("leads.size") == 1 and inbox.int_at("corrections.size") == 1
  })
}

// Restarts the server with a second editor. Her name and password stay set for later starts.
fn add_eve() -> TestClient {
  start(["EDITOR_NAME=eve", "EDITOR_PASSWORD=eve password"])
  newsroom.log_in("eve")
}

fn member_names(editor: TestClient) -> List<Text> {
  listed = editor.get("/members")
  List.filled_by(Size(listed.int_at("members.size")), i => listed.text_at("members.{i}.name"))
}

fn can_log_in(name: Str) -> Bool {
  anonymous().post("/login", "name={name}&password={name}+password", :form).status() == 200
}

test "REMOVE_EDITOR removes an editor and her desk, and leaves her releases" {
  newsroom.with_server(() => {
    editor = newsroom.open_newsroom()
    eve = add_eve()
    for member in [newsroom.hire(eve, "ann"), copy eve] {
      _ = newsroom.watch(member, newsroom.draw(member, "Eastside", ["a"]), "above_city")
    }

    newsroom.publish(eve, 2019, abc_rows([200, 40, 40]))
    expect editor.delete("/members/{editor.get("/members").text_at("members.1.id")}").status()
      == 403

    start(["REMOVE_EDITOR={each("eve", "Eve")}"])
    expect eve.get("/tables").status() == 401 and not can_log_in("eve")
    expect eve.delete("/tables/vacancy/releases/2019").status() == 401
    expect member_names(editor) == ["editor", "ann"]

    wait(1m)
    for name in ["beats", "interests", "leads"] { expect stored_rows(name).size == 1 }
    expect editor.get("/tables/vacancy/releases/2019").int_at("issue") == 1
    expect newsroom.log_in("ann").get("/inbox").int_at("leads.size") == 1

    // Eve is still the EDITOR_NAME, which doesn't bring her back.
    for name in ["eve", "ann", "nobody"] {
      since = checkpoint()
      start(["REMOVE_EDITOR={name}"])
      expect member_names(editor) == ["editor", "ann"]
      expect since.was_logged("REMOVE_EDITOR isn't an editor's name")
    }
  })
}

test "whatever fails, no request is answered for an editor who is being removed" {
  newsroom.with_server(() => {
    eve = add_eve()
    scenarios.kill()
    reply = simulate(() => {
      start(["REMOVE_EDITOR=eve"])
      eve.get("/members")
    })

    expect reply.end is not :status(200)
    expect eve.get("/members").status() == 401
  })
}

test "the only editor can be removed, and another added later" {
  newsroom.with_server(() => {
    for _ in 0..2 {
      start(["REMOVE_EDITOR=editor"])
      expect not can_log_in("editor")
    }

    expect member_names(add_eve()) == ["eve"]
  })
}

test "a removed editor's unused invitation still works" {
  newsroom.with_server(() => {
    code = newsroom.invite(add_eve(), "bo").text_at("code")
    start(["REMOVE_EDITOR=eve"])
    expect newsroom.join(code, "bo").status() == 204 and can_log_in("bo")
  })
}

test "EDITOR_NAME uses up a name even when it adds nobody" {
  newsroom.with_server(() => {
    editor = newsroom.log_in("editor")
    cy = newsroom.invite(editor, "cy").text_at("id")
    start(["EDITOR_NAME=cy", "EDITOR_PASSWORD=cy password"])
    expect member_names(editor) == ["editor", "cy"]
    expect editor.get("/members").json_at("members.1.is_editor") == "false"

    expect editor.delete("/members/{cy}").status() == 204
    start(["EDITOR_NAME=cy", "EDITOR_PASSWORD=cy password"])
    expect member_names(editor) == ["editor"]
  })
}

test "an invitation past MAX_MEMBERS is refused until someone is removed" {
  newsroom.with_server(() => {
    start(["MAX_MEMBERS=3"])
    editor = newsroom.log_in("editor")
    _ = newsroom.hire(editor, "ann")
    bob = newsroom.invite(editor, "bob").text_at("id")
    refusal = newsroom.invite(editor, "cy")
    expect refusal.status() == 409 and newsroom.numbers_in(refusal) == [3]

    expect editor.delete("/members/{bob}").status() == 204
    expect newsroom.invite(editor, "cy").status() == 201
  })
}

test "an invitation expires after a week, and keeps its place in a full newsroom" {
  newsroom.with_server(() => {
    start(["MAX_MEMBERS=3"])
    editor = newsroom.log_in("editor")
    (ann, bo) = (newsroom.invite(editor, "ann"), newsroom.invite(editor, "bo"))
    wait(6 * scenarios.day)
    expect newsroom.join(ann.text_at("code"), "ann").status() == 204

    wait(2 * scenarios.day)
    expect newsroom.join(bo.text_at("code"), "bo").status() == 403
    expect newsroom.invite(editor, "cy").status() == 409
    again = newsroom.invite(editor, "bo")
    expect again.status() == 201 and newsroom.join(again.text_at("code"), "bo").status() == 204
  })
}

test "a newsroom stops at 100 members, even if the last are invited at once" {
  run_as_written()  // Shorter tests send each of these requests with damaged inputs.
  newsroom.with_server(() => {
    editor = newsroom.log_in("editor")
    for number in 2..=98 { expect newsroom.invite(editor, "r{number}").status() == 201 }
    replies = simulate(only: [], () => tasks.map_index(4, i => newsroom.invite(editor, "late{i}")))
    expect replies.map(reply => reply.status()).sorted() == [201, 201, 409, 409]
    expect member_names(editor).size == 100
  })
}

test "of three who are invited at once to the last place, one gets it" {
  newsroom.with_server(() => {
    start(["MAX_MEMBERS=2"])
    editor = newsroom.log_in("editor")
    replies = simulate(only: [], () => tasks.map_index(3, i => newsroom.invite(editor, "r{i}")))
    expect replies.map(reply => reply.status()).sorted() == [201, 409, 409]
  })
}

test "only a new editor takes a newsroom past its ceiling, and nobody is put out" {
  run_as_written()  // Shorter tests send each of these requests with damaged inputs.
  var rng = random.new(each(1..=5))
  rolls = List.filled_by(80, _ => (rng.below(20), rng.below(6)))
  newsroom.with_server(() => {
    editor = newsroom.log_in("editor")
    var ceiling = 100, names: List<Text> = ["editor"]
    var invitations = Map<Text, Reply>(), joined = Set<Text>()
    for step, (action, number) in rolls {
      name = "reporter{number}"
      match action {
        0..=8 => {
          reply = newsroom.invite(editor, name)
          if joined.has(name) {
            expect reply.status() == 409 and reply.text_at("error") == "taken"
          } else if invitations.has(name) or names.size < ceiling {
            expect reply.status() == 201
            invitations[name] = reply
            _ = names.push_unique(name)
          } else {
            expect reply.status() == 409 and newsroom.numbers_in(reply) == [ceiling]
          }
        }
        9..=11 => if invitations.get(name) is some(reply) and joined.add(name) {
          expect newsroom.join(reply.text_at("code"), name).status() == 204
        }
        12..=15 => if invitations.swap_remove(name) is some(reply) {
          expect editor.delete("/members/{reply.text_at("id")}").status() == 204
          _ = joined.swap_remove(name)
          names.retain(other => other != name)
        }
        16 => {
          start(["EDITOR_NAME=editor{step}"])
          names.push("editor{step}")
        }
        else => {
          ceiling = 2 + number
          start(["MAX_MEMBERS={ceiling}"])
        }
      }

      expect member_names(editor).sorted() == names.sorted()
    }
  })
}
