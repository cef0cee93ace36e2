import json
import server/scenarios
import ./newsroom { draw, open_newsroom, with_server }

with scenarios

type Listing = new_beat | redrawn_beat | city

test "wherever areas are listed, only the different ones count toward the limit" {
  run_as_written()  // The lists are long, and shorter tests send damaged ones.
  listing = each(Listing.all)
  limit = if listing is :city { 10_000 } else { 2_500 }
  (different, copies) = (each(0, 1, limit, limit + 1), each(1, 2))
  areas = List.filled_by(different * copies, i => "{i % different}")
  with_server(() => {
    editor = open_newsroom()
    beat = "/beats/{draw(editor, "Eastside", ["a"])}"
    body = json.object()
      .put(if listing is :city { "title" } else { "name" }, "All")
      .put("areas", areas)
      .finish()
    reply = match listing {
      :new_beat => editor.post("/beats", body)
      :redrawn_beat => editor.put(beat, body)
      :city => editor.put("/tables/vacancy", body)
    }

    if 1 <= different <= limit {
      expect reply.status() == if listing is :new_beat { 201 } else { 200 }
      kind = if listing is :city { "tables" } else { "beats" }
      expect editor.get("/{kind}/{reply.text_at("id")}").int_at("areas.size") == different
    } else {
      expect reply.status() == 400 and reply.text_at("field") == "areas"
    }
  })
}
