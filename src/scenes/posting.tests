// Posting renders, and listing them.
import json
import server/scenarios { Reply }
import ../main { with_server }
import ./client { owner, post_render, refusal }
import ./fixtures { plain_order }

with scenarios

// Sends an order that may be out of range, with a minimum of 4 samples.
fn try_order(scene: Str, width: Int, height: Int, budget: Int) -> Reply {
  sized = json.object().put("scene", scene).put("width", width).put("height", height)
  owner().post("/renders", sized.put("budget", budget).put("min_samples", 4).finish())
}

test "an order needs a size in range, and a budget that covers the minimum" {
  with_server(() => {
    expect try_order("s", 0, 8, 256).status() == 400
    expect try_order("s", 4097, 1, 100_000).status() == 400
    expect refusal(try_order("s", 8, 8, 255)) == "400 budget_too_small"
  })
}

test "a scene has 1 to 2,000 bytes" {
  with_server(() => {
    longest = "é".repeat(1000)
    for (scene, status) in [(longest, 201), ("{longest}x", 400), ("", 400)] {
      expect try_order(scene, 1, 1, 4).status() == status
    }
  })
}

test "the renders are listed fifty to a page, newest first" {
  with_server(() => {
    posted = List.filled_by(51, _ => post_render(plain_order(1, 1, 4)))
    first = owner().get("/renders")
    expect first.int_at("renders.size") == 50
    expect List.filled_by(50, i => "/renders/{first.text_at("renders.{i}.id")}")
      == posted[1..].reversed()

    last = owner().get("/renders?from={first.text_at("next")}")
    expect last.int_at("renders.size") == 1 and not last.contains("next")
    expect "/renders/{last.text_at("renders.0.id")}" == posted[0]
  })
}
