// No caller reaches another's listings, or breaks a rule of the stored data, by any route.
import server/access_test { Customer }
import server/request_search
import server/scenarios { Reply, TestClient, anonymous }
import server/two_worlds
import ../main { with_server }
import ../samples { clothes }
import ./steps {
  accept, add_listing, confirm, extract, listed, log_in, publish, sign_up, try_out, with_category,
}

fn set_up_server(scene: fn()) { with_category("giyim", clothes, scene) }

// The tests that use this find each route by themselves.
fn set_up_customer(name: Str) -> Customer {
  (seller, spare, boss) = (sign_up(name), log_in(name), log_in("boss"))
  path = listed(seller, "giyim", "{name} Mavi Çorap")
  _ = confirm(seller, path, `"size": {"value": null}, "pack": {"value": "3", "unit": "adet"}`)
  _ = seller.delete("{path}/confirmations/size")
  _ = confirm(
    seller,
    listed(seller, "giyim", "{name} 500 ml"),
    `"volume": {"value": "500", "unit": "ml"}`,
  )
  _ = accept(seller, listed(seller, "giyim", "{name} Nike"))
  _ = seller.get("/listings?limit=1&from={seller.get("/listings?limit=1").text_at("next")}")
  proposed = clothes.replace(
    `"key": "color",`,
    `"key": "color", "only_if_confirmed": true, "loose_letters": true,`,
  )
  first = try_out(boss, "giyim", proposed, "?limit=1")
  expect try_out(boss, "giyim", proposed, "?limit=1&from={first.text_at("next")}").status() == 200
  Customer {
    people: [seller],
    staff: [boss],
    staff_only: ["PUT /categories/:id", "POST /categories/:id/trials", "PUT /members/:id/role"],
    leavers: [(spare, spare.new_request("POST", "/logout", ""))],
  }
}

test "each route keeps sellers apart" with scenarios {
  set_time_limit(5m)
  access_test.run(set_up_server, set_up_customer, [
    :shared("GET /categories/*"),
    :shared("POST /categories/:id/extractions"),
  ])
}

// This sends thousands of generated requests, and fails if one breaks a rule in state.stet, causes
// a panic or gets a 500.
test "no sequence of requests breaks a rule" (seed: request_search.Seed) with scenarios {
  set_time_limit(5m)
  request_search.run(set_up_server, seed, set_up_customer)
}

// It has rival attributes, an ending, a nearby word and a quantity, but few different words, since
// the two-worlds test tries each pair of words in each of a trial's many inputs.
const few_words = """
  \{"name": "Mavi", "attributes": [
    \{"key": "brand", "values": [\{"name": "Mavi"}], "endings": ["li"]},
    \{"key": "color", "values": [\{"name": "Mavi"}], "nearby": [\{"effect": "confirm", "words": ["li"]}]},
    \{"key": "pack", "quantity": \{"units": [\{"name": "li"}], "min": 1, "max": 1}}
  ]}
  """

// Ann adds her listing in only one of two worlds. Bo and a guest then try every route, and the test
// fails if they're sent anything different.
test "no other seller can tell that Ann has a listing" with scenarios {
  set_time_limit(5m)
  two_worlds.run(with_server, worlds => {
    expect publish(log_in("boss"), "mavi", few_words).status() == 201
    (ann, bo) = (sign_up("ann"), sign_up("bo"))
    _ = listed(bo, "mavi", "Mavi 1li")
    _ = worlds.secretly(owner: ann, outsiders: [bo, anonymous()], () => {
      confirm(
        ann,
        listed(ann, "mavi", "Mavi 1li"),
        `"brand": {"value": "Mavi"}, "pack": {"value": "1", "unit": "li"}`,
      )
    })

    // Her choice mustn't settle the same tie for him.
    expect add_listing(bo, "mavi", "Mavi 1li").text_at("fields.color.status") == "tied"
  })
}

// The access test can't make up a valid definition, so it never tries a trial's `from` or `limit`.
test "no cursor or limit shows a listing to the wrong person" with scenarios {
  with_category("giyim", clothes, () => {
    (ann, bo, boss) = (sign_up("ann"), sign_up("bo"), log_in("boss"))
    expect publish(boss, "ev", clothes).status() == 201
    for title in ["ann Gri", "ann taslak", "ann Gri 2", "ann taslak 2"] {
      path = listed(ann, "giyim", title)
      if not title.contains("taslak") { _ = confirm(ann, path, `"color": {"value": "Gri"}`) }
    }

    _ = listed(bo, "giyim", "bo taslak")
    proposed = clothes.replace("Beyaz", "Gri")
    in_list = ann.get("/listings?limit=1").text_at("next")
    in_trial = try_out(boss, "giyim", proposed, "?limit=1").text_at("next")
    for limit in [1, 200] {
      for from in ["", in_list, in_trial] {
        query = "?limit={limit}&from={from}"
        expect try_out(anonymous(), "giyim", proposed, query).status() == 401
        expect try_out(ann, "giyim", proposed, query).status() == 403
        expect not bo.get("/listings{query}").contains("ann ")
        expect not boss.get("/listings{query}").contains("ann ")
        expect not try_out(boss, "ev", proposed, query).contains("ann ")

        // A cursor is only a position, and one from a seller's list comes before all of a trial's.
        trial = try_out(boss, "giyim", proposed, query)
        titles =
          ["ann Gri", "ann Gri 2"][(if from == in_trial { 1 } else { 0 })..].first_items(limit)
        expect trial.int_at("report.listings") == titles.size
        for at, title in titles {
          expect trial.text_at("report.better.examples.{at}.title") == title
        }
      }
    }
  })
}

fn reads_by(client: TestClient, path: Str, title: Str) -> List<(Int, Text)> {
  proposed = clothes.replace(`"2XL"`, `"1.500"`)
  replies: List<Reply> = [
    client.get(path),
    client.get("/listings"),
    client.get("/listings?limit=1"),
    client.get("/categories"),
    client.get("/categories/giyim"),
    extract(client, "giyim", title),
    try_out(client, "giyim", proposed),
    try_out(client, "giyim", proposed, "?limit=2"),
  ]

  replies.map(it => (it.status(), copy it.body))
}

// This covers what the two-worlds test is too slow for: the whole sample definition, and a manager.
test "Ann's listing changes no other seller's replies, and no manager's until she confirms"
    with scenarios {
  with_category("giyim", clothes, () => {
    (ann, bo, boss) = (sign_up("ann"), sign_up("bo"), log_in("boss"))
    title = "MAVİ Açık Mavi 3'lü 1.500 lt M"
    paths = [listed(bo, "giyim", title), listed(bo, "giyim", title)]
    for path in paths { _ = confirm(bo, path, `"size": {"value": "M"}`) }

    (to_bo, to_boss) = (reads_by(bo, paths[0], title), reads_by(boss, paths[0], title))
    secret = listed(ann, "giyim", title)
    expect reads_by(bo, paths[0], title) == to_bo and reads_by(boss, paths[0], title) == to_boss

    _ = confirm(
      ann,
      secret,
      `"brand": {"value": "Zara"}, "volume": {"value": "1500", "unit": "ml"}`,
    )
    expect reads_by(bo, paths[0], title) == to_bo and reads_by(boss, paths[0], title) != to_boss

    for key in ["brand", "volume"] { _ = ann.delete("{secret}/confirmations/{key}") }
    expect reads_by(boss, paths[0], title) == to_boss

    expect confirm(ann, secret, `"brand": {"value": "Zara"}`).status() == 200
    expect ann.call("DELETE", "/me", `{"password":"ann password"}`).status() == 204
    expect reads_by(boss, paths[0], title) == to_boss
  })
}
