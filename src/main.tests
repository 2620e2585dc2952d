// These tests run the real server on a simulated network, disk and clock.
import json
import tasks
import server/scenarios { Reply, TestClient, anonymous, kill, power_loss, set_disk_fault, start }
import ./definition { Definition }
import ./samples { clothes, loose_goods, market, numbered_goods, socks, strict_goods }
import ./scenes/steps {
  accept, add_listing, confirm, extract, listed, log_in, publish, role_path, sign_up, try_out,
  with_category,
}

pub fn with_server(scene: fn()) {
  scenarios.run(main, settings: ["ADMIN_NAME=boss", "ADMIN_PASSWORD=boss password"], scene)
}

test "only staff publish a category, and it survives a crash" with scenarios {
  with_server(() => {
    boss = log_in("boss")
    expect publish(anonymous(), "giyim", clothes).status() == 401
    expect publish(sign_up("ann"), "giyim", clothes).status() == 403
    expect publish(boss, "giyim", clothes).status() == 201

    kill()
    start([])
    expect publish(boss, "giyim", clothes).status() == 409
    expect publish(boss, "giyim", clothes, replaces: 1).int_at("version") == 2
  })
}

test "a flawed definition is refused, with the place of the flaw" with scenarios {
  with_server(() => {
    reply = publish(log_in("boss"), "giyim", clothes.replace(`"Beyaz"`, `"SİYAH"`))
    expect reply.status() == 400 and reply.text_at("field") == "attributes[1].values[1]"
  })
}

test "a title is read by the published definition, also after a restart" with scenarios {
  with_category("giyim", clothes, () => {
    ann = sign_up("ann")
    for _ in 0..2 {
      reply = extract(ann, "giyim", "🔥MAVİ 1,5 LT'LİK")
      expect reply.json_at("fields.volume")
        == `{"status":"filled","value":"1500","unit":"ml","evidence":{"start":6,"end":16,"text":"1,5 LT'LİK"}}`
      expect reply.json_at("fields.color")
        == `{"status":"tied","options":[{"value":"Mavi","evidence":{"start":1,"end":5,"text":"MAVİ"}}]}`
      expect reply.json_at("fields.size") == `{"status":"empty"}`
      kill()
      start([])
    }

    expect extract(ann, "giyim", each("", "a".repeat(501))).status() == 400
    expect ann.post("/categories/yok/extractions", `{"title":"a"}`).status() == 404
  })
}

test "a definition can be read, edited and sent back, and a refused one has no effect"
    with scenarios {
  with_category("giyim", clothes, () => {
    boss = log_in("boss")
    edited = boss.get("/categories/giyim").json_at("definition").replace("Beyaz", "Ekru")
    expect publish(boss, "giyim", edited, replaces: 7).status() == 409
    set_disk_fault(:full)
    expect publish(boss, "giyim", edited, replaces: 1).status() == 507
    set_disk_fault(:ok)
    expect extract(boss, "giyim", "ekru").text_at("fields.color.status") == "empty"

    expect publish(boss, "giyim", edited, replaces: 1).status() == 200
    expect extract(boss, "giyim", "ekru").text_at("fields.color.value") == "Ekru"
    expect boss.get("/categories").body
      == `{"categories":[{"id":"giyim","name":"Giyim","version":2}],"next":null}`
  })
}

test "a definition is shown without its defaults, and with nothing else lost" with scenarios {
  with_category("giyim", clothes, () => {
    shown = log_in("boss").get("/categories/giyim")
    expect shown.json_at("definition.attributes.2")
      == `{"key":"size","values":[{"name":"S"},{"name":"M"},{"name":"L"},{"name":"2XL"}]}`
    expect json.decode_strict<Definition>(shown.json_at("definition"))
      == json.decode_strict<Definition>(clothes)
  })
}

// An amount is shown with six places, so this grows by a quarter.
test "a definition that would be too large to send back is refused" with scenarios {
  with_server(() => {
    (count, status) = each((55_000, 201), (56_000, 413))
    named = List.filled(count, `{"amount":2,"phrases":["a"]}`).join(",")
    body = clothes.replace(`{"amount": 2, "phrases": ["ikili"]}`, named)
    expect body.size < 2_000_000 and publish(log_in("boss"), "giyim", body).status() == status
  })
}

test "the server starts and reads titles on a full disk" with scenarios {
  with_category("giyim", clothes, () => {
    ann = sign_up("ann")
    set_disk_fault(:full)
    kill()
    start([])
    expect extract(ann, "giyim", "Nike").text_at("fields.brand.value") == "Nike"
  })
}

test "when two managers replace the same version, only one succeeds" with scenarios {
  with_category("giyim", clothes, () => {
    boss = log_in("boss")
    statuses = simulate(only: [], () => {
      tasks.map_index(2, _ => publish(boss, "giyim", clothes, replaces: 1).status())
    })

    expect statuses.sorted() == [200, 409]
  })
}

test "a listing's fields follow its title and the current definition" with scenarios {
  with_category("giyim", clothes, () => {
    ann = sign_up("ann")
    path = listed(ann, "giyim", "Nike Ekru")
    expect ann.get(path).text_at("fields.color.status") == "empty"

    expect publish(log_in("boss"), "giyim", clothes.replace("Beyaz", "Ekru"), replaces: 1).status()
      == 200
    expect ann.get(path).text_at("fields.color.value") == "Ekru"
    expect ann.patch(path, `{"title":"Siyah"}`).text_at("fields.color.value") == "Siyah"
    expect ann.get("/listings").json_at("listings.0") == ann.get(path).body

    expect ann.delete(path).status() == 204 and ann.get(path).status() == 404
    expect ann.post("/listings", `{"category":"yok","title":"a"}`).status() == 400
  })
}

test "a seller's listings come in pages, oldest first" with scenarios {
  with_category("giyim", clothes, () => {
    ann = sign_up("ann")
    for title in ["a", "b", "c"] { _ = listed(ann, "giyim", title) }

    first = ann.get("/listings?limit=2")
    second = ann.get("/listings?limit=2&from={first.text_at("next")}")
    expect first.int_at("listings.size") == 2 and second.text_at("listings.0.title") == "c"
    expect second.json_at("next") == "null"
  })
}

test "a confirmed value outlasts a new title, a new definition and a power loss" with scenarios {
  with_category("giyim", clothes, () => {
    ann = sign_up("ann")
    path = listed(ann, "giyim", "MAVİ 1.500 lt")
    _ = confirm(ann, path, `"brand": {"value": "mavi"}, "size": {"value": null}`)
    reply = confirm(ann, path, `"volume": {"value": "1500", "unit": "ml"}`)
    expect reply.json_at("fields.brand")
      == `{"status":"confirmed","value":"Mavi","evidence":{"start":0,"end":4,"text":"MAVİ"}}`
    expect reply.text_at("fields.volume.evidence.text") == "1.500 lt"
    expect reply.text_at("fields.color.status") == "empty"

    expect ann.patch(path, `{"title":"Nike M 2 lt"}`).status() == 200
    changed = clothes.replace(`"ml"`, `"cc"`).replace(`"brand"`, `"maker"`)
    expect publish(log_in("boss"), "giyim", changed, replaces: 1).status() == 200
    power_loss()
    start([])

    later = ann.get(path)
    expect later.json_at("fields.brand") == `{"status":"confirmed","value":"Mavi"}`
    expect later.json_at("fields.volume") == `{"status":"confirmed","value":"1500","unit":"ml"}`
    expect later.json_at("fields.size") == `{"status":"confirmed","value":null}`
    expect later.text_at("fields.maker.value") == "Nike"
  })
}

test "a confirmed amount is still the same amount when the first unit changes" with scenarios {
  with_category("giyim", clothes, () => {
    (ann, boss) = (sign_up("ann"), log_in("boss"))
    path = listed(ann, "giyim", "Süt 1,5 lt")
    _ = confirm(ann, path, `"volume": {"value": "1500", "unit": "ml"}`)
    in_liters = clothes
      .replace(`"min": 5`, `"min": 0`)
      .replace(`{"name": "ml"}, `, "")
      .replace(`, "factor": 1000}`, `}, {"name": "ml", "factor": 0.001}`)

    trial = try_out(boss, "giyim", in_liters)
    expect trial.json_at("report.attributes.volume.proposed")
      == `{"right":1,"tied":0,"missed":0,"wrong":0}`
    expect publish(boss, "giyim", in_liters, replaces: 1).status() == 200
    expect ann.get(path).json_at("fields.volume")
      == `{"status":"confirmed","value":"1500","unit":"ml","evidence":{"start":4,"end":10,"text":"1,5 lt"}}`
  })
}

test "a seller has to withdraw a confirmed value before giving another" with scenarios {
  with_category("giyim", clothes, () => {
    ann = sign_up("ann")
    path = listed(ann, "giyim", "Nike Kırmızı")
    expect confirm(ann, path, `"color": {"value": "Al"}`).text_at("fields.color.value") == "Al"
    expect confirm(ann, path, `"color": {"value": "AL"}`).text_at("fields.color.value") == "Al"
    expect confirm(ann, path, `"brand": {"value": "Nike"}, "color": {"value": null}`).status()
      == 409
    expect ann.get(path).text_at("fields.brand.status") == "filled"

    expect ann.delete("{path}/confirmations/color").text_at("fields.color.value") == "Kırmızı"
    expect ann.delete("{path}/confirmations/color").status() == 404
    expect confirm(ann, path, `"color": {"value": null}`).status() == 200
  })
}

test "a correction that only adds a sign is saved as the seller wrote it" with scenarios {
  with_category("giyim", clothes, () => {
    ann = sign_up("ann")
    expect publish(log_in("boss"), "giyim", clothes.replace("2XL", "1.50"), replaces: 1).status()
      == 200
    path = listed(ann, "giyim", "Gözlük -1.50")
    expect confirm(ann, path, `"size": {"value": "-1.50"}`).text_at("fields.size.value") == "-1.50"
    expect confirm(ann, path, `"size": {"value": "1.50"}`).status() == 409
  })
}

fn confirm_age(seller: TestClient, path: Str, age: Str) -> Reply {
  confirm(seller, path, `"age": ` + json.object().put("value", age).finish())
}

// How the age of "Zıbın 3-6 Ay" is shown, once it's confirmed in this spelling.
fn cited_age(age: Str) -> Text {
  `{"status":"confirmed","value":"` + age + `","evidence":{"start":6,"end":12,"text":"3-6 Ay"}}`
}

test "an answer is the same as a range, with any dash or a space between its numbers"
    with scenarios {
  with_category("karma", numbered_goods, () => {
    ann = sign_up("ann")
    for age in ["3 - 6 ay", "3–6 Ay", "3 6 Ay"] {
      path = listed(ann, "karma", "Zıbın 3-6 Ay")
      expect confirm_age(ann, path, age).json_at("fields.age") == cited_age("3-6 Ay")
      expect confirm_age(ann, path, "3-6 Ay").status() == 200
    }

    for age in ["3/6 Ay", "36 Ay"] {
      expect confirm_age(ann, listed(ann, "karma", "Zıbın 3-6 Ay"), age).json_at("fields.age")
        == `{"status":"confirmed","value":"` + age + `"}`
    }
  })
}

test "a range that's already saved keeps its spelling, and is the same as the name" with scenarios {
  with_category("karma", numbered_goods.replace("3-6 Ay", "0 Ay"), () => {
    (ann, boss) = (sign_up("ann"), log_in("boss"))
    path = listed(ann, "karma", "Zıbın 3-6 Ay")
    expect confirm_age(ann, path, "3 - 6 Ay").status() == 200
    expect publish(boss, "karma", numbered_goods, replaces: 1).status() == 200

    kill()
    start([])
    expect ann.get(path).json_at("fields.age") == cited_age("3 - 6 Ay")
    expect confirm_age(ann, path, "3-6 Ay").json_at("fields.age") == cited_age("3 - 6 Ay")
    expect try_out(boss, "karma", numbered_goods).json_at("report.attributes.age.proposed")
      == `{"right":1,"tied":0,"missed":0,"wrong":0}`
  })
}

test "two values may differ in just a range's dash, and the seller's choice is saved as sent"
    with scenarios {
  twins = numbered_goods.replace("6 - 9 Ay", "3 - 6 Ay")
  with_category("karma", twins, () => {
    (ann, boss) = (sign_up("ann"), log_in("boss"))
    kill()
    start([])
    expect publish(boss, "karma", twins, replaces: 1).status() == 200
    for age in ["3-6 Ay", "3 - 6 Ay"] {
      path = listed(ann, "karma", "Zıbın 3-6 Ay")
      expect ann.get(path).int_at("fields.age.options.size") == 2
      expect confirm_age(ann, path, age).json_at("fields.age") == cited_age(age)
    }
  })
}

test "a value can be withdrawn again and again, also after a failed try or a crash" with scenarios {
  with_category("giyim", clothes, () => {
    ann = sign_up("ann")
    path = listed(ann, "giyim", "Nike Kırmızı")
    for round in 0..3 {
      expect confirm(ann, path, `"color": {"value": "Al"}, "size": {"value": null}`).status() == 200
      if round == 2 {
        kill()
        start([])
      }

      expect ann.delete("{path}/confirmations/brand").status() == 404
      reply = ann.delete("{path}/confirmations/color")
      expect reply.text_at("fields.color.status") == "filled"
      expect reply.text_at("fields.size.status") == "confirmed"
    }
  })
}

test "withdrawals that are sent at once each drop their own value" with scenarios {
  with_category("giyim", clothes, () => {
    ann = sign_up("ann")
    path = listed(ann, "giyim", "Çorap")
    _ = confirm(
      ann,
      path,
      `"brand": {"value": null}, "color": {"value": null}, "size": {"value": null}`,
    )
    keys = ["color", "color", "size"]
    statuses = simulate(
      only: [],
      () => tasks.map_index(3, i => ann.delete("{path}/confirmations/{keys[i]}").status()),
    )

    expect statuses[..2].sorted() == [200, 404] and statuses[2] == 200
    saved = ann.get(path)
    expect ["brand", "color", "size"].map(key => saved.text_at("fields.{key}.status"))
      == ["confirmed", "empty", "empty"]
  })
}

test "an answer that doesn't suit its attribute is refused" with scenarios {
  with_category("giyim", clothes, () => {
    ann = sign_up("ann")
    path = listed(ann, "giyim", "Nike")
    for fields in [
      "",
      `"season": {"value": "Yaz"}`,
      `"brand": {}`,
      `"brand": {"value": " - "}`,
      `"brand": {"value": "Nike", "unit": "ml"}`,
      `"brand": {"value": "Nike"}, "brand": {"value": "Mavi"}`,
      `"volume": {"value": "500"}`,
      `"volume": {"value": "5", "unit": "lt"}`,
      `"volume": {"value": "15.500", "unit": "ml"}`,
      `"volume": {"value": "-7", "unit": "ml"}`,
      `"pack": {"value": "2.5", "unit": "adet"}`,
      `"pack": {"value": "101", "unit": "adet"}`,
    ] {
      expect confirm(ann, path, fields).status() == 400
    }
  })
}

test "of two answers sent at once, the accepted one stays while the title and definition change"
    with scenarios {
  with_category("giyim", clothes, () => {
    (ann, boss) = (sign_up("ann"), log_in("boss"))
    path = listed(ann, "giyim", "Siyah Beyaz")
    statuses = simulate(only: [], () => tasks.map_index(4, i => match i {
      0 => confirm(ann, path, `"color": {"value": "Siyah"}`).status()
      1 => confirm(ann, path, `"color": {"value": "Beyaz"}`).status()
      2 => ann.patch(path, `{"title":"Kırmızı"}`).status()
      else => publish(boss, "giyim", clothes.replace("Siyah", "Kara"), replaces: 1).status()
    }))

    expect statuses[..2].sorted() == [200, 409] and statuses[2..] == [200, 200]
    saved = ann.get(path)
    expect saved.text_at("title") == "Kırmızı"
    expect saved.text_at("fields.color.value") == if statuses[0] == 200 { "Siyah" } else { "Beyaz" }
  })
}

test "a trial uses every seller's confirmed listings in the category, and changes nothing"
    with scenarios {
  with_category("giyim", clothes, () => {
    (ann, bo, boss) = (sign_up("ann"), sign_up("bo"), log_in("boss"))
    (gray, white, draft) =
      (listed(ann, "giyim", "Gri"), listed(bo, "giyim", "Beyaz"), listed(bo, "giyim", "Gri taslak"))
    _ = confirm(ann, gray, `"color": {"value": "Gri"}`)
    _ = confirm(bo, white, `"color": {"value": "Beyaz"}`)
    _ = confirm(bo, draft, `"color": {"value": "Gri"}`)
    _ = bo.delete("{draft}/confirmations/color")

    proposed = clothes.replace("Beyaz", "Gri")
    expect try_out(anonymous(), "giyim", proposed).status() == 401
    expect try_out(ann, "giyim", proposed).status() == 403
    reply = try_out(boss, "giyim", proposed)
    expect reply.int_at("confirmed_listings") == 2 and reply.json_at("next") == "null"
    expect reply.text_at("report.better.examples.0.title") == "Gri"
    expect reply.json_at("report.worse.examples.0.proposed")
      == `{"verdict":"missed","field":{"status":"empty"}}`
    expect not reply.contains("taslak")

    expect boss.get("/categories/giyim").int_at("version") == 1
    expect bo.get(draft).text_at("fields.color.status") == "empty"

    first = try_out(boss, "giyim", proposed, "?limit=1")
    second = try_out(boss, "giyim", proposed, "?limit=1&from={first.text_at("next")}")
    expect first.int_at("report.worse.count") + second.int_at("report.worse.count") == 1
    expect second.int_at("report.listings") == 1 and second.json_at("next") == "null"

    expect publish(boss, "ev", clothes).status() == 201
    expect try_out(boss, "ev", proposed).int_at("report.listings") == 0
    expect try_out(boss, "yok", proposed).status() == 404
    expect try_out(boss, "giyim", clothes.replace("Beyaz", "SİYAH")).status() == 400
  })
}

test "a seller chooses or corrects a doubtful amount, and a trial judges it as a tie"
    with scenarios {
  with_category("pazar", market, () => {
    (ann, boss) = (sign_up("ann"), log_in("boss"))
    (diapers, water) =
      (listed(ann, "pazar", "Bez No 4 - 60 adet"), listed(ann, "pazar", "Su 1 / 2 lt"))
    sixty = `"value":"60","unit":"adet","evidence":{"start":11,"end":18,"text":"60 adet"}`
    expect ann.get(diapers).json_at("fields.pack")
      == `{"status":"tied","options":[{` + sixty + "}]}"
    expect confirm(ann, diapers, `"pack": {"value": "60", "unit": "adet"}`).json_at("fields.pack")
      == `{"status":"confirmed",` + sixty + "}"
    expect confirm(ann, water, `"volume": {"value": "500", "unit": "ml"}`).json_at("fields.volume")
      == `{"status":"confirmed","value":"500","unit":"ml"}`

    trial = try_out(boss, "pazar", market)
    for side in ["current", "proposed"] {
      expect trial.json_at("report.attributes.pack.{side}")
        == `{"right":0,"tied":1,"missed":0,"wrong":0}`
      expect trial.json_at("report.attributes.volume.{side}")
        == `{"right":0,"tied":0,"missed":1,"wrong":0}`
    }
  })
}

test "a reply says which evidence is loose, and a confirmed value may cite a guess" with scenarios {
  with_category("carsi", loose_goods, () => {
    ann = sign_up("ann")
    expect extract(ann, "carsi", "Ulker yesil yunlu 2 duzine").json_at("fields.color")
      == `{"status":"filled","value":"Yeşil","evidence":{"start":6,"end":11,"text":"yesil","loose":true}}`
    expect extract(ann, "carsi", "KIRMIZI").json_at("fields.color.evidence")
      == `{"start":0,"end":7,"text":"KIRMIZI"}`

    path = listed(ann, "carsi", "NIKE yesil")
    nike = `"value":"Nike","evidence":{"start":0,"end":4,"text":"NIKE","loose":true}`
    expect ann.get(path).json_at("fields.brand") == `{"status":"tied","options":[{` + nike + "}]}"
    reply = confirm(ann, path, `"brand": {"value": "Nike"}, "color": {"value": "yesil"}`)
    expect reply.json_at("fields.brand") == `{"status":"confirmed",` + nike + "}"
    expect reply.json_at("fields.color") == `{"status":"confirmed","value":"yesil"}`
    expect confirm(ann, path, `"color": {"value": "Yeşil"}`).status() == 409
  })
}

test "a manager tries loose letters, and makes a synonym of the guess that sellers accept"
    with scenarios {
  with_category("carsi", strict_goods, () => {
    (ann, boss) = (sign_up("ann"), log_in("boss"))
    (green, silver) = (listed(ann, "carsi", "NIKE yesil"), listed(ann, "carsi", "Nıke SIYAH"))
    expect ann.get(green).body.count(`{"status":"empty"}`) == 5
    _ = confirm(ann, green, `"brand": {"value": "Nike"}, "color": {"value": "Yeşil"}`)
    _ = confirm(ann, silver, `"brand": {"value": "Nike"}, "color": {"value": "Gümüş"}`)
    expect try_out(boss, "carsi", strict_goods).json_at("report.guesses") == "[]"

    first = try_out(boss, "carsi", loose_goods)
    missed = `{"current":{"right":0,"tied":0,"missed":2,"wrong":0},`
    expect first.json_at("report.attributes.brand")
      == missed + `"proposed":{"right":0,"tied":2,"missed":0,"wrong":0}}`
    expect first.json_at("report.attributes.color")
      == missed + `"proposed":{"right":1,"tied":0,"missed":1,"wrong":0}}`
    expect first.int_at("report.better.count") == 3 and first.int_at("report.worse.count") == 0
    nike = `{"attribute":"brand","text":"nıke","value":"Nike","accepted":2,"refused":0}`
    black = `{"attribute":"color","text":"sıyah","value":"Siyah","accepted":0,"refused":1}`
    expect first.json_at("report.guesses") == "[{nike},{black}]"

    with_synonym = loose_goods.replace(`"Nike"`, `"Nike", "synonyms": ["NIKE"]`)
    second = try_out(boss, "carsi", with_synonym)
    expect second.int_at("report.attributes.brand.proposed.right") == 2
    expect second.json_at("report.guesses") == "[{black}]"
    expect publish(boss, "carsi", with_synonym, replaces: 1).status() == 200
    kill()
    start([])

    expect boss.get("/categories/carsi").body.count(`"loose_letters":true`) == 5
    expect extract(ann, "carsi", "NIKE Corap").json_at("fields.brand")
      == `{"status":"filled","value":"Nike","evidence":{"start":0,"end":4,"text":"NIKE"}}`
    expect ann.get(green).json_at("fields.color")
      == `{"status":"confirmed","value":"Yeşil","evidence":{"start":5,"end":10,"text":"yesil","loose":true}}`
    expect ann.get(silver).json_at("fields.color") == `{"status":"confirmed","value":"Gümüş"}`
  })
}

test "accepting confirms a listing's suggestions, which then count in trials" with scenarios {
  with_category("corap", socks, () => {
    ann = sign_up("ann")
    path = listed(ann, "corap", "NIKE yesil 6 CIFT")
    reply = accept(ann, path)
    expect reply.status() == 200
    expect reply.json_at("fields.brand")
      == `{"status":"confirmed","value":"Nike","evidence":{"start":0,"end":4,"text":"NIKE","loose":true}}`
    expect reply.json_at("fields.color")
      == `{"status":"confirmed","value":"Yeşil","evidence":{"start":5,"end":10,"text":"yesil","loose":true}}`
    expect reply.json_at("fields.pack")
      == `{"status":"confirmed","value":"6","unit":"çift","evidence":{"start":11,"end":17,"text":"6 CIFT","loose":true}}`
    expect reply.json_at("fields.material") == `{"status":"empty"}`
    expect accept(ann, path).body == reply.body
    power_loss()
    start([])
    expect ann.get(path).body == reply.body

    nothing = accept(ann, listed(ann, "corap", "Çorap"))
    expect nothing.status() == 200 and nothing.body.count(`{"status":"empty"}`) == 4

    trial = try_out(log_in("boss"), "corap", socks)
    expect trial.int_at("confirmed_listings") == 1 and trial.int_at("report.listings") == 1
    for (key, verdict) in [("color", "right"), ("brand", "tied"), ("pack", "tied")] {
      expect trial.int_at("report.attributes.{key}.proposed.{verdict}") == 1
    }

    expect trial.json_at("report.guesses")
      == `[{"attribute":"brand","text":"nıke","value":"Nike","accepted":1,"refused":0}]`
  })
}

test "an accepted value outlasts a new title and definition, until it's withdrawn" with scenarios {
  with_category("corap", socks, () => {
    ann = sign_up("ann")
    path = listed(ann, "corap", "NIKE yesil 6 CIFT")
    _ = accept(ann, path)
    nike = `{"status":"confirmed","value":"Nike"}`
    retitled = ann.patch(path, `{"title":"Ülker Siyah"}`)
    expect retitled.json_at("fields.brand") == nike
    expect retitled.json_at("fields.color") == `{"status":"confirmed","value":"Yeşil"}`
    expect retitled.json_at("fields.pack") == `{"status":"confirmed","value":"6","unit":"çift"}`
    refusal = confirm(ann, path, `"color": {"value": "Siyah"}`)
    expect refusal.status() == 409 and refusal.text_at("error") == "already_confirmed"

    expect ann.delete("{path}/confirmations/color").status() == 200
    reply = accept(ann, path)
    expect reply.json_at("fields.color")
      == `{"status":"confirmed","value":"Siyah","evidence":{"start":6,"end":11,"text":"Siyah"}}`
    expect reply.json_at("fields.brand") == nike

    changed = socks.replace("Nike", "Puma").replace("çift", "adet")
    expect publish(log_in("boss"), "corap", changed, replaces: 1).status() == 200
    expect accept(ann, path).body == reply.body
  })
}

test "accepting takes a doubtful amount, and leaves a tie with two options" with scenarios {
  with_category("corap", socks, () => {
    ann = sign_up("ann")
    reply = accept(ann, listed(ann, "corap", "Nike KIRMIZI SIYAH 3 - 4 çift"))
    expect reply.json_at("fields.brand")
      == `{"status":"confirmed","value":"Nike","evidence":{"start":0,"end":4,"text":"Nike"}}`
    expect reply.json_at("fields.pack")
      == `{"status":"confirmed","value":"4","unit":"çift","evidence":{"start":23,"end":29,"text":"4 çift"}}`
    expect reply.text_at("fields.color.status") == "tied"
    expect [0, 1].map(at => reply.text_at("fields.color.options.{at}.value"))
      == ["Kırmızı", "Siyah"]
  })
}

test "only its seller accepts a listing, and her earlier answers stay" with scenarios {
  with_category("corap", socks, () => {
    (ann, meral, boss) = (sign_up("ann"), sign_up("meral"), log_in("boss"))
    expect boss.put(role_path("meral"), `{"role":"manager"}`).status() == 204
    path = listed(ann, "corap", "NIKE Siyah 2 çift")
    _ = confirm(ann, path, `"color": {"value": "Yeşil"}, "pack": {"value": null}`)
    for other in [sign_up("bo"), meral, boss] { expect accept(other, path).status() == 404 }
    expect accept(anonymous(), path).status() == 401
    expect accept(ann, "/listings/yok").status() == 404
    expect ann.get(path).text_at("fields.brand.status") == "tied"

    reply = accept(ann, path)
    expect reply.json_at("fields.brand")
      == `{"status":"confirmed","value":"Nike","evidence":{"start":0,"end":4,"text":"NIKE","loose":true}}`
    expect reply.json_at("fields.color") == `{"status":"confirmed","value":"Yeşil"}`
    expect reply.json_at("fields.pack") == `{"status":"confirmed","value":null}`
  })
}

test "accepting leaves a word that two attributes suggest, until the seller answers one"
    with scenarios {
  with_category("giyim", clothes, () => {
    ann = sign_up("ann")
    path = listed(ann, "giyim", "MAVİ Çorap 3lü")
    reply = accept(ann, path)
    expect ["brand", "color", "pack"].map(key => reply.text_at("fields.{key}.status"))
      == ["tied", "tied", "confirmed"]
    expect accept(ann, path).body == reply.body

    _ = confirm(ann, path, `"brand": {"value": null}`)
    expect accept(ann, path).json_at("fields.color")
      == `{"status":"confirmed","value":"Mavi","evidence":{"start":0,"end":4,"text":"MAVİ"}}`
  })
}

test "a suggestion that only appears by accepting waits for the next request" with scenarios {
  rivals = socks
    .replace("Ülker", "Siyah")
    .replace("Kırmızı", "Gümüş")
    .replace(`"Yün"}`, `"Gümüs"}, {"name": "Gümüş"}`)
  with_category("corap", rivals, () => {
    ann = sign_up("ann")
    path = listed(ann, "corap", "Siyah gumus")
    expect ann.get(path).int_at("fields.color.options.size") == 2

    first = accept(ann, path)
    expect first.text_at("fields.brand.status") == "confirmed"
    expect first.int_at("fields.color.options.size") == 1
    expect accept(ann, path).text_at("fields.color.status") == "confirmed"
  })
}

test "accepting saves the spelling and unit that were shown, in just the listing that's named"
    with scenarios {
  with_category("giyim", clothes.replace(`"Nike"`, `" NiKE. "`), () => {
    (ann, bo) = (sign_up("ann"), sign_up("bo"))
    title = "nike'ın al 1,5 lt"
    (path, twin, his) =
      (listed(ann, "giyim", title), listed(ann, "giyim", title), listed(bo, "giyim", title))
    shown = ann.get(path)
    expect shown.body.count(`"filled"`) == 3
    expect accept(ann, path).body == shown.body.replace(`"filled"`, `"confirmed"`)
    expect ann.get(twin).json_at("fields") == shown.json_at("fields")
    expect bo.get(his).json_at("fields") == shown.json_at("fields")
  })
}

test "accepting goes by one title, and loses no answer that's sent at the same time"
    with scenarios {
  with_category("corap", socks, () => {
    (ann, boss) = (sign_up("ann"), log_in("boss"))
    path = listed(ann, "corap", "Nike Siyah 2 çift")
    statuses = simulate(only: [], () => tasks.map_index(4, i => match i {
      0 => confirm(ann, path, `"color": {"value": "Gri"}`).status()
      1 => accept(ann, path).status()
      2 => ann.patch(path, `{"title":"Ülker Siyah 3 çift"}`).status()
      else => publish(boss, "corap", socks.replace("Yün", "Keten"), replaces: 1).status()
    }))

    expect statuses[1..] == [200, 200, 200]
    saved = ann.get(path)
    expect saved.text_at("title") == "Ülker Siyah 3 çift" and saved.body.count(`"confirmed"`) == 3
    expect (statuses[0], saved.text_at("fields.color.value")) is (200, "Gri") | (409, "Siyah")
    expect (saved.text_at("fields.brand.value"), saved.text_at("fields.pack.value")) is (
      "Nike",
      "2",
    ) | ("Ülker", "3")
  })
}

// This runs many times, each with a different fault: a crash, a power loss, a full disk or a
// failed sync.
test "whatever fails, an acknowledged listing is kept and a retry doesn't save it twice"
    with scenarios {
  with_category("giyim", clothes, () => {
    ann = sign_up("ann")
    clients = [0, 1].map(i => ann.with_header("idempotency-key", "key-{i}"))
    replies = simulate(() => tasks.map_index(2, i => add_listing(clients[i], "giyim", "Nike")))

    saved = ann.get("/listings")
    for reply in replies {
      if reply.end is :status(201) { expect saved.contains(reply.text_at("id")) }
    }

    for client in clients { expect add_listing(client, "giyim", "Nike").status() == 201 }
    expect ann.get("/listings").int_at("listings.size") == 2
  })
}

test "an empty join code stops the server from starting" with scenarios {
  scenarios.run(main, autostart: false, () => {
    ended = scenarios.run_command("JOIN_CODE=")
    expect ended.exit_code == 2 and ended.stderr.contains("JOIN_CODE: can't be empty")
  })
}
