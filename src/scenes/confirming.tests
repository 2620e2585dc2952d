// Confirming, correcting and withdrawing values.
import json
import tasks
import server/scenarios { Reply, TestClient, kill, power_loss, start }
import ../samples { baby, clothes, numbered_goods }
import ./steps { confirm, extract, listed, log_in, publish, sign_up, try_out, with_category }

test "a confirmed value outlasts a new title, a new definition and a power loss" with scenarios {
  with_category("giyim", clothes, () => {
    ann = sign_up("ann")
    path = listed(ann, "giyim", "MAVİ 1.500 lt")
    _ = confirm(ann, path, `"brand": {"value": "mavi"}, "size": {"value": null}`)
    reply = confirm(ann, path, `"volume": {"value": "1500", "unit": "ml"}`)
    expect reply.json_at("fields.brand")
      == `{"status":"confirmed","value":"Mavi","evidence":{"start":0,"end":4,"text":"MAVİ"}}`
    expect reply.text_at("fields.volume.evidence.text") == "1.500 lt"
    expect reply.text_at("fields.color.status") == "empty"

    expect ann.patch(path, `{"title":"Nike M 2 lt"}`).status() == 200
    changed = clothes.replace(`"ml"`, `"cc"`).replace(`"brand"`, `"maker"`)
    expect publish(log_in("boss"), "giyim", changed, replaces: 1).status() == 200
    power_loss()
    start([])

    later = ann.get(path)
    expect later.json_at("fields.brand") == `{"status":"confirmed","value":"Mavi"}`
    expect later.json_at("fields.volume") == `{"status":"confirmed","value":"1500","unit":"ml"}`
    expect later.json_at("fields.size") == `{"status":"confirmed","value":null}`
    expect later.text_at("fields.maker.value") == "Nike"
  })
}

test "a confirmed amount is still the same amount when the first unit changes" with scenarios {
  with_category("giyim", clothes, () => {
    (ann, boss) = (sign_up("ann"), log_in("boss"))
    path = listed(ann, "giyim", "Süt 1,5 lt")
    _ = confirm(ann, path, `"volume": {"value": "1500", "unit": "ml"}`)
    in_liters = clothes
      .replace(`"min": 5`, `"min": 0`)
      .replace(`{"name": "ml"}, `, "")
      .replace(`, "factor": 1000}`, `}, {"name": "ml", "factor": 0.001}`)

    trial = try_out(boss, "giyim", in_liters)
    expect trial.json_at("report.attributes.volume.proposed")
      == `{"right":1,"tied":0,"missed":0,"wrong":0}`
    expect publish(boss, "giyim", in_liters, replaces: 1).status() == 200
    expect ann.get(path).json_at("fields.volume")
      == `{"status":"confirmed","value":"1500","unit":"ml","evidence":{"start":4,"end":10,"text":"1,5 lt"}}`
  })
}

test "a confirmed amount is also converted from a unit that comes before its number"
    with scenarios {
  with_category("bebek", baby, () => {
    (ann, boss) = (sign_up("ann"), log_in("boss"))
    path = listed(ann, "bebek", "Mendil paket 3")
    _ = confirm(ann, path, `"pack": {"value": "3", "unit": "paket"}`)
    in_pieces =
      baby.replace(`{"name": "paket",`, `{"name": "adet"}, {"name": "paket", "factor": 10,`)

    trial = try_out(boss, "bebek", in_pieces)
    for side in ["current", "proposed"] {
      expect trial.json_at("report.attributes.pack.{side}")
        == `{"right":1,"tied":0,"missed":0,"wrong":0}`
    }

    expect publish(boss, "bebek", in_pieces, replaces: 1).status() == 200
    cited = `"evidence":{"start":7,"end":14,"text":"paket 3"}}`
    expect ann.get(path).json_at("fields.pack")
      == `{"status":"confirmed","value":"3","unit":"paket",` + cited
    expect extract(ann, "bebek", "Mendil paket 3").json_at("fields.pack")
      == `{"status":"filled","value":"30","unit":"adet",` + cited
  })
}

test "once its attribute is removed, a confirmed value can be withdrawn but not sent again"
    with scenarios {
  with_category("bebek", baby, () => {
    ann = sign_up("ann")
    path = listed(ann, "bebek", "Patik 6")
    _ = confirm(ann, path, `"size": {"value": "6"}`)
    without_size = baby.replace(`{"key": "size", "values": [{"name": "6"}]},`, "")
    expect publish(log_in("boss"), "bebek", without_size, replaces: 1).status() == 200
    expect ann.get(path).json_at("fields.size") == `{"status":"confirmed","value":"6"}`

    refusal = confirm(ann, path, `"size": {"value": "6"}`)
    expect refusal.status() == 400 and refusal.text_at("error") == "no_attribute"
    reply = ann.delete("{path}/confirmations/size")
    expect reply.status() == 200 and not reply.body.contains(`"size"`)
  })
}

test "a seller has to withdraw a confirmed value before giving another" with scenarios {
  with_category("giyim", clothes, () => {
    ann = sign_up("ann")
    path = listed(ann, "giyim", "Nike Kırmızı")
    expect confirm(ann, path, `"color": {"value": "Al"}`).text_at("fields.color.value") == "Al"
    expect confirm(ann, path, `"color": {"value": "AL"}`).text_at("fields.color.value") == "Al"
    expect confirm(ann, path, `"brand": {"value": "Nike"}, "color": {"value": null}`).status()
      == 409
    expect ann.get(path).text_at("fields.brand.status") == "filled"

    expect ann.delete("{path}/confirmations/color").text_at("fields.color.value") == "Kırmızı"
    expect ann.delete("{path}/confirmations/color").status() == 404
    expect confirm(ann, path, `"color": {"value": null}`).status() == 200
  })
}

test "a value can be withdrawn again and again, also after a failed try or a crash" with scenarios {
  with_category("giyim", clothes, () => {
    ann = sign_up("ann")
    path = listed(ann, "giyim", "Nike Kırmızı")
    for round in 0..3 {
      expect confirm(ann, path, `"color": {"value": "Al"}, "size": {"value": null}`).status() == 200
      if round == 2 {
        kill()
        start([])
      }

      expect ann.delete("{path}/confirmations/brand").status() == 404
      reply = ann.delete("{path}/confirmations/color")
      expect reply.text_at("fields.color.status") == "filled"
      expect reply.text_at("fields.size.status") == "confirmed"
    }
  })
}

test "withdrawals that are sent at once each drop their own value" with scenarios {
  with_category("giyim", clothes, () => {
    ann = sign_up("ann")
    path = listed(ann, "giyim", "Çorap")
    _ = confirm(
      ann,
      path,
      `"brand": {"value": null}, "color": {"value": null}, "size": {"value": null}`,
    )
    keys = ["color", "color", "size"]
    statuses = simulate(
      only: [],
      () => tasks.map_index(3, i => ann.delete("{path}/confirmations/{keys[i]}").status()),
    )

    expect statuses[..2].sorted() == [200, 404] and statuses[2] == 200
    saved = ann.get(path)
    expect ["brand", "color", "size"].map(key => saved.text_at("fields.{key}.status"))
      == ["confirmed", "empty", "empty"]
  })
}

test "an answer that doesn't suit its attribute is refused" with scenarios {
  with_category("giyim", clothes, () => {
    ann = sign_up("ann")
    path = listed(ann, "giyim", "Nike")
    for fields in [
      "",
      `"season": {"value": "Yaz"}`,
      `"brand": {}`,
      `"brand": {"value": " - "}`,
      `"brand": {"value": "Nike", "unit": "ml"}`,
      `"brand": {"value": "Nike"}, "brand": {"value": "Mavi"}`,
      `"volume": {"value": "500"}`,
      `"volume": {"value": "5", "unit": "lt"}`,
      `"volume": {"value": "15.500", "unit": "ml"}`,
      `"volume": {"value": "-7", "unit": "ml"}`,
      `"pack": {"value": "2.5", "unit": "adet"}`,
      `"pack": {"value": "101", "unit": "adet"}`,
    ] {
      expect confirm(ann, path, fields).status() == 400
    }
  })
}

test "of two answers sent at once, the accepted one stays while the title and definition change"
    with scenarios {
  with_category("giyim", clothes, () => {
    (ann, boss) = (sign_up("ann"), log_in("boss"))
    path = listed(ann, "giyim", "Siyah Beyaz")
    statuses = simulate(only: [], () => tasks.map_index(4, i => match i {
      0 => confirm(ann, path, `"color": {"value": "Siyah"}`).status()
      1 => confirm(ann, path, `"color": {"value": "Beyaz"}`).status()
      2 => ann.patch(path, `{"title":"Kırmızı"}`).status()
      else => publish(boss, "giyim", clothes.replace("Siyah", "Kara"), replaces: 1).status()
    }))

    expect statuses[..2].sorted() == [200, 409] and statuses[2..] == [200, 200]
    saved = ann.get(path)
    expect saved.text_at("title") == "Kırmızı"
    expect saved.text_at("fields.color.value") == if statuses[0] == 200 { "Siyah" } else { "Beyaz" }
  })
}

test "a correction that only adds a sign is saved as the seller wrote it" with scenarios {
  with_category("giyim", clothes, () => {
    ann = sign_up("ann")
    expect publish(log_in("boss"), "giyim", clothes.replace("2XL", "1.50"), replaces: 1).status()
      == 200
    path = listed(ann, "giyim", "Gözlük -1.50")
    expect confirm(ann, path, `"size": {"value": "-1.50"}`).text_at("fields.size.value") == "-1.50"
    expect confirm(ann, path, `"size": {"value": "1.50"}`).status() == 409
  })
}

fn confirm_age(seller: TestClient, path: Str, age: Str) -> Reply {
  confirm(seller, path, `"age": ` + json.object().put("value", age).finish())
}

// How the age of "Zıbın 3-6 Ay" is shown, once it's confirmed in this spelling.
fn cited_age(age: Str) -> Text {
  `{"status":"confirmed","value":"` + age + `","evidence":{"start":6,"end":12,"text":"3-6 Ay"}}`
}

test "an answer is the same as a range, with any dash or a space between its numbers"
    with scenarios {
  with_category("karma", numbered_goods, () => {
    ann = sign_up("ann")
    for age in ["3 - 6 ay", "3–6 Ay", "3 6 Ay"] {
      path = listed(ann, "karma", "Zıbın 3-6 Ay")
      expect confirm_age(ann, path, age).json_at("fields.age") == cited_age("3-6 Ay")
      expect confirm_age(ann, path, "3-6 Ay").status() == 200
    }

    for age in ["3/6 Ay", "36 Ay"] {
      expect confirm_age(ann, listed(ann, "karma", "Zıbın 3-6 Ay"), age).json_at("fields.age")
        == `{"status":"confirmed","value":"` + age + `"}`
    }
  })
}

test "a range that's already saved keeps its spelling, and is the same as the name" with scenarios {
  with_category("karma", numbered_goods.replace("3-6 Ay", "0 Ay"), () => {
    (ann, boss) = (sign_up("ann"), log_in("boss"))
    path = listed(ann, "karma", "Zıbın 3-6 Ay")
    expect confirm_age(ann, path, "3 - 6 Ay").status() == 200
    expect publish(boss, "karma", numbered_goods, replaces: 1).status() == 200

    kill()
    start([])
    expect ann.get(path).json_at("fields.age") == cited_age("3 - 6 Ay")
    expect confirm_age(ann, path, "3-6 Ay").json_at("fields.age") == cited_age("3 - 6 Ay")
    expect try_out(boss, "karma", numbered_goods).json_at("report.attributes.age.proposed")
      == `{"right":1,"tied":0,"missed":0,"wrong":0}`
  })
}

test "two values may differ in just a range's dash, and the seller's choice is saved as sent"
    with scenarios {
  twins = numbered_goods.replace("6 - 9 Ay", "3 - 6 Ay")
  with_category("karma", twins, () => {
    (ann, boss) = (sign_up("ann"), log_in("boss"))
    kill()
    start([])
    expect publish(boss, "karma", twins, replaces: 1).status() == 200
    for age in ["3-6 Ay", "3 - 6 Ay"] {
      path = listed(ann, "karma", "Zıbın 3-6 Ay")
      expect ann.get(path).int_at("fields.age.options.size") == 2
      expect confirm_age(ann, path, age).json_at("fields.age") == cited_age(age)
    }
  })
}
