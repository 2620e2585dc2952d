// Accepting a listing's suggestions.
import tasks
import server/scenarios { anonymous, power_loss, start }
import ../samples { baby, clothes, socks }
import ./steps {
  accept, confirm, listed, log_in, publish, role_path, sign_up, try_out, with_category,
}

test "accepting confirms a listing's suggestions, which then count in trials" with scenarios {
  with_category("corap", socks, () => {
    ann = sign_up("ann")
    path = listed(ann, "corap", "NIKE yesil 6 CIFT")
    reply = accept(ann, path)
    expect reply.status() == 200
    expect reply.json_at("fields.brand")
      == `{"status":"confirmed","value":"Nike","evidence":{"start":0,"end":4,"text":"NIKE","loose":true}}`
    expect reply.json_at("fields.color")
      == `{"status":"confirmed","value":"Yeşil","evidence":{"start":5,"end":10,"text":"yesil","loose":true}}`
    expect reply.json_at("fields.pack")
      == `{"status":"confirmed","value":"6","unit":"çift","evidence":{"start":11,"end":17,"text":"6 CIFT","loose":true}}`
    expect reply.json_at("fields.material") == `{"status":"empty"}`
    expect accept(ann, path).body == reply.body
    power_loss()
    start([])
    expect ann.get(path).body == reply.body

    nothing = accept(ann, listed(ann, "corap", "Çorap"))
    expect nothing.status() == 200 and nothing.body.count(`{"status":"empty"}`) == 4

    trial = try_out(log_in("boss"), "corap", socks)
    expect trial.int_at("confirmed_listings") == 1 and trial.int_at("report.listings") == 1
    for (key, verdict) in [("color", "right"), ("brand", "tied"), ("pack", "tied")] {
      expect trial.int_at("report.attributes.{key}.proposed.{verdict}") == 1
    }

    expect trial.json_at("report.guesses")
      == `[{"attribute":"brand","text":"nıke","value":"Nike","accepted":1,"refused":0}]`
  })
}

test "an accepted value outlasts a new title and definition, until it's withdrawn" with scenarios {
  with_category("corap", socks, () => {
    ann = sign_up("ann")
    path = listed(ann, "corap", "NIKE yesil 6 CIFT")
    _ = accept(ann, path)
    nike = `{"status":"confirmed","value":"Nike"}`
    retitled = ann.patch(path, `{"title":"Ülker Siyah"}`)
    expect retitled.json_at("fields.brand") == nike
    expect retitled.json_at("fields.color") == `{"status":"confirmed","value":"Yeşil"}`
    expect retitled.json_at("fields.pack") == `{"status":"confirmed","value":"6","unit":"çift"}`
    refusal = confirm(ann, path, `"color": {"value": "Siyah"}`)
    expect refusal.status() == 409 and refusal.text_at("error") == "already_confirmed"

    expect ann.delete("{path}/confirmations/color").status() == 200
    reply = accept(ann, path)
    expect reply.json_at("fields.color")
      == `{"status":"confirmed","value":"Siyah","evidence":{"start":6,"end":11,"text":"Siyah"}}`
    expect reply.json_at("fields.brand") == nike

    changed = socks.replace("Nike", "Puma").replace("çift", "adet")
    expect publish(log_in("boss"), "corap", changed, replaces: 1).status() == 200
    expect accept(ann, path).body == reply.body
  })
}

test "accepting takes a doubtful amount, and leaves a tie with two options" with scenarios {
  with_category("corap", socks, () => {
    ann = sign_up("ann")
    reply = accept(ann, listed(ann, "corap", "Nike KIRMIZI SIYAH 3 - 4 çift"))
    expect reply.json_at("fields.brand")
      == `{"status":"confirmed","value":"Nike","evidence":{"start":0,"end":4,"text":"Nike"}}`
    expect reply.json_at("fields.pack")
      == `{"status":"confirmed","value":"4","unit":"çift","evidence":{"start":23,"end":29,"text":"4 çift"}}`
    expect reply.text_at("fields.color.status") == "tied"
    expect [0, 1].map(at => reply.text_at("fields.color.options.{at}.value"))
      == ["Kırmızı", "Siyah"]
  })
}

test "accepting takes a guess at a range, and leaves an amount with two readings" with scenarios {
  with_category("bebek", baby, () => {
    ann = sign_up("ann")
    reply = accept(ann, listed(ann, "bebek", "🔥 Zıbın 3 - 6 Aylik 1,000 kg"))
    expect reply.json_at("fields.age")
      == `{"status":"confirmed","value":"3-6 Ay","evidence":{"start":8,"end":19,"text":"3 - 6 Aylik","loose":true}}`
    cited = `"unit":"g","evidence":{"start":20,"end":28,"text":"1,000 kg"}`
    expect reply.json_at("fields.weight")
      == `{"status":"tied","options":[{"value":"1000",`
        + cited
        + `},{"value":"1000000",`
        + cited
        + "}]}"
    expect reply.body.count(`{"status":"empty"}`) == 3

    trial = try_out(log_in("boss"), "bebek", baby)
    for side in ["current", "proposed"] {
      expect trial.json_at("report.attributes.age.{side}")
        == `{"right":0,"tied":1,"missed":0,"wrong":0}`
    }

    expect trial.json_at("report.guesses")
      == `[{"attribute":"age","text":"3 - 6 aylik","value":"3-6 Ay","accepted":1,"refused":0}]`
  })
}

test "only its seller accepts a listing, and her earlier answers stay" with scenarios {
  with_category("corap", socks, () => {
    (ann, meral, boss) = (sign_up("ann"), sign_up("meral"), log_in("boss"))
    expect boss.put(role_path("meral"), `{"role":"manager"}`).status() == 204
    path = listed(ann, "corap", "NIKE Siyah 2 çift")
    _ = confirm(ann, path, `"color": {"value": "Yeşil"}, "pack": {"value": null}`)
    for other in [sign_up("bo"), meral, boss] { expect accept(other, path).status() == 404 }
    expect accept(anonymous(), path).status() == 401
    expect accept(ann, "/listings/yok").status() == 404
    expect ann.get(path).text_at("fields.brand.status") == "tied"

    reply = accept(ann, path)
    expect reply.json_at("fields.brand")
      == `{"status":"confirmed","value":"Nike","evidence":{"start":0,"end":4,"text":"NIKE","loose":true}}`
    expect reply.json_at("fields.color") == `{"status":"confirmed","value":"Yeşil"}`
    expect reply.json_at("fields.pack") == `{"status":"confirmed","value":null}`
  })
}

test "accepting leaves a word that two attributes suggest, until the seller answers one"
    with scenarios {
  with_category("giyim", clothes, () => {
    ann = sign_up("ann")
    path = listed(ann, "giyim", "MAVİ Çorap 3lü")
    reply = accept(ann, path)
    expect ["brand", "color", "pack"].map(key => reply.text_at("fields.{key}.status"))
      == ["tied", "tied", "confirmed"]
    expect accept(ann, path).body == reply.body

    _ = confirm(ann, path, `"brand": {"value": null}`)
    expect accept(ann, path).json_at("fields.color")
      == `{"status":"confirmed","value":"Mavi","evidence":{"start":0,"end":4,"text":"MAVİ"}}`
  })
}

test "a suggestion that only appears by accepting waits for the next request" with scenarios {
  rivals = socks
    .replace("Ülker", "Siyah")
    .replace("Kırmızı", "Gümüş")
    .replace(`"Yün"}`, `"Gümüs"}, {"name": "Gümüş"}`)
  with_category("corap", rivals, () => {
    ann = sign_up("ann")
    path = listed(ann, "corap", "Siyah gumus")
    expect ann.get(path).int_at("fields.color.options.size") == 2

    first = accept(ann, path)
    expect first.text_at("fields.brand.status") == "confirmed"
    expect first.int_at("fields.color.options.size") == 1
    expect accept(ann, path).text_at("fields.color.status") == "confirmed"
  })
}

test "accepting saves the spelling and unit that were shown, in just the listing that's named"
    with scenarios {
  with_category("giyim", clothes.replace(`"Nike"`, `" NiKE. "`), () => {
    (ann, bo) = (sign_up("ann"), sign_up("bo"))
    title = "nike'ın al 1,5 lt"
    (path, twin, his) =
      (listed(ann, "giyim", title), listed(ann, "giyim", title), listed(bo, "giyim", title))
    shown = ann.get(path)
    expect shown.body.count(`"filled"`) == 3
    expect accept(ann, path).body == shown.body.replace(`"filled"`, `"confirmed"`)
    expect ann.get(twin).json_at("fields") == shown.json_at("fields")
    expect bo.get(his).json_at("fields") == shown.json_at("fields")
  })
}

test "accepting goes by one title, and loses no answer that's sent at the same time"
    with scenarios {
  with_category("corap", socks, () => {
    (ann, boss) = (sign_up("ann"), log_in("boss"))
    path = listed(ann, "corap", "Nike Siyah 2 çift")
    statuses = simulate(only: [], () => tasks.map_index(4, i => match i {
      0 => confirm(ann, path, `"color": {"value": "Gri"}`).status()
      1 => accept(ann, path).status()
      2 => ann.patch(path, `{"title":"Ülker Siyah 3 çift"}`).status()
      else => publish(boss, "corap", socks.replace("Yün", "Keten"), replaces: 1).status()
    }))

    expect statuses[1..] == [200, 200, 200]
    saved = ann.get(path)
    expect saved.text_at("title") == "Ülker Siyah 3 çift" and saved.body.count(`"confirmed"`) == 3
    expect (statuses[0], saved.text_at("fields.color.value")) is (200, "Gri") | (409, "Siyah")
    expect (saved.text_at("fields.brand.value"), saved.text_at("fields.pack.value")) is (
      "Nike",
      "2",
    ) | ("Ülker", "3")
  })
}
