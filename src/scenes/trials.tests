// Trying a changed definition on the confirmed listings.
import server/scenarios { anonymous, kill, start }
import ../samples { clothes, loose_goods, market, strict_goods }
import ./steps { confirm, extract, listed, log_in, publish, sign_up, try_out, with_category }

test "a trial uses every seller's confirmed listings in the category, and changes nothing"
    with scenarios {
  with_category("giyim", clothes, () => {
    (ann, bo, boss) = (sign_up("ann"), sign_up("bo"), log_in("boss"))
    (gray, white, draft) =
      (listed(ann, "giyim", "Gri"), listed(bo, "giyim", "Beyaz"), listed(bo, "giyim", "Gri taslak"))
    _ = confirm(ann, gray, `"color": {"value": "Gri"}`)
    _ = confirm(bo, white, `"color": {"value": "Beyaz"}`)
    _ = confirm(bo, draft, `"color": {"value": "Gri"}`)
    _ = bo.delete("{draft}/confirmations/color")

    proposed = clothes.replace("Beyaz", "Gri")
    expect try_out(anonymous(), "giyim", proposed).status() == 401
    expect try_out(ann, "giyim", proposed).status() == 403
    reply = try_out(boss, "giyim", proposed)
    expect reply.int_at("confirmed_listings") == 2 and reply.json_at("next") == "null"
    expect reply.text_at("report.better.examples.0.title") == "Gri"
    expect reply.json_at("report.worse.examples.0.proposed")
      == `{"verdict":"missed","field":{"status":"empty"}}`
    expect not reply.contains("taslak")

    expect boss.get("/categories/giyim").int_at("version") == 1
    expect bo.get(draft).text_at("fields.color.status") == "empty"

    first = try_out(boss, "giyim", proposed, "?limit=1")
    second = try_out(boss, "giyim", proposed, "?limit=1&from={first.text_at("next")}")
    expect first.int_at("report.worse.count") + second.int_at("report.worse.count") == 1
    expect second.int_at("report.listings") == 1 and second.json_at("next") == "null"

    expect publish(boss, "ev", clothes).status() == 201
    expect try_out(boss, "ev", proposed).int_at("report.listings") == 0
    expect try_out(boss, "yok", proposed).status() == 404
    expect try_out(boss, "giyim", clothes.replace("Beyaz", "SİYAH")).status() == 400
  })
}

test "a seller chooses or corrects a doubtful amount, and a trial judges it as a tie"
    with scenarios {
  with_category("pazar", market, () => {
    (ann, boss) = (sign_up("ann"), log_in("boss"))
    (diapers, water) =
      (listed(ann, "pazar", "Bez No 4 - 60 adet"), listed(ann, "pazar", "Su 1 / 2 lt"))
    sixty = `"value":"60","unit":"adet","evidence":{"start":11,"end":18,"text":"60 adet"}`
    expect ann.get(diapers).json_at("fields.pack")
      == `{"status":"tied","options":[{` + sixty + "}]}"
    expect confirm(ann, diapers, `"pack": {"value": "60", "unit": "adet"}`).json_at("fields.pack")
      == `{"status":"confirmed",` + sixty + "}"
    expect confirm(ann, water, `"volume": {"value": "500", "unit": "ml"}`).json_at("fields.volume")
      == `{"status":"confirmed","value":"500","unit":"ml"}`

    trial = try_out(boss, "pazar", market)
    for side in ["current", "proposed"] {
      expect trial.json_at("report.attributes.pack.{side}")
        == `{"right":0,"tied":1,"missed":0,"wrong":0}`
      expect trial.json_at("report.attributes.volume.{side}")
        == `{"right":0,"tied":0,"missed":1,"wrong":0}`
    }
  })
}

test "a manager tries loose letters, and makes a synonym of the guess that sellers accept"
    with scenarios {
  with_category("carsi", strict_goods, () => {
    (ann, boss) = (sign_up("ann"), log_in("boss"))
    (green, silver) = (listed(ann, "carsi", "NIKE yesil"), listed(ann, "carsi", "Nıke SIYAH"))
    expect ann.get(green).body.count(`{"status":"empty"}`) == 5
    _ = confirm(ann, green, `"brand": {"value": "Nike"}, "color": {"value": "Yeşil"}`)
    _ = confirm(ann, silver, `"brand": {"value": "Nike"}, "color": {"value": "Gümüş"}`)
    expect try_out(boss, "carsi", strict_goods).json_at("report.guesses") == "[]"

    first = try_out(boss, "carsi", loose_goods)
    missed = `{"current":{"right":0,"tied":0,"missed":2,"wrong":0},`
    expect first.json_at("report.attributes.brand")
      == missed + `"proposed":{"right":0,"tied":2,"missed":0,"wrong":0}}`
    expect first.json_at("report.attributes.color")
      == missed + `"proposed":{"right":1,"tied":0,"missed":1,"wrong":0}}`
    expect first.int_at("report.better.count") == 3 and first.int_at("report.worse.count") == 0
    nike = `{"attribute":"brand","text":"nıke","value":"Nike","accepted":2,"refused":0}`
    black = `{"attribute":"color","text":"sıyah","value":"Siyah","accepted":0,"refused":1}`
    expect first.json_at("report.guesses") == "[{nike},{black}]"

    with_synonym = loose_goods.replace(`"Nike"`, `"Nike", "synonyms": ["NIKE"]`)
    second = try_out(boss, "carsi", with_synonym)
    expect second.int_at("report.attributes.brand.proposed.right") == 2
    expect second.json_at("report.guesses") == "[{black}]"
    expect publish(boss, "carsi", with_synonym, replaces: 1).status() == 200
    kill()
    start([])

    expect boss.get("/categories/carsi").body.count(`"loose_letters":true`) == 5
    expect extract(ann, "carsi", "NIKE Corap").json_at("fields.brand")
      == `{"status":"filled","value":"Nike","evidence":{"start":0,"end":4,"text":"NIKE"}}`
    expect ann.get(green).json_at("fields.color")
      == `{"status":"confirmed","value":"Yeşil","evidence":{"start":5,"end":10,"text":"yesil","loose":true}}`
    expect ann.get(silver).json_at("fields.color") == `{"status":"confirmed","value":"Gümüş"}`
  })
}
