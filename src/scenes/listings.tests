// Adding, showing, changing and deleting listings.
import tasks
import server/scenarios
import ../samples { clothes, loose_goods }
import ./steps { add_listing, confirm, extract, listed, log_in, publish, sign_up, with_category }

test "a listing's fields follow its title and the current definition" with scenarios {
  with_category("giyim", clothes, () => {
    ann = sign_up("ann")
    path = listed(ann, "giyim", "Nike Ekru")
    expect ann.get(path).text_at("fields.color.status") == "empty"

    expect publish(log_in("boss"), "giyim", clothes.replace("Beyaz", "Ekru"), replaces: 1).status()
      == 200
    expect ann.get(path).text_at("fields.color.value") == "Ekru"
    expect ann.patch(path, `{"title":"Siyah"}`).text_at("fields.color.value") == "Siyah"
    expect ann.get("/listings").json_at("listings.0") == ann.get(path).body

    expect ann.delete(path).status() == 204 and ann.get(path).status() == 404
    expect ann.post("/listings", `{"category":"yok","title":"a"}`).status() == 400
  })
}

test "a seller's listings come in pages, oldest first" with scenarios {
  with_category("giyim", clothes, () => {
    ann = sign_up("ann")
    for title in ["a", "b", "c"] { _ = listed(ann, "giyim", title) }

    first = ann.get("/listings?limit=2")
    second = ann.get("/listings?limit=2&from={first.text_at("next")}")
    expect first.int_at("listings.size") == 2 and second.text_at("listings.0.title") == "c"
    expect second.json_at("next") == "null"
  })
}

test "a reply says which evidence is loose, and a confirmed value may cite a guess" with scenarios {
  with_category("carsi", loose_goods, () => {
    ann = sign_up("ann")
    expect extract(ann, "carsi", "Ulker yesil yunlu 2 duzine").json_at("fields.color")
      == `{"status":"filled","value":"Yeşil","evidence":{"start":6,"end":11,"text":"yesil","loose":true}}`
    expect extract(ann, "carsi", "KIRMIZI").json_at("fields.color.evidence")
      == `{"start":0,"end":7,"text":"KIRMIZI"}`

    path = listed(ann, "carsi", "NIKE yesil")
    nike = `"value":"Nike","evidence":{"start":0,"end":4,"text":"NIKE","loose":true}`
    expect ann.get(path).json_at("fields.brand") == `{"status":"tied","options":[{` + nike + "}]}"
    reply = confirm(ann, path, `"brand": {"value": "Nike"}, "color": {"value": "yesil"}`)
    expect reply.json_at("fields.brand") == `{"status":"confirmed",` + nike + "}"
    expect reply.json_at("fields.color") == `{"status":"confirmed","value":"yesil"}`
    expect confirm(ann, path, `"color": {"value": "Yeşil"}`).status() == 409
  })
}

// This runs many times, each with a different fault: a crash, a power loss, a full disk or a
// failed sync.
test "whatever fails, an acknowledged listing is kept and a retry doesn't save it twice"
    with scenarios {
  with_category("giyim", clothes, () => {
    ann = sign_up("ann")
    clients = [0, 1].map(i => ann.with_header("idempotency-key", "key-{i}"))
    replies = simulate(() => tasks.map_index(2, i => add_listing(clients[i], "giyim", "Nike")))

    saved = ann.get("/listings")
    for reply in replies {
      if reply.end is :status(201) { expect saved.contains(reply.text_at("id")) }
    }

    for client in clients { expect add_listing(client, "giyim", "Nike").status() == 201 }
    expect ann.get("/listings").int_at("listings.size") == 2
  })
}
