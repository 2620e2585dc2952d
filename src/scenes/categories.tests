// Publishing and showing definitions, and reading a title by one.
import json
import tasks
import server/scenarios { anonymous, kill, set_disk_fault, start }
import ../definition { Definition }
import ../main { with_server }
import ../samples { baby, clothes }
import ./steps { extract, log_in, publish, sign_up, with_category }

test "only staff publish a category, and it survives a crash" with scenarios {
  with_server(() => {
    boss = log_in("boss")
    expect publish(anonymous(), "giyim", clothes).status() == 401
    expect publish(sign_up("ann"), "giyim", clothes).status() == 403
    expect publish(boss, "giyim", clothes).status() == 201

    kill()
    start([])
    expect publish(boss, "giyim", clothes).status() == 409
    expect publish(boss, "giyim", clothes, replaces: 1).int_at("version") == 2
  })
}

test "a flawed definition is refused, with the place of the flaw" with scenarios {
  with_server(() => {
    reply = publish(log_in("boss"), "giyim", clothes.replace(`"Beyaz"`, `"SİYAH"`))
    expect reply.status() == 400 and reply.text_at("field") == "attributes[1].values[1]"
  })
}

test "a title is read by the published definition, also after a restart" with scenarios {
  with_category("giyim", clothes, () => {
    ann = sign_up("ann")
    for _ in 0..2 {
      reply = extract(ann, "giyim", "🔥MAVİ 1,5 LT'LİK")
      expect reply.json_at("fields.volume")
        == `{"status":"filled","value":"1500","unit":"ml","evidence":{"start":6,"end":16,"text":"1,5 LT'LİK"}}`
      expect reply.json_at("fields.color")
        == `{"status":"tied","options":[{"value":"Mavi","evidence":{"start":1,"end":5,"text":"MAVİ"}}]}`
      expect reply.json_at("fields.size") == `{"status":"empty"}`
      kill()
      start([])
    }

    expect extract(ann, "giyim", each("", "a".repeat(501))).status() == 400
    expect ann.post("/categories/yok/extractions", `{"title":"a"}`).status() == 404
  })
}

test "a definition can be read, edited and sent back, and a refused one has no effect"
    with scenarios {
  with_category("giyim", clothes, () => {
    boss = log_in("boss")
    edited = boss.get("/categories/giyim").json_at("definition").replace("Beyaz", "Ekru")
    expect publish(boss, "giyim", edited, replaces: 7).status() == 409
    set_disk_fault(:full)
    expect publish(boss, "giyim", edited, replaces: 1).status() == 507
    set_disk_fault(:ok)
    expect extract(boss, "giyim", "ekru").text_at("fields.color.status") == "empty"

    expect publish(boss, "giyim", edited, replaces: 1).status() == 200
    expect extract(boss, "giyim", "ekru").text_at("fields.color.value") == "Ekru"
    expect boss.get("/categories").body
      == `{"categories":[{"id":"giyim","name":"Giyim","version":2}],"next":null}`
  })
}

test "a definition is shown without its defaults, and with nothing else lost" with scenarios {
  with_category("giyim", clothes, () => {
    shown = log_in("boss").get("/categories/giyim")
    expect shown.json_at("definition.attributes.2")
      == `{"key":"size","values":[{"name":"S"},{"name":"M"},{"name":"L"},{"name":"2XL"}]}`
    expect json.decode_strict<Definition>(shown.json_at("definition"))
      == json.decode_strict<Definition>(clothes)
  })
}

test "categories come in pages of up to 200, by id" with scenarios {
  with_category("bebek", baby, () => {
    expect publish(log_in("boss"), "ayakkabi", baby).status() == 201
    ann = sign_up("ann")
    first = ann.get("/categories?limit=1")
    expect first.int_at("categories.size") == 1 and first.text_at("categories.0.id") == "ayakkabi"

    second = ann.get("/categories?limit=1&from={first.text_at("next")}")
    expect second.int_at("categories.size") == 1 and second.text_at("categories.0.id") == "bebek"
    expect second.json_at("next") == "null"

    expect ann.get("/categories?limit=200").int_at("categories.size") == 2
    for limit in [0, 201] { expect ann.get("/categories?limit={limit}").status() == 400 }
  })
}

// An amount is shown with six places, so this grows by a quarter.
test "a definition that would be too large to send back is refused" with scenarios {
  with_server(() => {
    (count, status) = each((55_000, 201), (56_000, 413))
    named = List.filled(count, `{"amount":2,"phrases":["a"]}`).join(",")
    body = clothes.replace(`{"amount": 2, "phrases": ["ikili"]}`, named)
    expect body.size < 2_000_000 and publish(log_in("boss"), "giyim", body).status() == status
  })
}

test "when two managers replace the same version, only one succeeds" with scenarios {
  with_category("giyim", clothes, () => {
    boss = log_in("boss")
    statuses = simulate(only: [], () => {
      tasks.map_index(2, _ => publish(boss, "giyim", clothes, replaces: 1).status())
    })

    expect statuses.sorted() == [200, 409]
  })
}
