// Appointing managers, and leaving.
import tasks
import server/scenarios { TestClient, day, kill, start, wait }
import ../main { with_server }
import ../samples { clothes }
import ./steps { listed, log_in, publish, role_path, sign_up, try_out, with_category }

test "only an admin appoints and dismisses managers" with scenarios {
  with_server(() => {
    (boss, meral) = (log_in("boss"), sign_up("meral"))
    path = role_path("meral")
    (manager, seller) = (`{"role":"manager"}`, `{"role":"seller"}`)
    expect meral.put(path, manager).status() == 403
    expect boss.put(path, manager).status() == 204
    expect publish(meral, "giyim", clothes).status() == 201
    expect meral.put(path, manager).status() == 403

    expect boss.put(path, seller).status() == 204
    expect publish(meral, "ev", clothes).status() == 403
    expect try_out(meral, "giyim", clothes).status() == 403

    expect boss.put(path, `{"role":"admin"}`).status() == 400
    expect boss.put("/members/nobody/role", manager).status() == 404
    expect boss.put(role_path("boss"), seller).status() == 409
  })
}

test "an old session needs the password to delete the account" with scenarios {
  with_server(() => {
    ann = sign_up("ann")
    wait(day)
    expect ann.delete("/me").status() == 403
    expect ann.call("DELETE", "/me", `{"password":"ann password"}`).status() == 204
  })
}

test "the only admin can't leave, but a manager can" with scenarios {
  with_category("giyim", clothes, () => {
    (boss, meral) = (log_in("boss"), sign_up("meral"))
    path = listed(boss, "giyim", "Nike")
    refusal = boss.delete("/me")
    expect refusal.status() == 409 and refusal.text_at("error") == "last_admin"

    expect boss.put(role_path("meral"), `{"role":"manager"}`).status() == 204
    expect boss.delete("/me").status() == 409
    expect meral.delete("/me").status() == 204

    wait(day)
    expect boss.delete("/me").text_at("error") == "last_admin"
    expect boss.call("DELETE", "/me", `{"password":"boss password"}`).text_at("error")
      == "last_admin"
    expect boss.get(path).status() == 200
  })
}

// Each start with a new name adds an admin. Returns them all, signed in.
fn admins(count: Size) -> List<TestClient> {
  names = ["boss", "chief", "head"][..count]
  for name in names[1..] {
    start(["ADMIN_NAME={name}", "ADMIN_PASSWORD={name} password"])
  }

  names.map(name => log_in(name))
}

test "when everyone leaves at once, just one admin stays" with scenarios {
  with_server(() => {
    staff = admins(each(1..=3))
    everyone = staff + [sign_up("ann")]
    statuses = simulate(only: [], () => {
      tasks.map_index(everyone.size, i => everyone[i].delete("/me").status())
    })

    expect statuses.sorted() == List.filled(staff.size, 204) + [409] and statuses.last() == 204
    kill()
    start([])
    for i, member in everyone {
      expect member.get("/listings").status() == if statuses[i] == 409 { 200 } else { 401 }
    }
  })
}
