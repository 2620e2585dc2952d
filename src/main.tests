// Starting the server. The scenes about its routes are in scenes/, by subject.
import server/scenarios { kill, set_disk_fault, start }
import ./samples { clothes }
import ./scenes/steps { extract, sign_up, with_category }

pub fn with_server(scene: fn()) {
  scenarios.run(main, settings: ["ADMIN_NAME=boss", "ADMIN_PASSWORD=boss password"], scene)
}

test "the server starts and reads titles on a full disk" with scenarios {
  with_category("giyim", clothes, () => {
    ann = sign_up("ann")
    set_disk_fault(:full)
    kill()
    start([])
    expect extract(ann, "giyim", "Nike").text_at("fields.brand.value") == "Nike"
  })
}

test "an empty join code stops the server from starting" with scenarios {
  scenarios.run(main, autostart: false, () => {
    ended = scenarios.run_command("JOIN_CODE=")
    expect ended.exit_code == 2 and ended.stderr.contains("JOIN_CODE: can't be empty")
  })
}
