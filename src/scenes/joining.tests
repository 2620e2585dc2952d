// Joining a server that has a join code.
import server/scenarios { Reply, anonymous, start }
import ../main { with_server }
import ../roles { Role }
import ../samples { clothes }
import ./steps { listed, log_in, send_sign_in, sign_up, with_category }

const shared_code = "pazar-yeri-2027"

// An empty code sends no header.
fn join_with(code: Str, name: Str) -> Reply {
  send_sign_in("/join", name, anonymous().with_header("Join-Code", code))
}

fn is_bad_join_code(reply: Reply) -> Bool {
  reply.status() == 403 and reply.text_at("error") == "bad_join_code"
}

test "once there's a join code, joining needs it and logging in doesn't" with scenarios {
  with_category("giyim", clothes, () => {
    ann = sign_up("ann")
    for title in ["Bez No 4 - 60 adet", "Su 1 / 2 lt"] { _ = listed(ann, "giyim", title) }

    start(["JOIN_CODE={shared_code}"])
    for code in ["", "PAZAR-YERI-2027"] { expect is_bad_join_code(join_with(code, "bob")) }
    expect send_sign_in("/login", "bob").status() == 401

    expect join_with(shared_code, "bob").int_at("role") == Role.seller.rank
    expect log_in("bob").get("/listings").int_at("listings.size") == 0
    expect log_in("ann").get("/listings").int_at("listings.size") == 2
  })
}

test "nothing but the exact join code makes an account, or tells which names are taken"
    with scenarios {
  with_server(() => {
    start(["JOIN_CODE={shared_code}"])
    var guesses: List<Text> = ["{shared_code}7", "{shared_code}, {shared_code}"]
    for at in 0..shared_code.size {
      (head, tail) = (shared_code[..at], shared_code[at + 1..])
      guesses += [head, tail, "{head}{tail}", "{head}X{tail}"]
    }

    rows = scenarios.stored_rows()
    for guess in guesses {
      for name in ["bob", "boss", ""] { expect is_bad_join_code(join_with(guess, name)) }
    }

    expect scenarios.stored_rows() == rows
    expect join_with(shared_code, "boss").status() == 409
  })
}

test "a join code that's sent twice is wrong, and any is ignored if none is set" with scenarios {
  with_server(() => {
    twice = "{shared_code}\r\nJoin-Code: {shared_code}"
    expect join_with("anything", "ann").status() == 200 and join_with(twice, "bo").status() == 200
    start(["JOIN_CODE={shared_code}"])
    expect is_bad_join_code(join_with(twice, "bob"))
  })
}

test "the join code is never logged, saved or shown" with scenarios {
  with_server(() => {
    since = scenarios.checkpoint()
    start(["JOIN_CODE={shared_code}"])
    client = anonymous().with_header("Join-Code", shared_code).with_header("idempotency-key", "k")
    replies: List<Reply> = [
      send_sign_in("/join", "bob", client),
      join_with(shared_code, "bob"),
      join_with(shared_code, ""),
      join_with("{shared_code}!", "eve"),
    ]

    expect replies.map(it => it.status()) == [200, 409, 400, 403]
    expect not replies.any(it => it.contains(shared_code))
    start([])
    expect since.places_reached(shared_code) == [] and not since.output().contains(shared_code)
    expect scenarios.count_writes_containing(shared_code) == 0
  })
}
