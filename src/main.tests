// These tests run the real main on a simulated network and clock.
import tasks
import server/scenarios { checkpoint, close, send_sigterm, wait, write_bytes }

fn with_server(scenario: fn()) {
  scenarios.run(main, settings: ["--listen", "127.0.0.1:8090"], scenario)
}

// Sends text on the named connection, which stays open, and returns what arrives within a second.
fn send(connection: Str, text: Str) -> Text {
  write_bytes(connection, text, 1s).bytes().utf8_lossy()
}

fn receive(connection: Str) -> Text { send(connection, "") }

// Has each of them join, on a connection of the same name.
fn join_all(names: [Str]) {
  for name in names {
    expect send(name, "join {name}\n").contains("{name} takes a shop.")
  }

  for name in names { _ = receive(name) }
}

test "shopkeepers see one another come and go" with scenarios {
  with_server(() => {
    expect receive("Ann").starts_with("NOBODY SAY MUSTARD\n")
    join_all(["Ann"])
    _ = send("Bo", " JOIN Bo\r\n")
    expect receive("Ann") == "Bo takes a shop. Shopkeepers: Ann, Bo. It takes three.\n"
    close("Bo")
    expect receive("Ann") == "Bo leaves town. Shopkeepers: Ann. It takes three.\n"
    expect write_bytes("Ann", "quit\n", 1s).is_closed()
  })
}

test "a mistake is refused, and the player can try again" with scenarios {
  with_server(() => {
    join_all(["Ann"])
    expect send("Ann", "join Annie\n") == "! You have a shop already.\n"
    expect send("Ann", "dance\n") == "! That isn't a command. Type help for the list.\n"
    _ = receive("other")
    expect send("other", "join aNN\n") == "! Another shopkeeper has that name.\n"
    for name in ["", "Ann Bo", "A\u{1b}[2J", "Abcdefghijklmnopq"] {
      expect send("other", "join {name}\n").starts_with("! Type join and a name")
    }

    expect send("other", "join Abcdefghijklmnop\n").contains("takes a shop")
  })
}

test "of seven who join at once, six get a shop" with scenarios {
  with_server(() => {
    names = ["Ann", "Bo", "Cy", "Di", "Ed", "Flo", "Gus"]
    replies = simulate(only: [], () => tasks.map(names, name => send(name, "join {name}\n")))
    expect replies.count(reply => reply.contains("takes a shop")) == 6
    expect replies.count(reply => reply.ends_with("! All six shops are taken.\n")) == 1
  })
}

test "a week needs three shopkeepers, and takes no more once it has begun" with scenarios {
  with_server(() => {
    join_all(["Ann", "Bo"])
    expect send("Ann", "start\n") == "! It takes at least three shopkeepers.\n"
    join_all(["Cy"])
    expect send("other", "start\n").contains("! You have no shop.")
    expect send("Bo", "start\n").contains("Only you know that Cy's jar is in the ")
    expect receive("Cy").contains("Only you know that Ann's jar is in the ")
    expect send("Cy", "start\n") == "! A week is under way.\n"
    expect send("other", "join Di\n") == "! A week is under way.\n"
    expect send("other", "look\n").starts_with("! You have no shop.")
  })
}

test "a silent player's shop is free again after half an hour" with scenarios {
  with_server(() => {
    join_all(["Ann"])
    wait(29m)
    expect receive("Ann") == ""
    wait(2m)
    expect receive("Ann") == "! You have been silent for half an hour. Good night.\n"
    expect send("other", "join Ann\n").contains("Ann takes a shop.")
  })
}

test "a shutdown doesn't wait for an idle player" with scenarios {
  with_server(() => {
    join_all(["Ann"])
    since = checkpoint()
    send_sigterm()
    expect since.exit_codes() == [0]
    elapsed_ms = checkpoint().at - since.at
    expect elapsed_ms < 1000
    expect receive("Ann") == "! The server is shutting down.\n"
  })
}
