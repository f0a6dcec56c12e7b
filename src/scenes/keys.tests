// Scenes about who gets a shop: keys, and weeks that are abandoned or deserted.
import tasks
import server/scenarios { close, wait, write_bytes }
import /src/main { with_server }
import /src/players { join_all, three, too_late, still_kept, send, receive, join, start_week }
import /src/samples { between }

test "a player who is cut off loses nothing, and only their key gets their secrets" with scenarios {
  with_server(() => {
    key = start_week(three)[0]
    secret = between(send("Ann", "look\n"), "Only you know", "\n")
    close("Ann")
    expect receive("Cy")
      == "Ann is away. Wait for them, or type excuse Ann to go on without them.\n"
    _ = send("Cy", "whisper pigeons\n")

    for guess in ["", "Ann", key[..31]] {
      _ = receive("thief")
      expect send("thief", "join Ann\n") == too_late
      reply = write_bytes("thief", "back {guess}\nlook\n", 1s)
      expect reply.bytes() == "! That key opens no shop.\n" and reply.is_closed()
      close("thief")
    }

    expect send("Bo", "back {key}\n").ends_with("! You have a shop already.\n")
    welcome = send("new", "back {key}\n")
    expect welcome.contains(secret) and welcome.contains(`Cy whispers to you: "pigeons"`)
    expect receive("Cy") == "Ann is back.\n"
  })
}

test "the key of an earlier shopkeeper with the same name opens nothing" with scenarios {
  with_server(() => {
    old_key = join("Ann", connection: "thief")
    close("thief")
    key = start_week(three)[0]
    expect send("thief", "back {old_key}\n").ends_with("! That key opens no shop.\n")
    expect send("new", "back {key}\n").contains("Only you know that Bo's jar")
  })
}

test "when a key is used twice at once, one connection keeps the shop" with scenarios {
  with_server(() => {
    key = start_week(three)[0]
    _ = simulate(only: [], () => tasks.map(["x", "y"], name => send(name, "back {key}\n")))
    expect receive("Ann") == "! Your key was used on another connection.\n"
    _ = send("Cy", "whisper pigeons\n")
    expect ["x", "y"].count(name => receive(name).contains("pigeons")) == 1
  })
}

// Whichever of them gets there first, the other closes it while its next line is already waiting.
test "a connection that a key has closed can't take the shop back as it goes" with scenarios {
  with_server(() => {
    key = start_week(three)[0]
    lines = "back {key}\n".repeat(3)
    _ = simulate(only: [], () => tasks.map(["x", "y"], name => send(name, lines)))
    expect not send("Cy", "whisper pigeons\n").contains("Ann is away.")
    expect ["x", "y"].count(name => receive(name).contains("pigeons")) == 1
  })
}

test "a shopkeeper can abandon the week, which frees the shop of one who is away" with scenarios {
  with_server(() => {
    key = start_week(three)[0]
    close("Ann")
    expect send("other", "abandon\n").contains("! You have no shop.")
    _ = send("Bo", "abandon\n")
    expect receive("Cy")
      .ends_with("Bo abandons the week.\n\nShopkeepers: Bo, Cy. It takes three.\n")
    expect send("other", "back {key}\n") == "! That key opens no shop.\n"
    join_all(["Ann"])
  })
}

test "a newcomer can end a week only once everyone has been away for ten minutes" with scenarios {
  with_server(() => {
    _ = start_week(three)
    close("Ann")
    close("Bo")
    wait(15m)
    expect send("other", "join Di\n").ends_with(too_late)
    close("Cy")
    wait(9m)
    expect send("other", "join Di\n") == too_late
    wait(2m)
    expect send("other", "join Di\n").ends_with("Shopkeepers: Di. It takes three.\n")
  })
}

test "a shopkeeper who joins again after a long outage is told to use her key" with scenarios {
  with_server(() => {
    key = start_week(three)[0]
    for name in ["Ann", "Bo", "Cy"] { close(name) }
    wait(11m)
    greeting = receive("Ann")
    expect send("Ann", "join Ann\n") == still_kept
    expect greeting.ends_with("\nIf you were cut off, type back and your key.\n")
    expect send("Ann", "back {key}\n").contains("=== Monday night")
  })
}
