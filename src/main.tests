// A scene runs the real main on a simulated network and clock. These are about joining and playing,
// and scenes/ has the other subjects.
import tasks
import server/scenarios { close, write_bytes }
import ./players { three, too_late, send, receive, join_all, start_week, play_flawless_night }
import ./samples

pub fn with_server(scenario: fn()) {
  scenarios.run(main, settings: ["--listen", "127.0.0.1:8090"], scenario)
}

test "shopkeepers see one another come and go" with scenarios {
  with_server(() => {
    expect receive("Ann").starts_with("NOBODY SAY MUSTARD\n")
    join_all(["Ann"])
    _ = send("Bo", " JOIN Bo\r\n")
    expect receive("Ann") == "Bo takes a shop. Shopkeepers: Ann, Bo. It takes three.\n"
    close("Bo")
    expect receive("Ann") == "Bo leaves town. Shopkeepers: Ann. It takes three.\n"
    expect write_bytes("Ann", "quit\n", 1s).is_closed()
  })
}

test "a mistake is refused, and the player can try again" with scenarios {
  with_server(() => {
    join_all(["Ann"])
    expect send("Ann", "join Annie\n") == "! You have a shop already.\n"
    expect send("Ann", "dance\n") == "! That isn't a command. Type help for the list.\n"
    _ = receive("other")
    expect send("other", "join aNN\n") == "! Another shopkeeper has that name.\n"
    for name in ["", "Ann Bo", "A\u{1b}[2J", "Abcdefghijklmnopq"] {
      expect send("other", "join {name}\n").starts_with("! Type join and a name")
    }

    expect send("other", "join Abcdefghijklmnop\n").contains("takes a shop")
  })
}

test "of seven who join at once, six get a shop" with scenarios {
  with_server(() => {
    names = samples.names + ["Gus"]
    replies = simulate(only: [], () => tasks.map(names, name => send(name, "join {name}\n")))
    expect replies.count(reply => reply.contains("takes a shop")) == 6
    expect replies.count(reply => reply.ends_with("! All six shops are taken.\n")) == 1
  })
}

test "a week needs three shopkeepers, and takes no more once it has begun" with scenarios {
  with_server(() => {
    join_all(["Ann", "Bo"])
    expect send("Ann", "start\n") == "! It takes at least three shopkeepers.\n"
    join_all(["Cy"])
    expect send("other", "start\n").contains("! You have no shop.")
    expect send("Bo", "start\n").contains("Only you know that Cy's jar is in the ")
    expect receive("Cy").contains("Only you know that Ann's jar is in the ")
    expect send("Cy", "start\n") == "! A week is under way.\n"
    expect send("other", "join Di\n") == too_late
    expect send("other", "look\n").starts_with("! You have no shop.")
  })
}

test "three to six flawless players win with every jar" with scenarios {
  names = samples.names[..each(3..=6)]
  with_server(() => {
    join_all(names)
    _ = send("Ann", "start\n")
    for night in 1..=6 { _ = play_flawless_night(names, night) }
    for heard in play_flawless_night(names, 7) {
      expect heard.contains("=== You win ===")
      expect heard.contains("with {3 * names.size} of {3 * names.size} jars")
    }
  })
}

test "players who act at once, in any order, get one dawn" with scenarios {
  with_server(() => {
    join_all(["Ann", "Bo", "Cy"])
    _ = send("Ann", "start\n")
    for heard in simulate(only: [], () => play_flawless_night(["Ann", "Bo", "Cy"], 1)) {
      expect heard.count("--- What happened") == 1
      expect heard.contains("(2 of 7) ===\nJars: Ann 3, Bo 3, Cy 3\n")
    }
  })
}

test "someone with no shop can check the vocabulary" with scenarios {
  with_server(() => {
    join_all(["Ann", "Bo", "Cy"])
    expect send("other", "words\n").contains(`The town knows "mustard".`)
    _ = send("Ann", "start\n")
    expect send("other", "words\n").starts_with("The town knows 13 words:\n")
    expect send("other", "check no Mustard\n") == "Careful! The town knows \"mustard\".\n"
  })
}

test "a hint that begins with abandon or quit ends nothing" with scenarios {
  with_server(() => {
    _ = start_week(three)
    before = send("Ann", "look\n")
    expect send("Ann", "abandon hope\n")
      == "! Type abandon by itself to end the week for everyone.\n"
    expect send("Ann", "quit stalling\n") == "! Type quit by itself to hang up.\n"
    expect receive("Bo") == "" and receive("Cy") == ""
    expect send("Ann", "look\n") == before

    _ = send("Bo", "whisper abandon hope\n")
    expect receive("Cy").starts_with(`Bo whispers to you: "abandon hope"`)
    _ = send("Cy", "abandon  \r\n")
    for name in ["Ann", "Bo"] { expect receive(name).contains("Cy abandons the week.") }
    expect write_bytes("Ann", "quit  \r\n", 1s).is_closed()
  })
}
