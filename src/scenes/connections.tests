// Scenes about the limits of a connection, and what its player reads as it ends.
import net
import tasks
import server/scenarios { checkpoint, close, send_sigterm, wait }
import /src/main { with_server }
import /src/players {
  three, four, send, receive, join_all, start_week, move_to_socket, read_to_end,
}

test "a silent player's shop is free again after half an hour" with scenarios {
  with_server(() => {
    join_all(["Ann"])
    wait(29m)
    expect receive("Ann") == ""
    wait(2m)
    expect receive("Ann") == "! You have been silent for half an hour. Good night.\n"
    expect send("other", "join Ann\n").contains("Ann takes a shop.")
  })
}

test "a shutdown doesn't wait for an idle player" with scenarios {
  with_server(() => {
    join_all(["Ann"])
    since = checkpoint()
    send_sigterm()
    expect since.exit_codes() == [0]
    elapsed_ms = checkpoint().at - since.at
    expect elapsed_ms < 1000
    expect receive("Ann") == "! The server is shutting down.\n"
  })
}

test "a player who stops reading is cut off, and holds nobody up" with scenarios {
  set_time_limit(60s)
  with_server(() => {
    join_all(["Ann"])
    for _ in 0..1200 {
      expect send("pest", "join Abcdefghijklmnop\nquit\n").contains("takes a shop")
      close("pest")
    }

    backlog = scenarios.write_bytes_until("Ann", "", 5s, reply => reply.is_closed())
    expect backlog.bytes().ends_with("! You have fallen too far behind.\n")
    join_all(["Ann"])
  })
}

test "a line of over 512 bytes ends the connection" with scenarios {
  with_server(() => {
    _ = receive("Ann")
    expect send("Ann", "{"a".repeat(512)}\n").starts_with("! That isn't a command.")
    expect send("Ann", "{"a".repeat(513)}\n") == "! That line was too long. Good night.\n"
  })
}

test "news from other players doesn't put off the half hour of silence" with scenarios {
  with_server(() => {
    join_all(["Ann"])
    wait(20m)
    join_all(["Bo"])
    wait(11m)
    expect receive("Ann").ends_with("! You have been silent for half an hour. Good night.\n")
  })
}

test "a line that's half typed survives the news that interrupts it" with scenarios {
  with_server(() => {
    _ = start_week(three)
    expect send("Ann", "whisper cold pig") == ""
    _ = send("Cy", "whisper mice\n")
    expect receive("Ann").starts_with(`Cy whispers to you: "mice"`)
    expect send("Ann", "eons\n") == "You whisper to Bo: \"cold pigeons\"\n"
  })
}

type Exit = quits | sends_too_much | half_closes | idles | is_replaced

// Returns what's read on any other connection that this opens.
fn leave(exit: Exit, socket: net.Conn, key: Str) -> Text {
  _ = tasks.sleep(each(0ms, 100ms))
  match exit {
    :quits => _ = Net.write(socket, "quit\n")
    :sends_too_much => _ = Net.write(socket, "{"a".repeat(600)}\n")
    :half_closes => Net.shutdown(socket)
    :is_replaced => return send("other", "back {key}\n")
    :idles => {}
  }

  ""
}

// Three requests to excuse someone are the news. Two race Di's going, and one comes before she
// reads.
test "however a connection ends, a player who can still read gets each line once" with scenarios {
  exit = each(Exit.all)
  with_server(() => {
    key = start_week(four)[3]
    socket = move_to_socket(key)
    close("Di")
    if exit is :half_closes | :idles { _ = Net.write(socket, each("", "whisper half typ")) }
    if exit is :idles {
      wait(29m)
      for name in three { _ = send(name, "look\n") }
    }

    (_, _, elsewhere) = simulate(only: [], () => {
      scenarios.main_host().pause(if exit is :idles { 2m } else { 500ms })
      tasks.all(
        () => send("Ann", "excuse Bo\n"),
        () => send("Bo", "excuse Cy\n"),
        () => leave(exit, socket, key),
      )
    })

    if exit is :idles { wait(2m) }
    _ = send("Cy", "excuse Ann\n")
    heard = read_to_end(socket) + elsewhere + receive("other") + send("Di", "back {key}\n")
    for name in three { expect heard.count("{name} asks to go on") == 1 }
  })
}

// The roll call names those who were still connected, and so were meant to read it.
test "a shutdown sends the news that's waiting, and doesn't say who is away" with scenarios {
  with_server(() => {
    _ = start_week(four)
    _ = send("Bo", each("", "whisper half typ"))
    line = each("abandon\n", "")
    (reply, _) = simulate(only: [], () => {
      scenarios.main_host().pause(500ms)
      tasks.all(() => send("Ann", line), () => send_sigterm())
    })

    wait(5s)  // A half-typed line holds back the goodbyes until the shutdown's time is up.
    goodbye = "! The server is shutting down.\n"
    news = reply.trim_suffix(goodbye)
    for name in four[1..] {
      expect receive(name) == if news.contains(name) { news + goodbye } else { goodbye }
    }
  })
}
