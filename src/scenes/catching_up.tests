// Scenes in which Di comes back and catches up. The steps of the first go on from one another.
import tasks
import server/scenarios { close }
import /src/main { with_server }
import /src/players {
  join, three, four, send, receive, read_by, start_week, secret_of, lead_to_jar,
}
import /src/samples { between, fresh_word }

const while_away = "--- While you were away ---\n"

fn drop_di() {
  close("Di")
  for name in three { _ = receive(name) }
}

// Has Di give her key, and returns what she reads between the headings, if she gets them.
fn catch_up(key: Str, connection: Str = "Di") -> Text? {
  _ = receive(connection)
  welcome = send(connection, "back {key}\n")
  for name in three { expect receive(name) == "Di is back.\n" }

  briefing = send(connection, "look\n")
  if welcome == "Di is back.\n{briefing}" { return none }
  missed = between(welcome, while_away, "--- Now ---\n")
  expect welcome == "Di is back.\n{while_away}{missed}--- Now ---\n{briefing}"
  missed
}

fn di_misses_a_whisper(key: Str) {
  drop_di()
  _ = lead_to_jar(three, "Ann", "pigeons")
  _ = read_by(three, "Cy", "whisper damp")
  for line in ["check owl", "excuse Zed"] { _ = read_by(three, "Ann", line) }
  expect catch_up(key) == """
    Bo has gone searching. Waiting for Bo to whisper, Cy to whisper, Di to whisper.
    Cy whispers to you: "damp"
    To go after your jar, type search and a place.

    """
}

fn di_replaces_her_connection(key: Str) {
  expect catch_up(key, "other") is none
  close("other")
  drop_di()
  expect catch_up(key) is none
}

fn di_misses_a_dawn(key: Str) {
  (anns_jar, dis_jar) = (secret_of("Di").1, secret_of("Cy").1)
  for line in ["whisper owl", "search {dis_jar}", "quit"] { _ = read_by(four, "Di", line) }
  drop_di()
  _ = lead_to_jar(three, "Bo", "newt")
  dawn = between(read_by(three, "Ann", "search {anns_jar}")[0], "\n", "Only you know")
  missed = catch_up(key) else panic("Di missed the dawn")
  expect missed.count("\n") == 30 and missed.count("'s counter") == 4
  expect missed == """
    Cy has gone searching. Waiting for Ann to search.
    {dawn}Only you know that Bo's jar is in the {secret_of("Di").1}.
    To guide Bo there, type whisper and one to four words.
    Bo knows where yours is, and has yet to whisper.

    """
}

fn di_misses_two_nights(key: Str) {
  _ = read_by(four, "Di", "excuse Di")
  expect read_by(three, "Di", "quit").all(text => text == "Di is away.\n")
  drop_di()
  for seat in [0, 2] { _ = lead_to_jar(three, four[seat], fresh_word(2, seat)) }
  for seat in 0..3 { _ = lead_to_jar(three, four[seat], fresh_word(3, seat)) }
  missed = catch_up(key) else panic("Di missed two nights")
  expect missed.count("\n") == 53 and missed.count("--- What happened") == 2
  expect between(missed, "Wednesday morning", "===").count("'s counter") == 2
  expect between(missed, "Thursday morning", "===").count("'s counter") == 3
  expect send("Di", "look\n").contains("You are excused.")
}

fn di_misses_cy_coming_and_going(keys: [Text]) {
  _ = read_by(four, "Di", "resume")
  notices = "Cy is away. Wait for them, or type excuse Cy to go on without them.\nCy is back.\n"
  for (times, gap) in [(50, ""), (51, "(Earlier news is left out. Type diary for the nights.)\n")] {
    close("Di")
    for name in three { expect receive(name) == "Di is away.\n" }
    for _ in 0..times {
      close("Cy")
      _ = receive("Ann")
      _ = read_by(three, "Cy", "back {keys[2]}")
    }

    expect catch_up(keys[3]) == gap + notices.repeat(50)
  }
}

fn di_misses_the_end(key: Str) {
  drop_di()
  _ = lead_to_jar(three, "Ann", "eels")
  _ = read_by(four, "Ann", "abandon")
  expect send("Di", "back {key}\n") == "! That key opens no shop.\n"
  close("Di")
  new_key = join("Di")
  _ = read_by(four, "Ann", "start")
  drop_di()
  expect catch_up(new_key) is none
}

test "a player who comes back catches up on what she missed" with scenarios {
  with_server(() => {
    keys = start_week(four)
    drop_di()
    expect catch_up(keys[3]) is none
    di_misses_a_whisper(keys[3])
    di_replaces_her_connection(keys[3])
    di_misses_a_dawn(keys[3])
    di_misses_two_nights(keys[3])
    di_misses_cy_coming_and_going(keys)
    di_misses_the_end(keys[3])
  })
}

test "news that races a key, even one that's used twice, is read just once" with scenarios {
  with_server(() => {
    key = start_week(four)[3]
    drop_di()
    _ = read_by(three, "Ann", "excuse Bo")
    lines = [("x", "back {key}\n"), ("y", "back {key}\n"), ("Bo", "excuse Cy\n")]
    replies = simulate(only: [], () => tasks.map(lines, ((name, line)) => send(name, line)))
    heard = replies[0] + replies[1] + receive("x") + receive("y")
    expect heard.count("Ann asks to go on") == 1 and heard.count("Bo asks to go on") == 1
  })
}
