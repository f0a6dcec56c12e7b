// These tests run the real main on a simulated network and clock.
import net
import tasks
import server/scenarios { checkpoint, close, send_sigterm, start, wait, write_bytes }
import ./players {
  three, four, too_late, still_kept, too_long, send, receive, read_by, expect_refused, join,
  join_all, start_week, secret_of, lead_to_jar, play_flawless_night, move_to_socket, read_to_end,
}
import ./samples { between, fresh_word, key_in }

fn with_server(scenario: fn()) {
  scenarios.run(main, settings: ["--listen", "127.0.0.1:8090"], scenario)
}

test "shopkeepers see one another come and go" with scenarios {
  with_server(() => {
    expect receive("Ann").starts_with("NOBODY SAY MUSTARD\n")
    join_all(["Ann"])
    _ = send("Bo", " JOIN Bo\r\n")
    expect receive("Ann") == "Bo takes a shop. Shopkeepers: Ann, Bo. It takes three.\n"
    close("Bo")
    expect receive("Ann") == "Bo leaves town. Shopkeepers: Ann. It takes three.\n"
    expect write_bytes("Ann", "quit\n", 1s).is_closed()
  })
}

test "a mistake is refused, and the player can try again" with scenarios {
  with_server(() => {
    join_all(["Ann"])
    expect send("Ann", "join Annie\n") == "! You have a shop already.\n"
    expect send("Ann", "dance\n") == "! That isn't a command. Type help for the list.\n"
    _ = receive("other")
    expect send("other", "join aNN\n") == "! Another shopkeeper has that name.\n"
    for name in ["", "Ann Bo", "A\u{1b}[2J", "Abcdefghijklmnopq"] {
      expect send("other", "join {name}\n").starts_with("! Type join and a name")
    }

    expect send("other", "join Abcdefghijklmnop\n").contains("takes a shop")
  })
}

test "of seven who join at once, six get a shop" with scenarios {
  with_server(() => {
    names = samples.names + ["Gus"]
    replies = simulate(only: [], () => tasks.map(names, name => send(name, "join {name}\n")))
    expect replies.count(reply => reply.contains("takes a shop")) == 6
    expect replies.count(reply => reply.ends_with("! All six shops are taken.\n")) == 1
  })
}

test "a week needs three shopkeepers, and takes no more once it has begun" with scenarios {
  with_server(() => {
    join_all(["Ann", "Bo"])
    expect send("Ann", "start\n") == "! It takes at least three shopkeepers.\n"
    join_all(["Cy"])
    expect send("other", "start\n").contains("! You have no shop.")
    expect send("Bo", "start\n").contains("Only you know that Cy's jar is in the ")
    expect receive("Cy").contains("Only you know that Ann's jar is in the ")
    expect send("Cy", "start\n") == "! A week is under way.\n"
    expect send("other", "join Di\n") == too_late
    expect send("other", "look\n").starts_with("! You have no shop.")
  })
}

test "three to six flawless players win with every jar" with scenarios {
  names = samples.names[..each(3..=6)]
  with_server(() => {
    join_all(names)
    _ = send("Ann", "start\n")
    for night in 1..=6 { _ = play_flawless_night(names, night) }
    for heard in play_flawless_night(names, 7) {
      expect heard.contains("=== You win ===")
      expect heard.contains("with {3 * names.size} of {3 * names.size} jars")
    }
  })
}

test "players who act at once, in any order, get one dawn" with scenarios {
  with_server(() => {
    join_all(["Ann", "Bo", "Cy"])
    _ = send("Ann", "start\n")
    for heard in simulate(only: [], () => play_flawless_night(["Ann", "Bo", "Cy"], 1)) {
      expect heard.count("--- What happened") == 1
      expect heard.contains("(2 of 7) ===\nJars: Ann 3, Bo 3, Cy 3\n")
    }
  })
}

test "someone with no shop can check the vocabulary" with scenarios {
  with_server(() => {
    join_all(["Ann", "Bo", "Cy"])
    expect send("other", "words\n").contains(`The town knows "mustard".`)
    _ = send("Ann", "start\n")
    expect send("other", "words\n").starts_with("The town knows 13 words:\n")
    expect send("other", "check no Mustard\n") == "Careful! The town knows \"mustard\".\n"
  })
}

test "a player who is cut off loses nothing, and only their key gets their secrets" with scenarios {
  with_server(() => {
    key = start_week(three)[0]
    secret = between(send("Ann", "look\n"), "Only you know", "\n")
    close("Ann")
    expect receive("Cy")
      == "Ann is away. Wait for them, or type excuse Ann to go on without them.\n"
    _ = send("Cy", "whisper pigeons\n")

    for guess in ["", "Ann", key[..31]] {
      _ = receive("thief")
      expect send("thief", "join Ann\n") == too_late
      reply = write_bytes("thief", "back {guess}\nlook\n", 1s)
      expect reply.bytes() == "! That key opens no shop.\n" and reply.is_closed()
      close("thief")
    }

    expect send("Bo", "back {key}\n").ends_with("! You have a shop already.\n")
    welcome = send("new", "back {key}\n")
    expect welcome.contains(secret) and welcome.contains(`Cy whispers to you: "pigeons"`)
    expect receive("Cy") == "Ann is back.\n"
  })
}

test "the key of an earlier shopkeeper with the same name opens nothing" with scenarios {
  with_server(() => {
    old_key = join("Ann", connection: "thief")
    close("thief")
    key = start_week(three)[0]
    expect send("thief", "back {old_key}\n").ends_with("! That key opens no shop.\n")
    expect send("new", "back {key}\n").contains("Only you know that Bo's jar")
  })
}

test "when a key is used twice at once, one connection keeps the shop" with scenarios {
  with_server(() => {
    key = start_week(three)[0]
    _ = simulate(only: [], () => tasks.map(["x", "y"], name => send(name, "back {key}\n")))
    expect receive("Ann") == "! Your key was used on another connection.\n"
    _ = send("Cy", "whisper pigeons\n")
    expect ["x", "y"].count(name => receive(name).contains("pigeons")) == 1
  })
}

// Whichever of them gets there first, the other closes it while its next line is already waiting.
test "a connection that a key has closed can't take the shop back as it goes" with scenarios {
  with_server(() => {
    key = start_week(three)[0]
    lines = "back {key}\n".repeat(3)
    _ = simulate(only: [], () => tasks.map(["x", "y"], name => send(name, lines)))
    expect not send("Cy", "whisper pigeons\n").contains("Ann is away.")
    expect ["x", "y"].count(name => receive(name).contains("pigeons")) == 1
  })
}

test "a shopkeeper can abandon the week, which frees the shop of one who is away" with scenarios {
  with_server(() => {
    key = start_week(three)[0]
    close("Ann")
    expect send("other", "abandon\n").contains("! You have no shop.")
    _ = send("Bo", "abandon\n")
    expect receive("Cy")
      .ends_with("Bo abandons the week.\n\nShopkeepers: Bo, Cy. It takes three.\n")
    expect send("other", "back {key}\n") == "! That key opens no shop.\n"
    join_all(["Ann"])
  })
}

test "a hint that begins with abandon or quit ends nothing" with scenarios {
  with_server(() => {
    _ = start_week(three)
    before = send("Ann", "look\n")
    expect send("Ann", "abandon hope\n")
      == "! Type abandon by itself to end the week for everyone.\n"
    expect send("Ann", "quit stalling\n") == "! Type quit by itself to hang up.\n"
    expect receive("Bo") == "" and receive("Cy") == ""
    expect send("Ann", "look\n") == before

    _ = send("Bo", "whisper abandon hope\n")
    expect receive("Cy").starts_with(`Bo whispers to you: "abandon hope"`)
    _ = send("Cy", "abandon  \r\n")
    for name in ["Ann", "Bo"] { expect receive(name).contains("Cy abandons the week.") }
    expect write_bytes("Ann", "quit  \r\n", 1s).is_closed()
  })
}

test "a newcomer can end a week only once everyone has been away for ten minutes" with scenarios {
  with_server(() => {
    _ = start_week(three)
    close("Ann")
    close("Bo")
    wait(15m)
    expect send("other", "join Di\n").ends_with(too_late)
    close("Cy")
    wait(9m)
    expect send("other", "join Di\n") == too_late
    wait(2m)
    expect send("other", "join Di\n").ends_with("Shopkeepers: Di. It takes three.\n")
  })
}

test "a shopkeeper who joins again after a long outage is told to use her key" with scenarios {
  with_server(() => {
    key = start_week(three)[0]
    for name in ["Ann", "Bo", "Cy"] { close(name) }
    wait(11m)
    greeting = receive("Ann")
    expect send("Ann", "join Ann\n") == still_kept
    expect greeting.ends_with("\nIf you were cut off, type back and your key.\n")
    expect send("Ann", "back {key}\n").contains("=== Monday night")
  })
}

test "a silent player's shop is free again after half an hour" with scenarios {
  with_server(() => {
    join_all(["Ann"])
    wait(29m)
    expect receive("Ann") == ""
    wait(2m)
    expect receive("Ann") == "! You have been silent for half an hour. Good night.\n"
    expect send("other", "join Ann\n").contains("Ann takes a shop.")
  })
}

test "a shutdown doesn't wait for an idle player" with scenarios {
  with_server(() => {
    join_all(["Ann"])
    since = checkpoint()
    send_sigterm()
    expect since.exit_codes() == [0]
    elapsed_ms = checkpoint().at - since.at
    expect elapsed_ms < 1000
    expect receive("Ann") == "! The server is shutting down.\n"
  })
}

test "a player who stops reading is cut off, and holds nobody up" with scenarios {
  set_time_limit(60s)
  with_server(() => {
    join_all(["Ann"])
    for _ in 0..1200 {
      expect send("pest", "join Abcdefghijklmnop\nquit\n").contains("takes a shop")
      close("pest")
    }

    backlog = scenarios.write_bytes_until("Ann", "", 5s, reply => reply.is_closed())
    expect backlog.bytes().ends_with("! You have fallen too far behind.\n")
    join_all(["Ann"])
  })
}

test "a line of over 512 bytes ends the connection" with scenarios {
  with_server(() => {
    _ = receive("Ann")
    expect send("Ann", "{"a".repeat(512)}\n").starts_with("! That isn't a command.")
    expect send("Ann", "{"a".repeat(513)}\n") == "! That line was too long. Good night.\n"
  })
}

test "news from other players doesn't put off the half hour of silence" with scenarios {
  with_server(() => {
    join_all(["Ann"])
    wait(20m)
    join_all(["Bo"])
    wait(11m)
    expect receive("Ann").ends_with("! You have been silent for half an hour. Good night.\n")
  })
}

test "a line that's half typed survives the news that interrupts it" with scenarios {
  with_server(() => {
    _ = start_week(three)
    expect send("Ann", "whisper cold pig") == ""
    _ = send("Cy", "whisper mice\n")
    expect receive("Ann").starts_with(`Cy whispers to you: "mice"`)
    expect send("Ann", "eons\n") == "You whisper to Bo: \"cold pigeons\"\n"
  })
}

fn monday_without_di() {
  expect four.map(name => secret_of(name).0) == ["Bo", "Cy", "Di", "Ann"]
  close("Di")
  for name in three {
    expect receive(name) == "Di is away. Wait for them, or type excuse Di to go on without them.\n"
  }

  for text in read_by(three, "Ann", "excuse di") {
    expect text == "Ann asks to go on without Di. To agree, type excuse Di.\n"
  }

  for line in ["excuse Di", "excuse Zed", "excuse", "resume"] { expect_refused(three, "Ann", line) }

  no_whisper = "With Di excused, no whisper is needed tonight.\n"
  no_search = "With Di excused, no search is needed tonight.\n"
  _ = read_by(three, "Ann", "whisper pigeons")
  expect read_by(three, "Bo", "excuse Di")
    == ["Di is excused.\n{no_search}", "Di is excused.\n", "Di is excused.\n{no_whisper}"]
  expect_refused(three, "Cy", "whisper owl")
  expect_refused(three, "Ann", "search {secret_of("Ann").1}")
  expect send("Cy", "look\n").contains(no_whisper)
  expect send("Ann", "look\n").ends_with("{no_search}Waiting for Bo to whisper.\n")

  (bos_jar, cys_jar) = (secret_of("Ann").1, secret_of("Bo").1)
  _ = read_by(three, "Bo", "whisper damp")
  _ = read_by(three, "Bo", "search {bos_jar}")
  report = """
    Ann whispered "pigeons" to Bo.
      Bo searched the {bos_jar}, and found the jar.
    Bo whispered "damp" to Cy.
      Cy searched the {cys_jar}, and found the jar.
    Cy whispered nothing to Di.
      Di stayed in.
    Di whispered nothing to Ann.
      Ann stayed in.
    """
  for text in read_by(three, "Cy", "search {cys_jar}") {
    expect between(text, "on Monday night ---\n", "\n\n") == report
    expect four.filter(name => text.contains("at {name}'s counter")) == ["Ann", "Bo"]
    expect text.contains("(2 of 7) ===\nJars: Ann 3, Bo 3, Cy 3, Di 3 (excused)\n")
  }

  expect send("Cy", "check owl\n") == "Safe tonight: \"owl\".\n"
  expect three.map(name => secret_of(name).0) == ["Cy", "Ann", "Bo"]
}

fn tuesday_as_di_comes_back(key: Str) {
  scene = between(send("Ann", "look\n"), "=== Tuesday", "Only you know")
  expect read_by(four, "Di", "back {key}")[3].ends_with(
    "{scene}You are excused. To play again from nightfall, type resume.\n"
      + "Waiting for Ann to whisper, Bo to whisper, Cy to whisper.\n"
  )
  expect_refused(four, "Di", "whisper owl")
  expect read_by(four, "Di", "resume").all(text => text == "Di will play again from nightfall.\n")
  expect_refused(four, "Di", "resume")

  for seat in 0..2 { _ = lead_to_jar(four, four[seat], fresh_word(2, seat)) }
  for text in lead_to_jar(four, "Cy", fresh_word(2, 2)) {
    expect text.contains("\nDi was excused.\n\n--- Wednesday morning")
  }

  expect four.map(name => secret_of(name).0) == ["Di", "Ann", "Bo", "Cy"]
}

fn wednesday_as_di_excuses_herself() {
  cys_jar = secret_of("Di").1
  titles = between(send("Cy", "look\n"), "Hiding places:", "Only you")
    .split(',')
    .map(title => title.trim())
  wrong_place = titles.first_where(title => title != cys_jar) else panic("there are six")
  _ = read_by(four, "Di", "whisper pigeons")
  told = read_by(four, "Di", "excuse Di")
  expect told[0] == "Di is excused.\nWith Di excused, no whisper is needed tonight.\n"
  expect told[1..].all(text => text == "Di is excused.\n")

  for seat in 1..3 { _ = lead_to_jar(four, four[seat], fresh_word(3, seat)) }
  expect send("Di", "look\n").ends_with("Waiting for Cy to search.\n")
  for text in read_by(four, "Cy", "search {wrong_place}") {
    expect text.contains("strips a jar from Di's shelves") and text.contains("at Di's counter")
    expect text.contains("(4 of 7) ===\nJars: Ann 3, Bo 3, Cy 2, Di 2 (excused)\n")
  }
}

fn thursday_as_cy_does_nothing() {
  expect read_by(four, "Ann", "whisper owl")[0] == "You whisper to Cy: \"owl\"\n"
  _ = lead_to_jar(four, "Bo", "newt")
  _ = read_by(four, "Ann", "excuse Cy")
  for text in read_by(four, "Di", "excuse Cy") {
    expect text.starts_with("Cy is excused.\n") and text.contains("What happened on Thursday")
    expect text.contains("(5 of 7) ===\nJars: Ann 3, Bo 3, Cy 2 (excused), Di 2 (excused)\n")
  }

  expect send("Di", "check owl newt\n") == "Careful! The town knows \"owl\", \"newt\".\n"
  expect secret_of("Ann").0 == "Bo" and secret_of("Bo").0 == "Ann"
  expect_refused(four, "Bo", "excuse Bo")
}

fn friday_starts_again() {
  _ = read_by(four, "Cy", "resume")
  for text in read_by(four, "Bo", "excuse Bo") {
    expect text.contains("=== Friday night (5 of 7) ===\nJars: Ann 3, Bo 3 (excused), Cy 2, Di")
    expect not text.contains("---") and not text.contains("counter")
  }

  expect secret_of("Ann").0 == "Cy" and secret_of("Cy").0 == "Ann"
  expect send("Bo", "diary\n").count("What happened") == 4
}

fn ann_and_cy_finish_the_week() {
  var told = List<Text>()
  for night in 5..=7 {
    _ = lead_to_jar(four, "Ann", fresh_word(night, 0))
    told = lead_to_jar(four, "Cy", fresh_word(night, 2))
  }

  for text in told {
    expect text.contains("=== You win ===") and text.contains("with 10 of 12 jars between you")
  }

  expect_refused(four, "Ann", "excuse Di")
  for text in read_by(four, "Di", "start") {
    expect text.contains("Jars: Ann 3, Bo 3, Cy 3, Di 3\n") and text.contains("Only you know that")
  }
}

test "a week goes on as its players leave and come back" with scenarios {
  with_server(() => {
    key = start_week(four)[3]
    monday_without_di()
    tuesday_as_di_comes_back(key)
    wednesday_as_di_excuses_herself()
    thursday_as_cy_does_nothing()
    friday_starts_again()
    ann_and_cy_finish_the_week()
  })
}

test "of four who excuse themselves at once, two are left to play" with scenarios {
  with_server(() => {
    _ = start_week(four)
    replies = simulate(only: [], () => tasks.map(four, name => send(name, "excuse {name}\n")))
    expect replies.count(reply => reply.contains("! That would leave fewer than two")) == 2
    expect four.count(name => send(name, "look\n").contains("type resume")) == 2
  })
}

test "an excusal that races the last search brings one dawn, and costs no jar" with scenarios {
  with_server(() => {
    _ = start_week(four)
    for seat in 0..3 { _ = lead_to_jar(four, four[seat], fresh_word(1, seat)) }
    lines = ["search {secret_of("Di").1}\n", "excuse Ann\n", "excuse Ann\n", "excuse Ann\n"]
    _ = read_by(four, "Di", "whisper owl")
    replies = simulate(only: [], () => tasks.map_index(4, seat => send(four[seat], lines[seat])))
    for seat, name in four {
      heard = replies[seat] + receive(name)
      expect heard.count("--- What happened") == 1
      expect between(heard, "(2 of 7) ===\n", "\n").replace(" (excused)", "")
        == "Jars: Ann 3, Bo 3, Cy 3, Di 3"
    }
  })
}

const search_first = "! Your guide has whispered. Search first, or let two others excuse you.\n"

fn bo_cannot_dodge_a_whisper() {
  bos_jar = secret_of("Ann").1
  _ = read_by(four, "Ann", "whisper pigeons")
  expect read_by(four, "Bo", "excuse Bo") == ["", search_first, "", ""]
  _ = read_by(four, "Cy", "excuse Bo")
  expect read_by(four, "Bo", "excuse Bo") == ["", search_first, "", ""]
  _ = read_by(four, "Bo", "search {bos_jar}")
  expect read_by(four, "Bo", "excuse Bo").all(text => text.starts_with("Bo is excused.\n"))
}

fn bo_takes_back_his_resume() {
  already = "! That shopkeeper is excused already.\n"
  _ = read_by(four, "Bo", "resume")
  expect read_by(four, "Ann", "excuse Bo") == [already, "", "", ""]
  expect read_by(four, "Bo", "excuse Bo").all(text => text == "Bo will stay excused.\n")
  expect send("Bo", "look\n")
    .contains("\nYou are excused. To play again from nightfall, type resume.\n")
  expect read_by(four, "Bo", "excuse Bo") == ["", already, "", ""]
}

fn tuesday_says_that_bo_is_away() {
  others: List<Text> = ["Ann", "Cy", "Di"]
  _ = read_by(four, "Bo", "resume")
  expect read_by(others, "Bo", "quit").all(text => text == "Bo is away.\n")
  close("Bo")
  _ = lead_to_jar(others, "Cy", "damp")
  for text in lead_to_jar(others, "Di", "owl") {
    expect text.contains("=== Tuesday night")
    expect text.ends_with(
      "has yet to whisper.\nBo is away. Wait for them, or type excuse Bo to go on without them.\n"
    )
  }

  expect not send("Ann", "look\n").contains("away")
}

fn bo_is_excused_and_catches_up(key: Str) {
  others: List<Text> = ["Ann", "Cy", "Di"]
  _ = read_by(others, "Di", "whisper newt")
  for asker in ["Ann", "Cy"] { _ = read_by(others, asker, "excuse Bo") }
  scene = between(send("Ann", "look\n"), "Hiding places:", "Only you know")
  news = read_by(four, "Bo", "back {key}")[1]
  expect news.contains("--- What happened on Monday") and not news.contains("Bo is away")
  expect between(news, scene, "\n\n") == """
    Di knows where yours is, and has yet to whisper.
    Ann asks to go on without Bo. To agree, type excuse Bo.
    Bo is excused.
    --- Now ---
    """
}

fn two_are_left_for_wednesday() {
  too_few = "! That would leave fewer than two to play.\n"
  cys_jar = secret_of("Ann").1
  for (name, line) in [("Bo", "resume"), ("Di", "excuse Di"), ("Ann", "whisper velvet")] {
    _ = read_by(four, name, line)
  }

  _ = read_by(four, "Ann", "excuse Ann")
  expect read_by(four, "Bo", "excuse Bo") == ["", too_few, "", ""]
  expect read_by(four, "Cy", "excuse Cy") == ["", "", too_few, ""]
  expect read_by(four, "Cy", "search {cys_jar}").all(text => text.contains("=== Wednesday night"))
  expect secret_of("Bo").0 == "Cy" and secret_of("Cy").0 == "Bo"
}

// While the server is paused, Cy makes the night's last search, and then Bo does `go`. Returns
// what Bo reads on that connection and the next.
fn bo_leaves_as_dawn_comes(key: Str, night: Int, go: fn(net.Conn)) -> Text {
  cys_jar = secret_of("Bo").1
  _ = read_by(four, "Bo", "whisper {fresh_word(night, 1)}")
  _ = lead_to_jar(four, "Cy", fresh_word(night, 2))
  socket = move_to_socket(key)
  close("Bo")
  _ = receive("Cy")

  scenarios.main_host().pause(2s)
  _ = send("Cy", "search {cys_jar}\n")
  go(socket)
  before = read_to_end(socket)
  before + read_by(four, "Bo", "back {key}")[1]
}

fn bo_reads_each_dawn_once(key: Str) {
  news = bo_leaves_as_dawn_comes(key, 3, socket => { _ = Net.write(socket, "{"a".repeat(600)}\n") })
  expect news.count("--- What happened on Wednesday") == 1 and news.count("'s counter") == 2
  expect news.contains("{too_long}NOBODY SAY MUSTARD")

  later = bo_leaves_as_dawn_comes(key, 4, socket => Net.shutdown(socket))
  expect later.count("--- What happened on Thursday") == 1 and later.count("'s counter") == 2
}

fn everyone_drops_on_friday(anns_key: Str) {
  for name in four { close(name) }
  expect receive("Ann").ends_with("\nIf you were cut off, type back and your key.\n")
  expect send("Ann", "join Ann\n") == too_late
  wait(10m)
  for name in ["ann", "Di"] { expect send("Ann", "join {name}\n") == still_kept }
  expect send("Ann", "back {anns_key}\n").contains("=== Friday night")
}

fn eve_ends_the_deserted_week(bos_key: Str) {
  close("Ann")
  wait(10m)
  _ = receive("Eve")
  expect send("Eve", "join 99\n").starts_with("! Type join and a name")
  welcome = send("Eve", "join Eve\n")
  expect welcome == """
    The deserted week is over.
    Keep this to yourself. If you're cut off mid-week, connect again and type:
      back {key_in(welcome)}
    Eve takes a shop. Shopkeepers: Eve. It takes three.

    """
  expect send("Bo", "back {bos_key}\n").ends_with("\n! That key opens no shop.\n")
}

test "a week survives the ways that its players leave" with scenarios {
  with_server(() => {
    keys = start_week(four)
    bo_cannot_dodge_a_whisper()
    bo_takes_back_his_resume()
    tuesday_says_that_bo_is_away()
    bo_is_excused_and_catches_up(keys[1])
    two_are_left_for_wednesday()
    bo_reads_each_dawn_once(keys[1])
    everyone_drops_on_friday(keys[0])
    eve_ends_the_deserted_week(keys[1])
  })
}

const while_away = "--- While you were away ---\n"

fn drop_di() {
  close("Di")
  for name in three { _ = receive(name) }
}

// Has Di give her key, and returns what she reads between the headings, if she gets them.
fn catch_up(key: Str, connection: Str = "Di") -> Text? {
  _ = receive(connection)
  welcome = send(connection, "back {key}\n")
  for name in three { expect receive(name) == "Di is back.\n" }

  briefing = send(connection, "look\n")
  if welcome == "Di is back.\n{briefing}" { return none }
  missed = between(welcome, while_away, "--- Now ---\n")
  expect welcome == "Di is back.\n{while_away}{missed}--- Now ---\n{briefing}"
  missed
}

fn di_misses_a_whisper(key: Str) {
  drop_di()
  _ = lead_to_jar(three, "Ann", "pigeons")
  _ = read_by(three, "Cy", "whisper damp")
  for line in ["check owl", "excuse Zed"] { _ = read_by(three, "Ann", line) }
  expect catch_up(key) == """
    Bo has gone searching. Waiting for Bo to whisper, Cy to whisper, Di to whisper.
    Cy whispers to you: "damp"
    To go after your jar, type search and a place.

    """
}

fn di_replaces_her_connection(key: Str) {
  expect catch_up(key, "other") is none
  close("other")
  drop_di()
  expect catch_up(key) is none
}

fn di_misses_a_dawn(key: Str) {
  (anns_jar, dis_jar) = (secret_of("Di").1, secret_of("Cy").1)
  for line in ["whisper owl", "search {dis_jar}", "quit"] { _ = read_by(four, "Di", line) }
  drop_di()
  _ = lead_to_jar(three, "Bo", "newt")
  dawn = between(read_by(three, "Ann", "search {anns_jar}")[0], "\n", "Only you know")
  missed = catch_up(key) else panic("Di missed the dawn")
  expect missed.count("\n") == 30 and missed.count("'s counter") == 4
  expect missed == """
    Cy has gone searching. Waiting for Ann to search.
    {dawn}Only you know that Bo's jar is in the {secret_of("Di").1}.
    To guide Bo there, type whisper and one to four words.
    Bo knows where yours is, and has yet to whisper.

    """
}

fn di_misses_two_nights(key: Str) {
  _ = read_by(four, "Di", "excuse Di")
  expect read_by(three, "Di", "quit").all(text => text == "Di is away.\n")
  drop_di()
  for seat in [0, 2] { _ = lead_to_jar(three, four[seat], fresh_word(2, seat)) }
  for seat in 0..3 { _ = lead_to_jar(three, four[seat], fresh_word(3, seat)) }
  missed = catch_up(key) else panic("Di missed two nights")
  expect missed.count("\n") == 53 and missed.count("--- What happened") == 2
  expect between(missed, "Wednesday morning", "===").count("'s counter") == 2
  expect between(missed, "Thursday morning", "===").count("'s counter") == 3
  expect send("Di", "look\n").contains("You are excused.")
}

fn di_misses_cy_coming_and_going(keys: [Text]) {
  _ = read_by(four, "Di", "resume")
  notices = "Cy is away. Wait for them, or type excuse Cy to go on without them.\nCy is back.\n"
  for (times, gap) in [(50, ""), (51, "(Earlier news is left out. Type diary for the nights.)\n")] {
    close("Di")
    for name in three { expect receive(name) == "Di is away.\n" }
    for _ in 0..times {
      close("Cy")
      _ = receive("Ann")
      _ = read_by(three, "Cy", "back {keys[2]}")
    }

    expect catch_up(keys[3]) == gap + notices.repeat(50)
  }
}

fn di_misses_the_end(key: Str) {
  drop_di()
  _ = lead_to_jar(three, "Ann", "eels")
  _ = read_by(four, "Ann", "abandon")
  expect send("Di", "back {key}\n") == "! That key opens no shop.\n"
  close("Di")
  new_key = join("Di")
  _ = read_by(four, "Ann", "start")
  drop_di()
  expect catch_up(new_key) is none
}

test "a player who comes back catches up on what she missed" with scenarios {
  with_server(() => {
    keys = start_week(four)
    drop_di()
    expect catch_up(keys[3]) is none
    di_misses_a_whisper(keys[3])
    di_replaces_her_connection(keys[3])
    di_misses_a_dawn(keys[3])
    di_misses_two_nights(keys[3])
    di_misses_cy_coming_and_going(keys)
    di_misses_the_end(keys[3])
  })
}

test "news that races a key, even one that's used twice, is read just once" with scenarios {
  with_server(() => {
    key = start_week(four)[3]
    drop_di()
    _ = read_by(three, "Ann", "excuse Bo")
    lines = [("x", "back {key}\n"), ("y", "back {key}\n"), ("Bo", "excuse Cy\n")]
    replies = simulate(only: [], () => tasks.map(lines, ((name, line)) => send(name, line)))
    heard = replies[0] + replies[1] + receive("x") + receive("y")
    expect heard.count("Ann asks to go on") == 1 and heard.count("Bo asks to go on") == 1
  })
}

type Exit = quits | sends_too_much | half_closes | idles | is_replaced

// Returns what's read on any other connection that this opens.
fn leave(exit: Exit, socket: net.Conn, key: Str) -> Text {
  _ = tasks.sleep(each(0ms, 100ms))
  match exit {
    :quits => _ = Net.write(socket, "quit\n")
    :sends_too_much => _ = Net.write(socket, "{"a".repeat(600)}\n")
    :half_closes => Net.shutdown(socket)
    :is_replaced => return send("other", "back {key}\n")
    :idles => {}
  }

  ""
}

// Three requests to excuse someone are the news. Two race Di's going, and one comes before she
// reads.
test "however a connection ends, a player who can still read gets each line once" with scenarios {
  exit = each(Exit.all)
  with_server(() => {
    key = start_week(four)[3]
    socket = move_to_socket(key)
    close("Di")
    if exit is :half_closes | :idles { _ = Net.write(socket, each("", "whisper half typ")) }
    if exit is :idles {
      wait(29m)
      for name in three { _ = send(name, "look\n") }
    }

    (_, _, elsewhere) = simulate(only: [], () => {
      scenarios.main_host().pause(if exit is :idles { 2m } else { 500ms })
      tasks.all(
        () => send("Ann", "excuse Bo\n"),
        () => send("Bo", "excuse Cy\n"),
        () => leave(exit, socket, key),
      )
    })

    if exit is :idles { wait(2m) }
    _ = send("Cy", "excuse Ann\n")
    heard = read_to_end(socket) + elsewhere + receive("other") + send("Di", "back {key}\n")
    for name in three { expect heard.count("{name} asks to go on") == 1 }
  })
}

// The roll call names those who were still connected, and so were meant to read it.
test "a shutdown sends the news that's waiting, and doesn't say who is away" with scenarios {
  with_server(() => {
    _ = start_week(four)
    _ = send("Bo", each("", "whisper half typ"))
    line = each("abandon\n", "")
    (reply, _) = simulate(only: [], () => {
      scenarios.main_host().pause(500ms)
      tasks.all(() => send("Ann", line), () => send_sigterm())
    })

    wait(5s)  // A half-typed line holds back the goodbyes until the shutdown's time is up.
    goodbye = "! The server is shutting down.\n"
    news = reply.trim_suffix(goodbye)
    for name in four[1..] {
      expect receive(name) == if news.contains(name) { news + goodbye } else { goodbye }
    }
  })
}

// Returns their keys. Ann joins on the connection named "old".
fn three_join_an_empty_town() -> List<Text> {
  _ = receive("old")
  expect send("old", "look\n") == "Every shop is free.\n"
  keys: List<Text> = [join("Ann", connection: "old"), join("Bo"), join("Cy")]
  for connection in ["old", "Bo"] { _ = receive(connection) }
  expect send("old", "diary\n")
    == "! The week hasn't begun. Any shopkeeper can type start once there are three.\n"
  keys
}

fn ann_moves_to_a_new_connection(key: Str) {
  _ = receive("Ann")
  expect read_by(three, "Ann", "back {key}") == [
    "Ann is back.\nShopkeepers: Ann, Bo, Cy. Type start to begin.\n",
    "Ann is back.\n",
    "Ann is back.\n",
  ]
  last = write_bytes("old", "", 1s)
  expect last.bytes() == "! Your key was used on another connection.\n" and last.is_closed()
}

fn ann_alone_hears_of_her_slips() {
  _ = read_by(three, "Ann", "start")
  for (line, answer) in [
    ("diary", "The diary is empty until the first dawn."),
    ("check", "! Type check and the words that you have in mind."),
    ("check 4", "! Use the letters A to Z, and spell out any number."),
    ("search moon", "! Type search and one of the hiding places, or one word of its name."),
    ("resume", "! Only someone who is excused can resume."),
  ] {
    expect read_by(three, "Ann", line) == ["{answer}\n", "", ""]
  }
}

fn a_request_outlasts_cys_absence(cys_key: Str) {
  close("Cy")
  _ = read_by(three[..2], "Ann", "excuse Cy")
  expect send("Ann", "excuse Cy\n")
    == "! You have asked that already tonight. It takes another shopkeeper to agree.\n"
  _ = read_by(three, "Cy", "back {cys_key}")
  expect read_by(three, "Bo", "excuse Cy").all(text => text.starts_with("Cy is excused.\n"))

  expect send("Cy", "whisper owl\n") == "! You are excused, and have no moves tonight.\n"
  expect send("Bo", "whisper owl\n")
    == "! Your colleague is excused, so no whisper is needed tonight.\n"
  expect send("Ann", "search {secret_of("Ann").1}\n")
    == "! Your guide is excused, so no search is needed tonight.\n"
}

fn nothing_is_done_twice() {
  expect read_by(three, "Cy", "resume now please")
    .all(text => text == "Cy will play again from nightfall.\n")
  expect send("Cy", "resume\n") == "! You are already due to resume.\n"
  _ = read_by(three, "Ann", "whisper owl")
  expect send("Ann", "whisper owl\n") == "! You have had your one whisper tonight.\n"
}

fn anns_key_outlasts_a_week_but_not_a_restart(key: Str) {
  for line in ["abandon", "start"] { _ = read_by(three, "Bo", line) }
  _ = receive("phone")
  expect send("phone", "back {key}\n")
    .starts_with("Ann is back.\n\n=== Monday night (1 of 7) ===\n")

  send_sigterm()
  start([])
  _ = receive("tablet")
  expect send("tablet", "back {key}\n") == "! That key opens no shop.\n"
}

test "each slip has its own answer, from an empty town to a restart" with scenarios {
  with_server(() => {
    keys = three_join_an_empty_town()
    ann_moves_to_a_new_connection(keys[0])
    ann_alone_hears_of_her_slips()
    a_request_outlasts_cys_absence(keys[2])
    nothing_is_done_twice()
    anns_key_outlasts_a_week_but_not_a_restart(keys[0])
  })
}
