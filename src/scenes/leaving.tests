// One week in which players leave in every way that they can. Its steps go on from one another.
import net
import server/scenarios { close, wait }
import /src/main { with_server }
import /src/players {
  move_to_socket, read_to_end, still_kept, three, four, too_late, too_long, send, receive, read_by,
  start_week, secret_of, lead_to_jar,
}
import /src/samples { between, fresh_word, key_in }

const search_first = "! Your guide has whispered. Search first, or let two others excuse you.\n"

fn bo_cannot_dodge_a_whisper() {
  bos_jar = secret_of("Ann").1
  _ = read_by(four, "Ann", "whisper pigeons")
  expect read_by(four, "Bo", "excuse Bo") == ["", search_first, "", ""]
  _ = read_by(four, "Cy", "excuse Bo")
  expect read_by(four, "Bo", "excuse Bo") == ["", search_first, "", ""]
  _ = read_by(four, "Bo", "search {bos_jar}")
  expect read_by(four, "Bo", "excuse Bo").all(text => text.starts_with("Bo is excused.\n"))
}

fn bo_takes_back_his_resume() {
  already = "! That shopkeeper is excused already.\n"
  _ = read_by(four, "Bo", "resume")
  expect read_by(four, "Ann", "excuse Bo") == [already, "", "", ""]
  expect read_by(four, "Bo", "excuse Bo").all(text => text == "Bo will stay excused.\n")
  expect send("Bo", "look\n")
    .contains("\nYou are excused. To play again from nightfall, type resume.\n")
  expect read_by(four, "Bo", "excuse Bo") == ["", already, "", ""]
}

fn tuesday_says_that_bo_is_away() {
  others: List<Text> = ["Ann", "Cy", "Di"]
  _ = read_by(four, "Bo", "resume")
  expect read_by(others, "Bo", "quit").all(text => text == "Bo is away.\n")
  close("Bo")
  _ = lead_to_jar(others, "Cy", "damp")
  for text in lead_to_jar(others, "Di", "owl") {
    expect text.contains("=== Tuesday night")
    expect text.ends_with(
      "has yet to whisper.\nBo is away. Wait for them, or type excuse Bo to go on without them.\n"
    )
  }

  expect not send("Ann", "look\n").contains("away")
}

fn bo_is_excused_and_catches_up(key: Str) {
  others: List<Text> = ["Ann", "Cy", "Di"]
  _ = read_by(others, "Di", "whisper newt")
  for asker in ["Ann", "Cy"] { _ = read_by(others, asker, "excuse Bo") }
  scene = between(send("Ann", "look\n"), "Hiding places:", "Only you know")
  news = read_by(four, "Bo", "back {key}")[1]
  expect news.contains("--- What happened on Monday") and not news.contains("Bo is away")
  expect between(news, scene, "\n\n") == """
    Di knows where yours is, and has yet to whisper.
    Ann asks to go on without Bo. To agree, type excuse Bo.
    Bo is excused.
    --- Now ---
    """
}

fn two_are_left_for_wednesday() {
  too_few = "! That would leave fewer than two to play.\n"
  cys_jar = secret_of("Ann").1
  for (name, line) in [("Bo", "resume"), ("Di", "excuse Di"), ("Ann", "whisper velvet")] {
    _ = read_by(four, name, line)
  }

  _ = read_by(four, "Ann", "excuse Ann")
  expect read_by(four, "Bo", "excuse Bo") == ["", too_few, "", ""]
  expect read_by(four, "Cy", "excuse Cy") == ["", "", too_few, ""]
  expect read_by(four, "Cy", "search {cys_jar}").all(text => text.contains("=== Wednesday night"))
  expect secret_of("Bo").0 == "Cy" and secret_of("Cy").0 == "Bo"
}

// While the server is paused, Cy makes the night's last search, and then Bo does `go`. Returns
// what Bo reads on that connection and the next.
fn bo_leaves_as_dawn_comes(key: Str, night: Int, go: fn(net.Conn)) -> Text {
  cys_jar = secret_of("Bo").1
  _ = read_by(four, "Bo", "whisper {fresh_word(night, 1)}")
  _ = lead_to_jar(four, "Cy", fresh_word(night, 2))
  socket = move_to_socket(key)
  close("Bo")
  _ = receive("Cy")

  scenarios.main_host().pause(2s)
  _ = send("Cy", "search {cys_jar}\n")
  go(socket)
  before = read_to_end(socket)
  before + read_by(four, "Bo", "back {key}")[1]
}

fn bo_reads_each_dawn_once(key: Str) {
  news = bo_leaves_as_dawn_comes(key, 3, socket => { _ = Net.write(socket, "{"a".repeat(600)}\n") })
  expect news.count("--- What happened on Wednesday") == 1 and news.count("'s counter") == 2
  expect news.contains("{too_long}NOBODY SAY MUSTARD")

  later = bo_leaves_as_dawn_comes(key, 4, socket => Net.shutdown(socket))
  expect later.count("--- What happened on Thursday") == 1 and later.count("'s counter") == 2
}

fn everyone_drops_on_friday(anns_key: Str) {
  for name in four { close(name) }
  expect receive("Ann").ends_with("\nIf you were cut off, type back and your key.\n")
  expect send("Ann", "join Ann\n") == too_late
  wait(10m)
  for name in ["ann", "Di"] { expect send("Ann", "join {name}\n") == still_kept }
  expect send("Ann", "back {anns_key}\n").contains("=== Friday night")
}

fn eve_ends_the_deserted_week(bos_key: Str) {
  close("Ann")
  wait(10m)
  _ = receive("Eve")
  expect send("Eve", "join 99\n").starts_with("! Type join and a name")
  welcome = send("Eve", "join Eve\n")
  expect welcome == """
    The deserted week is over.
    Keep this to yourself. If you're cut off mid-week, connect again and type:
      back {key_in(welcome)}
    Eve takes a shop. Shopkeepers: Eve. It takes three.

    """
  expect send("Bo", "back {bos_key}\n").ends_with("\n! That key opens no shop.\n")
}

test "a week survives the ways that its players leave" with scenarios {
  with_server(() => {
    keys = start_week(four)
    bo_cannot_dodge_a_whisper()
    bo_takes_back_his_resume()
    tuesday_says_that_bo_is_away()
    bo_is_excused_and_catches_up(keys[1])
    two_are_left_for_wednesday()
    bo_reads_each_dawn_once(keys[1])
    everyone_drops_on_friday(keys[0])
    eve_ends_the_deserted_week(keys[1])
  })
}
