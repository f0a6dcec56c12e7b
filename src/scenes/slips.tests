// One scene with the exact answer to each of a player's slips. Its steps go on from one another.
import server/scenarios { close, send_sigterm, start, write_bytes }
import /src/main { with_server }
import /src/players { three, send, receive, read_by, join, secret_of }

// Returns their keys. Ann joins on the connection named "old".
fn three_join_an_empty_town() -> List<Text> {
  _ = receive("old")
  expect send("old", "look\n") == "Every shop is free.\n"
  keys: List<Text> = [join("Ann", connection: "old"), join("Bo"), join("Cy")]
  for connection in ["old", "Bo"] { _ = receive(connection) }
  expect send("old", "diary\n")
    == "! The week hasn't begun. Any shopkeeper can type start once there are three.\n"
  keys
}

fn ann_moves_to_a_new_connection(key: Str) {
  _ = receive("Ann")
  expect read_by(three, "Ann", "back {key}") == [
    "Ann is back.\nShopkeepers: Ann, Bo, Cy. Type start to begin.\n",
    "Ann is back.\n",
    "Ann is back.\n",
  ]
  last = write_bytes("old", "", 1s)
  expect last.bytes() == "! Your key was used on another connection.\n" and last.is_closed()
}

fn ann_alone_hears_of_her_slips() {
  _ = read_by(three, "Ann", "start")
  for (line, answer) in [
    ("diary", "The diary is empty until the first dawn."),
    ("check", "! Type check and the words that you have in mind."),
    ("check 4", "! Use the letters A to Z, and spell out any number."),
    ("search moon", "! Type search and one of the hiding places, or one word of its name."),
    ("resume", "! Only someone who is excused can resume."),
  ] {
    expect read_by(three, "Ann", line) == ["{answer}\n", "", ""]
  }
}

fn a_request_outlasts_cys_absence(cys_key: Str) {
  close("Cy")
  _ = read_by(three[..2], "Ann", "excuse Cy")
  expect send("Ann", "excuse Cy\n")
    == "! You have asked that already tonight. It takes another shopkeeper to agree.\n"
  _ = read_by(three, "Cy", "back {cys_key}")
  expect read_by(three, "Bo", "excuse Cy").all(text => text.starts_with("Cy is excused.\n"))

  expect send("Cy", "whisper owl\n") == "! You are excused, and have no moves tonight.\n"
  expect send("Bo", "whisper owl\n")
    == "! Your colleague is excused, so no whisper is needed tonight.\n"
  expect send("Ann", "search {secret_of("Ann").1}\n")
    == "! Your guide is excused, so no search is needed tonight.\n"
}

fn nothing_is_done_twice() {
  expect read_by(three, "Cy", "resume now please")
    .all(text => text == "Cy will play again from nightfall.\n")
  expect send("Cy", "resume\n") == "! You are already due to resume.\n"
  _ = read_by(three, "Ann", "whisper owl")
  expect send("Ann", "whisper owl\n") == "! You have had your one whisper tonight.\n"
}

fn anns_key_outlasts_a_week_but_not_a_restart(key: Str) {
  for line in ["abandon", "start"] { _ = read_by(three, "Bo", line) }
  _ = receive("phone")
  expect send("phone", "back {key}\n")
    .starts_with("Ann is back.\n\n=== Monday night (1 of 7) ===\n")

  send_sigterm()
  start([])
  _ = receive("tablet")
  expect send("tablet", "back {key}\n") == "! That key opens no shop.\n"
}

test "each slip has its own answer, from an empty town to a restart" with scenarios {
  with_server(() => {
    keys = three_join_an_empty_town()
    ann_moves_to_a_new_connection(keys[0])
    ann_alone_hears_of_her_slips()
    a_request_outlasts_cys_absence(keys[2])
    nothing_is_done_twice()
    anns_key_outlasts_a_week_but_not_a_restart(keys[0])
  })
}
