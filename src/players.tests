// What the scenes do as players. Each player is on a connection that has their name.
import net
import tasks
import server/scenarios { wait, write_bytes }
import ./samples { between, fresh_word, key_in }

pub const three = samples.names.first_items(3)
pub const four = samples.names.first_items(4)

pub const too_late = "! A week is under way. If you were cut off, type back and your key.\n"

pub const still_kept = "! That shop is still kept. "
  + "Type back and your key, or join under another name to end the week.\n"

pub const too_long = "! That line was too long. Good night.\n"

// Sends text on the named connection, which stays open, and returns what arrives within a second.
pub fn send(connection: Str, text: Str) -> Text {
  write_bytes(connection, text, 1s).bytes().utf8_lossy()
}

pub fn receive(connection: Str) -> Text { send(connection, "") }

// Has one of `names` type a line, and returns what each of them reads.
pub fn read_by(names: [Text], typist: Str, line: Str) -> List<Text> {
  reply = send(typist, "{line}\n")
  names.map(name => if name == typist { reply } else { receive(name) })
}

pub fn expect_refused(names: [Text], typist: Str, line: Str) {
  for at, text in read_by(names, typist, line) {
    expect if names[at] == typist {
      text.starts_with("! ") and text.count("\n") == 1
    } else {
      text == ""
    }
  }
}

// Takes a shop, on a connection of the same name unless another is given, and returns its key.
pub fn join(name: Str, connection: Str? = none) -> Text {
  welcome = send(connection else name, "join {name}\n")
  expect welcome.contains("{name} takes a shop.")
  key_in(welcome)
}

pub fn join_all(names: [Text]) {
  for name in names { _ = join(name) }
  for name in names { _ = receive(name) }
}

// Has them join and begin a week, and returns their keys.
pub fn start_week(names: [Text]) -> List<Text> {
  keys = names.map(name => join(name))
  _ = read_by(names, names[0], "start")
  keys
}

// Returns whom this shopkeeper guides, and where that jar is.
pub fn secret_of(name: Str) -> (Text, Text) {
  secret = between(send(name, "look\n"), "Only you know that ", ".")
  (secret.cut('\'').0, between(secret, "is in the ", "."))
}

// Has `guide` whisper, and their colleague find the jar. Returns what `names` read from then on.
pub fn lead_to_jar(names: [Text], guide: Str, hint: Str) -> List<Text> {
  (colleague, place) = secret_of(guide)
  _ = read_by(names, guide, "whisper {hint}")
  read_by(names, colleague, "search {place}")
}

// Has everyone whisper at once and then search at once, with no mistakes. Returns all that each of
// them is sent from the first search on.
pub fn play_flawless_night(names: [Text], night: Int) -> List<Text> {
  jars = Map.of_pairs(names.map(name => secret_of(name)))
  _ = tasks.map_index(names.size, seat => send(names[seat], "whisper {fresh_word(night, seat)}\n"))
  replies = tasks.map(names, name => send(name, "search {jars[name]}\n"))
  List.filled_by(names.size, seat => replies[seat] + receive(names[seat]))
}

// A named connection can't close just its sending side, so this moves a shop to a plain socket.
pub fn move_to_socket(key: Str) -> net.Conn {
  :ok(socket) = Net.connect("127.0.0.1", 8090) else panic("the server isn't listening")
  _ = Net.write(socket, "back {key}\n")
  wait(1s)
  socket
}

pub fn read_to_end(socket: net.Conn) -> Text {
  var bytes = List<u8>()
  while Net.read(socket, edit bytes, 4096) is :ok(_) {}
  Net.close(socket)
  bytes.utf8_lossy()
}
