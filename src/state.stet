// What all connections share: the town, and an outbox for each client. A change runs on a draft, so
// if it fails or panics, the state stays as it was and the other connections carry on.
import shared_state { SharedState, Table, Tx, Visitor }
import tasks
import ./town { Client, Letter, Town }

const max_outbox_size = 64 << 10  // A client that falls further behind than this is disconnected.
const output_added = tasks.Notify.new()

pub shared port Shared = SharedState<State>

// What a client has yet to be sent. If `is_last` is set, its connection ends after that.
pub data Outbox { text: Text = "", is_last: Bool = false }

pub type State {
  pub town: Town,
  outboxes: Table<Client, Outbox> = Table(),
  connections_made: Int = 0,
}

fn State.visit_tables(edit self, edit visitor: Visitor) { @outboxes.visit(edit visitor) }

pub fn new() -> SharedState<State> {
  shared_state.new(State { town: Town(Random.below(Int.max_value())) }, State.visit_tables)
}

// What a client's task waits on, to hear that its outbox has something in it.
pub fn doorbell(client: Client) -> tasks.Notify { output_added.derive(Int(client)) }

pub fn State.connect(edit self) -> Client {
  @connections_made += 1
  client = Client(@connections_made)
  @outboxes.put(client, Outbox {})
  client
}

pub fn State.disconnect(edit self, edit tx: Tx, client: Client) {
  @outboxes.remove(client)
  letters = @town.act(client, :disconnect(Clock.monotonic()))
  @post(edit tx, letters)
}

pub fn State.post(edit self, edit tx: Tx, letters: [Letter]) {
  for letter in letters {
    edit outbox = @outboxes.at_to_edit(letter.to)
    if outbox.is_last { continue }
    if outbox.text.size + letter.text.size > max_outbox_size {
      outbox.text.add("! You have fallen too far behind.\n")
      outbox.is_last = true
    } else {
      outbox.text.add("{letter.text}\n")
      outbox.is_last = letter.is_last
    }

    tx.wake_all(doorbell(letter.to))
  }
}

pub fn State.has_output(self, client: Client) -> Bool { @outboxes.at(client).text != "" }

pub fn State.take_outbox(edit self, client: Client) -> Outbox {
  replace(edit @outboxes.at_to_edit(client), Outbox {})
}
