// What all connections share: the town, and an outbox for each client. A change runs on a draft, so
// if it fails or panics, the state stays as it was and the other connections carry on.
import shared_state { SharedState, Table, Tx, Visitor }
import tasks
import ./commands
import ./town { Client, Letter, Town, mail }

const max_outbox_size = 64 << 10  // A client that falls further behind than this is disconnected.
const output_added = tasks.Notify.new()

pub shared port Shared = SharedState<State>

// What a client has yet to be sent. If `is_last` is set, its connection ends after that.
pub data Outbox { text: Text = "", is_last: Bool = false }

pub type State { town: Town, outboxes: Table<Client, Outbox> = Table(), connections_made: Int = 0 }
  claim every method { @connections_made >= old @connections_made }

fn State.visit_tables(edit self, edit visitor: Visitor) { @outboxes.visit(edit visitor) }

pub fn new() -> SharedState<State> {
  // The customers differ from one run of the server to the next.
  claim before Town.new(seed) { last Random.below(Int.max_value()) returned seed }

  shared_state.new(State { town: Town(Random.below(Int.max_value())) }, State.visit_tables)
}

// What a client's task waits on, to hear that its outbox has something in it.
pub fn doorbell(client: Client) -> tasks.Notify { output_added.derive(Int(client)) }

pub fn State.connect(edit self) -> Client {
  // No number is given twice, so a new connection can't inherit a shop or an outbox.
  claim old @connections_made < Int(result) <= @connections_made
  claim @outboxes.get(result) == Outbox {}
  claim every other: Client {
    other == result or @outboxes.get(other) == (old @outboxes).get(other)
  }

  @connections_made += 1
  client = Client(@connections_made)
  @outboxes.put(client, Outbox {})
  client
}

// Runs a line that the client typed, and posts the letters that come of it.
pub fn State.hear(edit self, edit tx: Tx, client: Client, line: Str) {
  claim before State.post(_, _, letters) {
    last commands.run returned letters or last Town.act returned letters
  }

  claim State.post.calls.size == commands.run.calls.size + State.hang_up.calls.size
  claim before State.hang_up(_, _, leaver, is_quiet) { leaver == client and not is_quiet }

  // A connection that has been told to close changes nothing, and any other has its line run.
  claim if (old @outboxes).get(client) is some(outbox) {
    if outbox.is_last { identical(self, old self) } else { commands.run(_, client, line) called }
  }

  // A closed outbox takes no more letters, so the town mustn't go on addressing any to it.
  claim if (old @outboxes).get(client)?.is_last == false
      and @outboxes.get(client)?.is_last == true {
    not @town.has_shop(client)
  }

  // The line may have been waiting while another connection's command closed this one.
  if @outboxes.at(client).is_last { return }

  letters = commands.run(edit @town, client, line)
  @post(edit tx, letters)
  if @outboxes.at(client).is_last { @hang_up(edit tx, client) }
}

// Closes the client's outbox and takes them out of the town, so that earlier news is still there to
// send, and later news is kept for them. If `is_quiet` is set, the others aren't told.
pub fn State.hang_up(edit self, edit tx: Tx, client: Client, is_quiet: Bool = false) {
  claim before State.post(_, _, letters) { last Town.act returned letters }
  claim before Town.act(_, actor, action) { actor == client and action is :disconnect(_) }
  claim Town.act called
  claim State.post.calls.size == if is_quiet { 0 } else { Town.act.calls.size }
  claim not @town.has_shop(client)
  claim if (old @outboxes).get(client) is some(before) {
    @outboxes.get(client) is some(outbox)
      and outbox.contents() == Contents { text: before.text.bytes, is_last: true }
  } else {
    @outboxes.get(client) is none
  }

  if edit @outboxes.get_to_edit(client) is some(outbox) { outbox.is_last = true }
  letters = @town.act(client, :disconnect(Clock.monotonic()))
  if not is_quiet { @post(edit tx, letters) }
}

// Drops the outbox of a connection whose task has ended. It hangs up first, since a panic or a
// failed write ends a task without that, and hanging up twice does no harm.
pub fn State.forget(edit self, edit tx: Tx, client: Client) {
  claim State.hang_up(_, _, client, false) called and State.hang_up.calls.size == 1
  claim @outboxes.get(client) is none

  @hang_up(edit tx, client)
  @outboxes.remove(client)
}

fn State.post(edit self, edit tx: Tx, letters: [Letter]) {
  // Each outbox gets the letters that are addressed to it, in order, and nothing else.
  claim every client: Client {
    if (old @outboxes).get(client) is some(before) {
      @outboxes.get(client) is some(outbox)
        and outbox.contents() == after_posting(before, mail(letters, client))
    }
  }

  for done, letter in letters {
    invariant every client: Client {
      if (old @outboxes).get(client) is some(before) {
        @outboxes.get(client) is some(outbox)
          and outbox.contents() == after_posting(before, mail(letters[..done], client))
      }
    }

    edit outbox = @outboxes.at_to_edit(letter.to)
    if outbox.is_last { continue }
    if outbox.text.size + letter.text.size > max_outbox_size {
      outbox.text.add("! You have fallen too far behind.\n")
      outbox.is_last = true
    } else {
      outbox.text.add("{letter.text}\n")
      outbox.is_last = letter.is_last
    }

    tx.wake_all(doorbell(letter.to))
  }
}

spec data Contents { text: [u8], is_last: Bool }

spec fn Outbox.contents(self) -> Contents { Contents { text: @text.bytes, is_last: @is_last } }

// What an outbox holds once these letters, which are all for its client, have been posted.
spec fn after_posting(outbox: Outbox, letters: [Letter]) -> Contents {
  letter = letters.last() else return outbox.contents()
  before = after_posting(outbox, letters[..letters.size - 1])
  if before.is_last { return before }
  if before.text.size + letter.text.size > 64 * 1024 {
    return Contents { text: before.text + "! You have fallen too far behind.\n", is_last: true }
  }

  Contents { text: before.text + letter.text + "\n", is_last: letter.is_last }
}

pub fn State.has_output(self, client: Client) -> Bool { @outboxes.at(client).text != "" }

pub fn State.take_outbox(edit self, client: Client) -> Outbox {
  claim (old @outboxes).get(client) == result and @outboxes.get(client) == Outbox {}
  claim every other: Client {
    other == client or @outboxes.get(other) == (old @outboxes).get(other)
  }

  replace(edit @outboxes.at_to_edit(client), Outbox {})
}
