// Handles one connection: it passes on each line that the player types, and sends what arrives in
// their outbox. Only this task writes to the socket, so a slow player never delays the others.
import net
import shared_state
import tasks
import server/listener
import ./commands
import ./state { Shared, State }
import ./town { Client }

const max_line_size = 512

pub const options: listener.Options = listener.Options {
  idle_timeout: 30m,
  shutdown_timeout: 4s,
  files_per_connection: 0,
  memory_per_connection: 160 << 10,  // a full outbox, and another that's being sent
  limits: tasks.Limits { cpu: :per_slice(10s), memory: 4 << 20 },
}

// However the connection ends, even in a panic, its Visit is dropped, and that runs the cleanup.
unique type Visit { client: Client } cleanup end_visit(client)

fn end_visit(client: Client) {
  shared_state.change(Shared, (state, tx) => state.forget(edit tx, client))
}

pub fn handle_connection(edit connection: listener.Connection) {
  // A connection acts only under its own number, and is sent only what's in its own outbox.
  claim before commands.run(_, client, _) { State.connect returned client }
  claim before send_last_news(_, client, _) { State.connect returned client }
  claim before State.take_outbox(_, client) { State.connect returned client }
  claim before listener.Connection.send(_, bytes) {
    bytes == "{commands.greeting}\n"
      or last State.take_outbox returned outbox and bytes == outbox.text
  }

  // Unless writing fails, a connection ends only once its outbox is closed, and the last of it
  // sent.
  claim listener.Connection.send failed _
    or last State.take_outbox returned outbox
      and outbox.is_last
      and listener.Connection.send(_, outbox.text.bytes) called

  // Every line goes through State.hear, and none follows the last of the outbox.
  claim never uses commands.run except [State.hear]
  claim before State.hear(_, _, _, _) {
    last State.take_outbox returned outbox and not outbox.is_last
  }

  visit = Visit { client: shared_state.change(Shared, (state, _) => state.connect()) }
  connection.send("{commands.greeting}\n")
  loop {
    outbox = shared_state.change(Shared, (state, _) => state.take_outbox(visit.client))
    connection.send(outbox.text)
    if outbox.is_last { return }

    connection.mark_idle()  // A shutdown doesn't wait for a player who is thinking.
    received = connection.read_line_or(
      max_line_size,
      state.doorbell(visit.client),
      () => shared_state.read(Shared, state => state.has_output(visit.client)),
    ) catch reason {
      send_last_news(edit connection, visit.client, reason)
      fail reason
    }

    line = received else continue
    shared_state.change(Shared, (state, tx) => state.hear(edit tx, visit.client, line.utf8_lossy()))
  }
}

// There's no more to read, but the player may still be listening.
fn send_last_news(
  edit connection: listener.Connection,
  client: Client,
  reason: listener.EndReason,
) {
  outbox = shared_state.change(Shared, (state, tx) => {
    // In a shutdown everyone is going, so nobody is told to wait for the others.
    state.hang_up(edit tx, client, is_quiet: reason is :draining)
    state.take_outbox(client)
  })

  // A shutdown may have canceled this task.
  as_cleanup(() => connection.send(outbox.text))
  connection.mark_idle()
}

// The listener calls this whenever a connection ends, unless handle_connection returned normally.
pub fn send_goodbye(socket: net.Conn, reason: listener.EndReason) {
  match reason {
    :full => _ = Net.write(socket, "! The server is full.\n")
    :draining => _ = Net.write(socket, "! The server is shutting down.\n")
    :idle => _ = Net.write(socket, "! You have been silent for half an hour. Good night.\n")
    :too_long => _ = Net.write(socket, "! That line was too long. Good night.\n")
    :stopped(_) | :closed | :aborted => {}
  }
}
