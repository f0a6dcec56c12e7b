// Who keeps a shop in the town, and who is told what. Each action returns the letters to send.

const max_keepers = 6

// One connection to the server.
pub type Client = distinct Int

// Some lines for one client. If `is_last` is set, its connection is closed after them.
pub data Letter { to: Client, text: Text, is_last: Bool = false }

// Everyone sees a name, so it mustn't be able to pass for a message.
pub type Name = Text where 1 <= it.size <= 16 and it.bytes.all(byte => byte.is_letter())

pub table Refusal | reason: Str {
  bad_name        | "Type join and a name of 1 to 16 letters, A to Z, as in: join Ann"
  already_joined  | "You have a shop already."
  name_taken      | "Another shopkeeper has that name."
  town_full       | "All six shops are taken."
}

type Keeper { name: Name, client: Client }

pub type Town { keepers: List<Keeper> }
  claim @keepers.size <= max_keepers

pub fn Town.new() -> Town { Town { keepers: [] } }

pub fn Town.join(edit self, client: Client, typed_name: Str) -> List<Letter> fails Refusal {
  if @find_seat(client) is not none { fail Refusal.already_joined }
  name = Name.of(typed_name) else fail Refusal.bad_name
  if @keepers.any(keeper => keeper.name.equals_no_case_ascii(name)) { fail Refusal.name_taken }
  if @keepers.size >= max_keepers { fail Refusal.town_full }

  @keepers.push(Keeper { name, client })
  @tell_everyone("{name} takes a shop. {@roll_call()}")
}

pub fn Town.disconnect(edit self, client: Client) -> List<Letter> {
  seat = @find_seat(client) else return []
  keeper = @keepers.remove(seat)
  @tell_everyone("{keeper.name} leaves town. {@roll_call()}")
}

fn Town.find_seat(self, client: Client) -> Int? {
  @keepers.find_where(keeper => keeper.client == client)
}

fn Town.roll_call(self) -> Text {
  "Shopkeepers: {@keepers.map(keeper => keeper.name).join(", ")}."
}

fn Town.tell_everyone(self, text: Str) -> List<Letter> {
  @keepers.map(keeper => Letter { to: keeper.client, text })
}
