// Turns a line that a player typed into an action on the town.
import ./town { Client, Letter, Town }

pub const greeting = """
  NOBODY SAY MUSTARD
  A game of whispers for three to six shopkeepers.
  Type join and your name to take a shop, or help for the rules.
  """

const help = """
  Commands:
    join NAME      take a shop
    quit           hang up
  """

// Returns what to tell the player and everyone else. A refusal changes nothing.
pub fn run(edit town: Town, client: Client, line: Str) -> List<Letter> {
  (verb, rest) = split_verb(line)
  letters = match verb[..] {
    "" => []
    "help" => [Letter { to: client, text: help }]
    "join" => town.join(client, rest) catch refusal { refuse(client, refusal.reason) }
    "quit" => [Letter { to: client, text: "Good night.", is_last: true }]
    else => refuse(client, "That isn't a command. Type help for the list.")
  }

  letters
}

pub fn refuse(client: Client, reason: Str) -> List<Letter> {
  [Letter { to: client, text: "! {reason}" }]
}

// Returns a line's first word in lower case, and what follows it.
fn split_verb(line: Str) -> (Text, Str) {
  (verb, rest) = line.trim().cut_in(ascii_set(" \t"))
  (verb.lower_ascii(), (rest else "").trim())
}

expect split_verb("  JOIN \t Ann ") == ("join", "Ann")
expect split_verb("quit") == ("quit", "")
