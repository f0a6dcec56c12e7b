// Turns a line that a player typed into an action on the town.
import codec
import random
import ./places
import ./story
import ./town { Action, Client, Letter, Town }
import ./week { Deal, Hiding, last_night, max_shops }

pub const greeting = """
  NOBODY SAY MUSTARD
  A game of whispers for three to six shopkeepers.
  Type join and your name to take a shop, or help for the rules.
  If you were cut off, type back and your key.
  """

const help = """
  Each night you learn where a colleague's jar of mustard is hidden, and guide
  them there with a whisper. Someone else does the same for you.
  The town overhears everything. It starts out knowing "mustard" and the words
  in the places' names, and at each dawn it learns all that was whispered.
  {story.catches_more}
  You have three jars. You lose one if you search the wrong place, and one if
  your whisper has any word that the town knows.
  You all win if every shop still has a jar after seven nights.

  Commands:
    join NAME      take a shop
    start          begin the week, once there are three to six of you
    look           see how things stand
    words          see the town's list of words
    check WORDS    ask, unheard, whether the town knows these
    whisper WORDS  guide your colleague, once a night, in one to four words
    search PLACE   go after your own jar, once a night
    diary          read back the week's whispers and searches
    back KEY       return to your shop after being cut off
    excuse NAME    go on without someone: yourself, or another if two of you ask
    resume         play again from nightfall, after being excused
    abandon        end the week for everyone
    quit           hang up
  """

// Returns what to tell the player and everyone else.
pub fn run(edit town: Town, client: Client, line: Str) -> List<Letter> {
  claim before Town.act(_, actor, action) {
    actor == client and match action {
      :join(_, key, _) => last draw_key returned key
      :start(deal) => last draw_deal returned deal
      :excuse(_, hiding) => last draw_hiding returned hiding
      else => true
    }
  }

  // The town's letters are passed on as they are, and any other is for the player who typed.
  claim every Town.act returned letters { result == letters }
  claim if Town.act never called {
    every letter in result { letter.to == client }
  }

  // The week is abandoned, or the player hung up on, just when they type that word by itself.
  claim before Town.act(_, _, action) { (action is :abandon) == says_only(line, "abandon") }
  claim if Town.act never called {
    identical(town, old town)
      and not says_only(line, "abandon")
      and (any letter in result { letter.is_last }) == says_only(line, "quit")
  } else {
    not says_only(line, "quit")
  }

  (verb, rest) = split_verb(line)
  action: Action = match verb[..] {
    "" => return []
    "help" => return [Letter { to: client, text: help }]
    "join" => :join(rest, draw_key(), Clock.monotonic())
    "back" => :come_back(rest)
    "start" => :start(draw_deal())
    "look" => :look
    "words" => :list_words
    "check" => :check_words(rest)
    "diary" => :read_diary
    "whisper" => :whisper(rest)
    "search" => :search(rest)
    "excuse" => :excuse(rest, draw_hiding())
    "resume" => :resume
    "abandon" if rest.is_blank() => :abandon
    "abandon" => return refuse(client, "Type abandon by itself to end the week for everyone.")
    "quit" if rest.is_blank() => return [Letter { to: client, text: "Good night.", is_last: true }]
    "quit" => return refuse(client, "Type quit by itself to hang up.")
    else => return refuse(client, "That isn't a command. Type help for the list.")
  }

  town.act(client, action)
}

fn refuse(client: Client, reason: Str) -> List<Letter> {
  [Letter { to: client, text: story.refusal(reason) }]
}

spec fn says_only(line: Str, command: Str) -> Bool {
  (verb, rest) = split_verb(line)
  verb == command and rest.is_blank()
}

// A key is 16 fresh random bytes, and owes nothing to anything that a player could see.
fn draw_key() -> Text {
  claim last Random.bytes(16) returned bytes and result == codec.hex(bytes)

  codec.hex(Random.bytes(16))
}

fn draw_deal() -> Deal {
  claim last draw_hiding returned hiding and result.hiding == hiding

  var rng = random.new(Random.below(Int.max_value()))
  Deal { places: places.draw(edit rng), hiding: draw_hiding() }
}

// Each jar is hidden by a draw of its own, so that knowing about one says nothing about another.
fn draw_hiding() -> Hiding {
  claim before Random.below(count) { count == 6 }
  claim Random.below.calls.size == 7 * 6
  claim every jar in 0..7 * 6 { Random.below.calls[jar].result == result[jar / 6][jar % 6] }

  var hiding: Hiding = [[0; max_shops]; last_night]
  for jar in 0..last_night * max_shops {
    invariant Random.below.calls.size == jar  // So the next draw is the one for this jar.

    hiding[jar / max_shops][jar % max_shops] = Random.below(places.places_per_week)
  }

  hiding
}

// Returns a line's first word in lower case, and what follows it.
fn split_verb(line: Str) -> (Text, Str) {
  (verb, rest) = line.trim().cut_in(ascii_set(" \t"))
  (verb.lower_ascii(), (rest else "").trim())
}

expect split_verb("  JOIN \t Ann ") == ("join", "Ann")
expect split_verb("quit") == ("quit", "")
