// Who keeps a shop in the town, and who is told what. `Town.act` is the only way to change a town
// or to hear from it, and it returns the letters to send. It hands each action to one of the first
// three parts below, and what comes of it to town_notes. The other parts are only for proofs.
part town_shops, town_questions, town_nights, town_notes
part town_spec, town_secrecy
part proofs/town, proofs/town_shops, proofs/town_questions, proofs/town_nights, proofs/town_notes

import random { Rng }
import sha256
import ./customers
import ./news { Backlog, Line, open_lines, text_of, differ_only_in_secrets, backlogs_show_alike }
import ./places { Places, Spot }
import ./speech { Mumble, Whisper }
import ./story
import ./week {
  Deal, Excusal, Hiding, Misstep, Seat, ShopCount, Week, max_shops, all_seats, new_weeks_agree,
  search_keeps_secrets, dawn_keeps_secrets, shows_same_jar, objections_are_public,
  starting_again_keeps_secrets, excusing_keeps_secrets, street_is_public, moves_are_public,
}

// One connection to the server.
pub type Client = distinct Int

// Some lines for one client. If `is_last` is set, its connection is closed after them.
pub data Letter { to: Client, text: Text, is_last: Bool = false }

// What a client can do. An action carries the time and whatever is drawn at random, so that two
// towns can be given the very same one and compared.
pub type Action =
  | join(name: Text, key: Text, now: MonotonicTime)
  | come_back(key: Text)
  | disconnect(now: MonotonicTime)
  | start(Deal)
  | look
  | list_words
  | check_words(typed: Text)
  | read_diary
  | whisper(typed: Text)
  | search(typed: Text)
  | excuse(name: Text, hiding: Hiding)  // `hiding` is used if the night has to start again
  | resume
  | abandon

// Everyone sees a name, so it mustn't be able to pass for a message.
pub type Name = Text where 1 <= it.size <= 16 and it.bytes.all(byte => byte.is_letter())

pub table Refusal  | reason: Str {
  bad_name         | "Type join and a name of 1 to 16 letters, A to Z, as in: join Ann"
  already_joined   | "You have a shop already."
  name_taken       | "Another shopkeeper has that name."
  town_full        | "All six shops are taken."
  not_joined       | "You have no shop. Type join and your name to take one."
  too_few          | "It takes at least three shopkeepers."
  week_under_way   | "A week is under way."
  too_late         | "A week is under way. If you were cut off, type back and your key."
  still_kept       | "That shop is still kept. Type back and your key, or join under another name to end the week."
  no_week          | "The week hasn't begun. Any shopkeeper can type start once there are three."
  no_such_place    | "Type search and one of the hiding places, or one word of its name."
  no_such_name     | "Type excuse and a shopkeeper's name."
  nothing_to_check | "Type check and the words that you have in mind."
}

// A shopkeeper whose connection ends during the week is away until they come back with `key`.
type Keeper { name: Name, key: Text, presence: Presence }

type Presence = here(Client) | away(since: MonotonicTime, missed: Backlog)

// A keeper's position in `keepers` is their seat in the week. `rng` picks the customers, and
// nothing that's secret.
pub type Town { keepers: List<Keeper>, week: Week?, rng: Rng }
  claim @keepers.size <= max_shops
  claim if @week is some(week) { week.shop_count() == @keepers.size }

  // A night ends as soon as nobody has a move left, and a week that has ended is put away.
  claim if @week is some(week) { week.ending is none and not week.is_night_over() }

  // No connection has two shops, and between weeks no shop is kept for someone who's away.
  claim every seat, keeper in @keepers {
    every other in 0..seat {
      keeper.presence is :away(_, _) or keeper.presence != @keepers[other].presence
    }
  }
  claim if @week is none {
    every keeper in @keepers { keeper.presence is :here(_) }
  }

pub fn Town.new(seed: Int) -> Town { Town { keepers: [], week: none, rng: random.new(seed) } }

// Returns what to tell the client and everyone else. A refusal changes nothing.
pub fn Town.act(edit self, client: Client, action: Action) -> List<Letter> {
  // A connection gets a shop only by joining between weeks, or by giving that shop's key.
  claim gives_shops_rightly(old @keepers, @keepers, @week is none, client, action)

  // While a week lasts, each seat keeps its name and its key. It changes hands only when its own
  // connection ends, or its key is given.
  claim if @week is not none {
    @keepers.size == old @keepers.size and every seat, before in old @keepers {
      is_same_but_for_news(@keepers[seat], before)
        or changes_hands(before, @keepers[seat], client, action)
    }
  }

  // Asking, leaving and coming back don't touch the week.
  claim if action is :look
      | :list_words
      | :check_words(_)
      | :read_diary
      | :disconnect(_)
      | :come_back(_) {
    identical(@week, old @week)
  }

  // The town's list stays as it stood at nightfall, whatever anyone does before dawn.
  claim learns_only_at_dawn(old @week, @week)

  // Someone with no shop leaves the week as it is, unless they join once it's been deserted for ten
  // minutes.
  claim (old self).has_shop(client)
    or identical(@week, old @week)
    or action is :join(_, _, now)
      and every keeper in old @keepers { keeper.presence is :away(since, _) and now - since >= 10m }

  // Typing join and my own name never ends my week.
  claim if action is :join(name, _, _) and (old self).has_keeper_named(name) {
    identical(@week, old @week)
  }

  // A connection that has ended keeps no shop.
  claim if action is :disconnect(_) { not @has_shop(client) }

  // Someone with no shop gets only the answers to what they ask.
  claim every letter in result { letter.to == client or (old self).has_shop(letter.to) }

  // Each note is delivered once, and no other is.
  claim before Town.deliver(_, notes) { last Town.respond returned notes }
  claim Town.deliver.calls.size == 1

  notes = @respond(client, action)
  @deliver(notes)
}

fn Town.respond(edit self, client: Client, action: Action) -> List<Note> {
  // A backlog starts empty each time its keeper goes away, and only `deliver` adds to it.
  claim every seat, keeper in @keepers {
    if keeper.presence is :away(_, missed) { missed == (old self).backlog_at(seat) }
  }

  // It leaves out the notice of their going.
  claim if action is :disconnect(_) and (old self).find_seat(client) is some(seat) {
    kept_for(seat, result).size == 0
  }

  claim gives_shops_rightly(old @keepers, @keepers, @week is none, client, action)
  claim if @week is not none {
    @keepers.size == old @keepers.size and every seat, before in old @keepers {
      @keepers[seat] == before or changes_hands(before, @keepers[seat], client, action)
    }
  }

  @attempt(client, action) catch failure {
    reason = match failure {
      Refusal(refusal) => refusal.reason
      Mumble(mumble) => mumble.reason
      Misstep(misstep) => misstep.reason
    }

    answer(client, story.refusal(reason))
  }
}

fn Town.attempt(edit self, client: Client, action: Action) -> List<Note> {
  claim if fails { identical(self, old self) }

  match action {
    :join(name, key, now) => @join(client, name, key, now)
    :come_back(key) => @come_back(client, key)
    :disconnect(now) => @disconnect(client, now)
    :start(deal) => @start(client, deal)
    :look => @look(client)
    :list_words => answer(client, @vocabulary())
    :check_words(typed) => answer(client, @check_words(typed))
    :read_diary => answer(client, @diary(client))
    :whisper(typed) => @whisper(client, typed)
    :search(typed) => @search(client, typed)
    :excuse(name, hiding) => @excuse(client, name, hiding)
    :resume => @resume(client)
    :abandon => @abandon(client)
  }
}
