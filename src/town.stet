// Who keeps a shop in the town, and who is told what. `Town.act` is the only way to change a town
// or to hear from it, and it returns the letters to send.
import random { Rng }
import sha256
import ./customers
import ./places
import ./speech { Mumble }
import ./story
import ./week { Deal, Misstep, Seat, ShopCount, Week, max_shops, min_shops }

// How long a week waits, once all of its shopkeepers are away, before a newcomer may end it.
const grace_period = 10m

// One connection to the server.
pub type Client = distinct Int

// Some lines for one client. If `is_last` is set, its connection is closed after them.
pub data Letter { to: Client, text: Text, is_last: Bool = false }

// What a client can do. An action carries the time and whatever is drawn at random, so that two
// towns can be given the very same one and compared.
pub type Action =
  | join(name: Text, key: Text, now: MonotonicTime)
  | come_back(key: Text)
  | disconnect(now: MonotonicTime)
  | start(Deal)
  | look
  | list_words
  | check_words(typed: Text)
  | read_diary
  | whisper(typed: Text)
  | search(typed: Text)
  | abandon

// Everyone sees a name, so it mustn't be able to pass for a message.
pub type Name = Text where 1 <= it.size <= 16 and it.bytes.all(byte => byte.is_letter())

pub table Refusal  | reason: Str {
  bad_name         | "Type join and a name of 1 to 16 letters, A to Z, as in: join Ann"
  already_joined   | "You have a shop already."
  name_taken       | "Another shopkeeper has that name."
  town_full        | "All six shops are taken."
  not_joined       | "You have no shop. Type join and your name to take one."
  too_few          | "It takes at least three shopkeepers."
  week_under_way   | "A week is under way."
  too_late         | "A week is under way. If you were cut off, type back and your key."
  no_week          | "The week hasn't begun. Any shopkeeper can type start once there are three."
  no_such_place    | "Type search and one of the hiding places, or one word of its name."
  nothing_to_check | "Type check and the words that you have in mind."
}

// A shopkeeper whose connection ends during the week is away until they come back with `key`.
type Keeper { name: Name, key: Text, presence: Presence }
type Presence = here(Client) | away(since: MonotonicTime)

// A keeper's position in `keepers` is their seat in the week. `rng` picks the customers, and
// nothing that's secret.
pub type Town { keepers: List<Keeper>, week: Week?, rng: Rng }
  claim @keepers.size <= max_shops
  claim if @week is some(week) { week.shop_count() == @keepers.size }

  // Dawn comes as soon as everyone has acted, and a week that has ended is put away.
  claim if @week is some(week) { week.ending is none and not week.is_night_over() }

  // No connection has two shops, and between weeks no shop is kept for someone who's away.
  claim every seat, keeper in @keepers {
    every other in 0..seat {
      keeper.presence is :away(_) or keeper.presence != @keepers[other].presence
    }
  }
  claim if @week is none {
    every keeper in @keepers { keeper.presence is :here(_) }
  }

pub fn Town.new(seed: Int) -> Town { Town { keepers: [], week: none, rng: random.new(seed) } }

// Returns what to tell the client and everyone else. A refusal changes nothing.
pub fn Town.act(edit self, client: Client, action: Action) -> List<Letter> {
  // A connection gets a shop only by joining between weeks, or by giving that shop's key.
  claim every keeper in @keepers {
    keeper.presence is :away(_)
      or (old @keepers).has(keeper)
      or keeper.presence == :here(client) and match action {
        :join(name, key, _) => @week is none and keeper.name == name and keeper.key == key
        :come_back(key) => keeper.key == key
        else => false
      }
  }

  // While a week lasts, each seat keeps its name and its key. It changes hands only when its own
  // connection ends, or its key is given.
  claim if @week is not none {
    @keepers.size == old @keepers.size and every seat, before in old @keepers {
      @keepers[seat] == before or match action {
        :disconnect(now) => before.presence == :here(client)
          and @keepers[seat] == Keeper { ..before, presence: :away(now) }
        :come_back(key) => before.key == key
          and @keepers[seat] == Keeper { ..before, presence: :here(client) }
        else => false
      }
    }
  }

  // A connection that has ended keeps no shop.
  claim if action is :disconnect(_) { not @has_shop(client) }

  // Someone with no shop gets only the answers to what they ask.
  claim every letter in result { letter.to == client or (old self).has_shop(letter.to) }

  @attempt(client, action) catch failure {
    refuse(client, match failure {
      Refusal(refusal) => refusal.reason
      Mumble(mumble) => mumble.reason
      Misstep(misstep) => misstep.reason
    })
  }
}

// The letters that one client is sent, in order.
spec fn mail(letters: [Letter], client: Client) -> [Letter] {
  letters.filter(letter => letter.to == client)
}

spec fn Town.has_shop(self, client: Client) -> Bool {
  any keeper in @keepers { keeper.presence == :here(client) }
}

fn Town.attempt(edit self, client: Client, action: Action) -> List<Letter> {
  claim if fails { identical(self, old self) }

  match action {
    :join(name, key, now) => @join(client, name, key, now)
    :come_back(key) => @come_back(client, key)
    :disconnect(now) => @disconnect(client, now)
    :start(deal) => @start(client, deal)
    :look => @look(client)
    :list_words => reply(client, @vocabulary())
    :check_words(typed) => reply(client, @check_words(typed))
    :read_diary => reply(client, @diary(client))
    :whisper(typed) => @whisper(client, typed)
    :search(typed) => @search(client, typed)
    :abandon => @abandon(client)
  }
}

pub fn reply(client: Client, text: Str) -> List<Letter> { [Letter { to: client, text }] }

pub fn refuse(client: Client, reason: Str) -> List<Letter> { reply(client, "! {reason}") }

fn Town.join(
  edit self,
  client: Client,
  typed_name: Str,
  key: Str,
  now: MonotonicTime,
) -> List<Letter> fails Refusal {
  if @find_seat(client) is not none { fail Refusal.already_joined }
  name = Name.of(typed_name) else fail Refusal.bad_name
  if @is_deserted(now) { @end_week() }
  if @week is not none { fail Refusal.too_late }
  if @keepers.any(keeper => keeper.name.equals_no_case_ascii(name)) { fail Refusal.name_taken }
  if @keepers.size >= max_shops { fail Refusal.town_full }

  @keepers.push(Keeper { name, key, presence: :here(client) })
  advice = "Keep this to yourself. If you're cut off mid-week, connect again and type:"
  [Letter { to: client, text: "{advice}\n  back {key}" }]
    + @tell_everyone("{name} takes a shop. {@roll_call()}")
}

// The old connection may have died without our hearing of it, so the new one replaces it.
fn Town.come_back(edit self, client: Client, key: Str) -> List<Letter> fails Refusal {
  // A shop's key always opens it, to a connection that has none.
  claim if not (old self).has_shop(client) and any keeper in old @keepers { keeper.key == key } {
    succeeds and @has_shop(client)
  }

  if @find_seat(client) is not none { fail Refusal.already_joined }
  seat = @keepers.find_where(keeper => sha256.constant_time_eq(keeper.key, key))
    else return [Letter { to: client, text: "! That key opens no shop.", is_last: true }]

  var letters = List<Letter>()
  if replace(edit @keepers[seat].presence, :here(client)) is :here(previous) {
    text = "! Your key was used on another connection."
    letters.push(Letter { to: previous, text, is_last: true })
  }

  letters + @tell_everyone("{@keepers[seat].name} is back.") + @look(client)
}

fn Town.disconnect(edit self, client: Client, now: MonotonicTime) -> List<Letter> {
  seat = @find_seat(client) else return []
  if @week is none {
    keeper = @keepers.remove(seat)
    return @tell_everyone("{keeper.name} leaves town. {@roll_call()}")
  }

  @keepers[seat].presence = :away(now)
  @tell_everyone("{@keepers[seat].name} is away. Wait for them, or type abandon to end the week.")
}

fn Town.start(edit self, client: Client, deal: Deal) -> List<Letter> fails Refusal {
  _ = @seat_of(client)
  if @week is not none { fail Refusal.week_under_way }
  week = Week(deal, ShopCount.of(@keepers.size) else fail Refusal.too_few)
  letters = @tell_everyone(story.opening) + @brief_everyone(week)
  @week = week
  letters
}

fn Town.look(self, client: Client) -> List<Letter> fails Refusal {
  week = @week else return reply(client, @roll_call())
  seat = @seat_of(client)
  street = week.street()
  briefing = story.briefing(street, week.view(seat), @names())
  @tell(seat, "{briefing}\n{story.waiting_for(street, @names())}")
}

// The vocabulary is open to anyone, with or without a shop.
fn Town.vocabulary(self) -> Text {
  week = @week else return story.vocabulary_between_weeks
  story.vocabulary(week.vocabulary)
}

fn Town.check_words(self, typed: Str) -> Text {
  week = @week else return story.vocabulary_between_weeks
  words = speech.read_words(typed)
  if words.is_empty() { fail Refusal.nothing_to_check }
  story.verdict(words, week.known_among(words))
}

fn Town.diary(self, client: Client) -> Text fails Refusal {
  _ = @seat_of(client)
  week = @week else fail Refusal.no_week
  story.diary(week.diary, week.places(), @names())
}

fn Town.whisper(edit self, client: Client, typed: Str) -> List<Letter> {
  seat = @seat_of(client)
  names = @names()
  edit week = @week else fail Refusal.no_week
  week.whisper(seat, speech.read_whisper(typed))

  colleague = week.colleague_of(seat)
  said = story.what_was_said(week.view(seat), names)
  heard = story.what_was_heard(week.view(colleague), week.places(), names)
  @tell(seat, said) + @tell(colleague, heard)
}

// The last search of a night brings the dawn.
fn Town.search(edit self, client: Client, typed: Str) -> List<Letter> {
  seat = @seat_of(client)
  names = @names()
  var week = @week else fail Refusal.no_week
  spot = places.find(week.places(), speech.read_words(typed)) else fail Refusal.no_such_place
  week.search(seat, spot)

  reply = "You slip out to the {week.places()[spot].title()}."
  if week.is_night_over() { return @tell(seat, reply) + @dawn(week) }
  news = "{names[seat]} has gone searching. {story.waiting_for(week.street(), names)}"
  @week = week
  @tell(seat, reply) + @tell_everyone(news)
}

fn Town.dawn(edit self, take week: Week) -> List<Letter> {
  proved require week.shop_count() == @keepers.size
  proved require week.ending is none and week.is_night_over()

  night = week.night
  week.dawn()

  names = @names()
  report = story.night_report(night, week.diary[night - 1], week.places(), names)
  visits = customers.morning(week.diary, names, edit @rng)
  var letters = @tell_everyone("{report}\n{story.morning_heading(night)}\n{visits}")
  if week.ending is some(ending) {
    return letters
      + @end_week_with(story.closing(ending, week.street(), week.vocabulary.size, names))
  }

  letters += @brief_everyone(week)
  @week = week
  letters
}

// Any one shopkeeper may do this, since they could as well sink the week by saying "mustard".
fn Town.abandon(edit self, client: Client) -> List<Letter> fails Refusal {
  seat = @seat_of(client)
  if @week is none { fail Refusal.no_week }
  @end_week_with("\n{@keepers[seat].name} abandons the week.")
}

fn Town.is_deserted(self, now: MonotonicTime) -> Bool {
  @keepers.all(keeper => keeper.presence is :away(since) and now - since >= grace_period)
}

// Those who are still connected keep their shops for another week.
fn Town.end_week(edit self) {
  @week = none
  @keepers.retain(keeper => keeper.presence is :here(_))
}

fn Town.end_week_with(edit self, closing: Str) -> List<Letter> {
  @end_week()
  @tell_everyone("{closing}\n\n{@roll_call()}")
}

fn Town.find_seat(self, client: Client) -> Seat? {
  try @keepers.find_where(keeper => keeper.presence == :here(client))
}

fn Town.seat_of(self, client: Client) -> Seat fails Refusal {
  @find_seat(client) else fail Refusal.not_joined
}

fn Town.names(self) -> List<Text> { @keepers.map(keeper => keeper.name) }

fn Town.roll_call(self) -> Text {
  if @keepers.is_empty() { return "Every shop is free." }
  advice = if @keepers.size < min_shops { "It takes three." } else { "Type start to begin." }
  "Shopkeepers: {@names().join(", ")}. {advice}"
}

// A shopkeeper who is away is told nothing.
fn Town.tell(self, seat: Seat, text: Str) -> List<Letter> {
  :here(client) = @keepers[seat].presence else return []
  [Letter { to: client, text }]
}

fn Town.tell_everyone(self, text: Str) -> List<Letter> {
  claim every letter in result { @has_shop(letter.to) }
  claim every client: Client {
    mail(result, client) == if @has_shop(client) { [Letter { to: client, text }] } else { [] }
  }

  var letters = List<Letter>()
  for seat in 0..@keepers.size {
    invariant every client: Client {
      mail(letters, client)
        == if any done in 0..seat { @keepers[done].presence == :here(client) } {
          [Letter { to: client, text }]
        } else {
          []
        }
    }

    letters += @tell(seat, text)
  }

  letters
}

fn Town.brief_everyone(self, week: Week) -> List<Letter> {
  proved require week.shop_count() == @keepers.size
  claim every letter in result { @has_shop(letter.to) }
  claim every seat, keeper in @keepers {
    if keeper.presence is :here(client) {
      mail(result, client) is [letter]
        and not letter.is_last
        and letter.text == story.briefing(week.street(), week.view(seat), @names())
    }
  }

  var letters = List<Letter>()
  for seat in 0..@keepers.size {
    invariant every other, keeper in @keepers {
      if keeper.presence is :here(client) {
        if other >= seat {
          mail(letters, client).size == 0
        } else {
          mail(letters, client) is [letter]
            and not letter.is_last
            and letter.text == story.briefing(week.street(), week.view(other), @names())
        }
      }
    }

    letters += @tell(seat, story.briefing(week.street(), week.view(seat), @names()))
  }

  letters
}
