// Who keeps a shop in the town, and who is told what. `Town.act` is the only way to change a town
// or to hear from it, and it returns the letters to send.
part town_secrecy, proofs/town

import random { Rng }
import sha256
import ./customers
import ./news { Backlog, Line, open_lines, text_of, differ_only_in_secrets, backlogs_show_alike }
import ./places { Places, Spot }
import ./speech { Mumble, Whisper }
import ./story
import ./week {
  Deal, Hiding, Misstep, Seat, ShopCount, Week, max_shops, min_shops, all_seats, new_weeks_agree,
  search_keeps_secrets, dawn_keeps_secrets, shows_same_jar, objections_are_public,
  starting_again_keeps_secrets, excusing_keeps_secrets, street_is_public, moves_are_public,
}

// How long a week waits, once all of its shopkeepers are away, before a newcomer may end it.
const grace_period = 10m

// One connection to the server.
pub type Client = distinct Int

// Some lines for one client. If `is_last` is set, its connection is closed after them.
pub data Letter { to: Client, text: Text, is_last: Bool = false }

// Something that the town has to tell: a letter, or the lines for a shopkeeper who is away.
type Note = send(Letter) | keep(seat: Seat, lines: List<Line>)

// What a client can do. An action carries the time and whatever is drawn at random, so that two
// towns can be given the very same one and compared.
pub type Action =
  | join(name: Text, key: Text, now: MonotonicTime)
  | come_back(key: Text)
  | disconnect(now: MonotonicTime)
  | start(Deal)
  | look
  | list_words
  | check_words(typed: Text)
  | read_diary
  | whisper(typed: Text)
  | search(typed: Text)
  | excuse(name: Text, hiding: Hiding)  // `hiding` is used if the night has to start again
  | resume
  | abandon

// Everyone sees a name, so it mustn't be able to pass for a message.
pub type Name = Text where 1 <= it.size <= 16 and it.bytes.all(byte => byte.is_letter())

pub table Refusal  | reason: Str {
  bad_name         | "Type join and a name of 1 to 16 letters, A to Z, as in: join Ann"
  already_joined   | "You have a shop already."
  name_taken       | "Another shopkeeper has that name."
  town_full        | "All six shops are taken."
  not_joined       | "You have no shop. Type join and your name to take one."
  too_few          | "It takes at least three shopkeepers."
  week_under_way   | "A week is under way."
  too_late         | "A week is under way. If you were cut off, type back and your key."
  still_kept       | "That shop is still kept. Type back and your key, or join under another name to end the week."
  no_week          | "The week hasn't begun. Any shopkeeper can type start once there are three."
  no_such_place    | "Type search and one of the hiding places, or one word of its name."
  no_such_name     | "Type excuse and a shopkeeper's name."
  nothing_to_check | "Type check and the words that you have in mind."
}

// A shopkeeper whose connection ends during the week is away until they come back with `key`.
type Keeper { name: Name, key: Text, presence: Presence }
type Presence = here(Client) | away(since: MonotonicTime, missed: Backlog)

// A keeper's position in `keepers` is their seat in the week. `rng` picks the customers, and
// nothing that's secret.
pub type Town { keepers: List<Keeper>, week: Week?, rng: Rng }
  claim @keepers.size <= max_shops
  claim if @week is some(week) { week.shop_count() == @keepers.size }

  // A night ends as soon as nobody has a move left, and a week that has ended is put away.
  claim if @week is some(week) { week.ending is none and not week.is_night_over() }

  // No connection has two shops, and between weeks no shop is kept for someone who's away.
  claim every seat, keeper in @keepers {
    every other in 0..seat {
      keeper.presence is :away(_, _) or keeper.presence != @keepers[other].presence
    }
  }
  claim if @week is none {
    every keeper in @keepers { keeper.presence is :here(_) }
  }

pub fn Town.new(seed: Int) -> Town { Town { keepers: [], week: none, rng: random.new(seed) } }

// Returns what to tell the client and everyone else. A refusal changes nothing.
pub fn Town.act(edit self, client: Client, action: Action) -> List<Letter> {
  // A connection gets a shop only by joining between weeks, or by giving that shop's key.
  claim gives_shops_rightly(old @keepers, @keepers, @week is none, client, action)

  // While a week lasts, each seat keeps its name and its key. It changes hands only when its own
  // connection ends, or its key is given.
  claim if @week is not none {
    @keepers.size == old @keepers.size and every seat, before in old @keepers {
      is_same_but_for_news(@keepers[seat], before)
        or changes_hands(before, @keepers[seat], client, action)
    }
  }

  // Asking, leaving and coming back don't touch the week.
  claim if action is :look
      | :list_words
      | :check_words(_)
      | :read_diary
      | :disconnect(_)
      | :come_back(_) {
    identical(@week, old @week)
  }

  // The town's list stays as it stood at nightfall, whatever anyone does before dawn.
  claim learns_only_at_dawn(old @week, @week)

  // Someone with no shop leaves the week as it is, unless they join once it's been deserted for ten
  // minutes.
  claim (old self).has_shop(client)
    or identical(@week, old @week)
    or action is :join(_, _, now)
      and every keeper in old @keepers { keeper.presence is :away(since, _) and now - since >= 10m }

  // Typing join and my own name never ends my week.
  claim if action is :join(name, _, _) and (old self).has_keeper_named(name) {
    identical(@week, old @week)
  }

  // A connection that has ended keeps no shop.
  claim if action is :disconnect(_) { not @has_shop(client) }

  // Someone with no shop gets only the answers to what they ask.
  claim every letter in result { letter.to == client or (old self).has_shop(letter.to) }

  // Each note is delivered once, and no other is.
  claim before Town.deliver(_, notes) { last Town.respond returned notes }
  claim Town.deliver.calls.size == 1

  notes = @respond(client, action)
  @deliver(notes)
}

fn Town.respond(edit self, client: Client, action: Action) -> List<Note> {
  // A backlog starts empty each time its keeper goes away, and only `deliver` adds to it.
  claim every seat, keeper in @keepers {
    if keeper.presence is :away(_, missed) { missed == (old self).backlog_at(seat) }
  }

  // It leaves out the notice of their going.
  claim if action is :disconnect(_) and (old self).find_seat(client) is some(seat) {
    kept_for(seat, result).size == 0
  }

  claim gives_shops_rightly(old @keepers, @keepers, @week is none, client, action)
  claim if @week is not none {
    @keepers.size == old @keepers.size and every seat, before in old @keepers {
      @keepers[seat] == before or changes_hands(before, @keepers[seat], client, action)
    }
  }

  @attempt(client, action) catch failure {
    reason = match failure {
      Refusal(refusal) => refusal.reason
      Mumble(mumble) => mumble.reason
      Misstep(misstep) => misstep.reason
    }

    answer(client, "! {reason}")
  }
}

// Keeps what's for those who are away, and returns the letters for everyone else.
fn Town.deliver(edit self, notes: [Note]) -> List<Letter> {
  claim result == sent_among(notes)
  claim identical(self, Town { ..old self, keepers: @keepers })
    and @keepers.size == old @keepers.size
  claim every seat, keeper in @keepers { is_same_but_for_news(keeper, old @keepers[seat]) }

  // A backlog gains the lines for its own seat, in order, and nothing else.
  claim every seat, keeper in @keepers {
    if keeper.presence is :away(_, missed) {
      missed.follows((old self).backlog_at(seat), kept_for(seat, notes))
    }
  }

  // So a refusal, which is just a letter, changes nothing here either.
  claim if notes is [:send(_)] { @keepers == old @keepers }

  for seat, edit keeper in @keepers {
    if edit keeper.presence is :away(_, missed) { missed.add(lines_for(seat, notes)) }
  }

  letters_among(notes)
}

fn lines_for(seat: Int, notes: [Note]) -> List<Line> {
  claim result == kept_for(seat, notes)

  notes.flat_map(note => if note is :keep(owner, lines) and owner == seat { lines } else { [] })
}

fn letters_among(notes: [Note]) -> List<Letter> {
  claim result == sent_among(notes)

  notes.filter_map(note => if note is :send(letter) { letter } else { none })
}

// The letters that one client is sent, in order.
pub spec fn mail(letters: [Letter], client: Client) -> [Letter] {
  letters.filter(letter => letter.to == client)
}

spec fn sent_among(notes: [Note]) -> [Letter] {
  claim every letter in result { notes.has(:send(letter)) }

  note = notes.last() else return []
  earlier = sent_among(notes[..notes.size - 1])
  if note is :send(letter) { earlier + [letter] } else { earlier }
}

// The lines that are noted for one seat, in order.
spec fn kept_for(seat: Int, notes: [Note]) -> [Line] {
  claim result.size == 0 or any note in notes { note is :keep(owner, _) and owner == seat }

  note = notes.last() else return []
  earlier = kept_for(seat, notes[..notes.size - 1])
  if note is :keep(owner, lines) and owner == seat { earlier + lines } else { earlier }
}

// This is empty unless the seat's keeper is away.
spec fn Town.backlog_at(self, seat: Int) -> Backlog {
  if @keepers.get(seat) is some(keeper) and keeper.presence is :away(_, missed) {
    missed
  } else {
    Backlog()
  }
}

spec fn Town.may_be_sent(self, notes: [Note], actor: Client) -> Bool {
  every note in notes {
    if note is :send(letter) { letter.to == actor or @has_shop(letter.to) }
  }
}

spec fn Town.are_for_shopkeepers(self, notes: [Note]) -> Bool {
  every note in notes {
    if note is :send(letter) { @has_shop(letter.to) }
  }
}

spec fn learns_only_at_dawn(before: Week?, after: Week?) -> Bool {
  if before is some(earlier) and after is some(later) and later.night == earlier.night {
    identical(later.vocabulary, earlier.vocabulary)
  }
}

spec fn gives_shops_rightly(
  before: [Keeper],
  after: [Keeper],
  is_between_weeks: Bool,
  client: Client,
  action: Action,
) -> Bool {
  every keeper in after {
    keeper.presence is :away(_, _)
      or before.has(keeper)
      or keeper.presence == :here(client) and match action {
        :join(name, key, _) => is_between_weeks and keeper.name == name and keeper.key == key
        :come_back(key) => keeper.key == key
        else => false
      }
  }
}

spec fn changes_hands(before: Keeper, after: Keeper, client: Client, action: Action) -> Bool {
  match action {
    :disconnect(now) => before.presence == :here(client)
      and after == Keeper { ..before, presence: :away(now, Backlog()) }
    :come_back(key) => before.key == key and after == Keeper { ..before, presence: :here(client) }
    else => false
  }
}

spec fn is_same_but_for_news(a: Keeper, b: Keeper) -> Bool {
  a.name == b.name and a.key == b.key and is_same_whereabouts(a.presence, b.presence)
}

spec fn is_same_whereabouts(a: Presence, b: Presence) -> Bool {
  if a is :away(since, _) and b is :away(other_since, _) { since == other_since } else { a == b }
}

spec fn connected(keepers: [Keeper]) -> [Keeper] {
  keepers.filter(keeper => keeper.presence is :here(_))
}

pub spec fn Town.has_shop(self, client: Client) -> Bool {
  any keeper in @keepers { keeper.presence == :here(client) }
}

spec fn Town.has_keeper_named(self, name: Str) -> Bool {
  any keeper in @keepers { keeper.name.equals_no_case_ascii(name) }
}

fn Town.attempt(edit self, client: Client, action: Action) -> List<Note> {
  claim if fails { identical(self, old self) }

  match action {
    :join(name, key, now) => @join(client, name, key, now)
    :come_back(key) => @come_back(client, key)
    :disconnect(now) => @disconnect(client, now)
    :start(deal) => @start(client, deal)
    :look => @look(client)
    :list_words => answer(client, @vocabulary())
    :check_words(typed) => answer(client, @check_words(typed))
    :read_diary => answer(client, @diary(client))
    :whisper(typed) => @whisper(client, typed)
    :search(typed) => @search(client, typed)
    :excuse(name, hiding) => @excuse(client, name, hiding)
    :resume => @resume(client)
    :abandon => @abandon(client)
  }
}

pub fn reply(client: Client, text: Str) -> List<Letter> { [Letter { to: client, text }] }

pub fn refuse(client: Client, reason: Str) -> List<Letter> { reply(client, "! {reason}") }

fn answer(client: Client, take text: Text) -> List<Note> { [:send(Letter { to: client, text })] }

fn hang_up(client: Client, text: Str) -> List<Note> {
  [:send(Letter { to: client, text, is_last: true })]
}

fn Town.join(edit self, client: Client, typed_name: Str, key: Str, now: MonotonicTime) -> List<Note>
    fails Refusal {
  claim if succeeds { (old self).may_be_sent(result, client) }

  // Between weeks, a newcomer with a good name that's free gets a shop if there's one left.
  claim if old @week is none {
    succeeds
      == (not (old self).has_shop(client)
        and Name.of(typed_name) is not none
        and old @keepers.size < 6
        and not (old self).has_keeper_named(typed_name))
  }

  // A week is ended just by a good name that isn't in it, once all of its shopkeepers have been
  // away for ten minutes.
  claim if old @week is not none {
    succeeds
      == (Name.of(typed_name) is not none
        and not (old self).has_keeper_named(typed_name)
        and every keeper in old @keepers {
          keeper.presence is :away(since, _) and now - since >= 10m
        })
  }

  claim if succeeds { @has_shop(client) and @week is none }

  if @find_seat(client) is not none { fail Refusal.already_joined }
  name = Name.of(typed_name) else fail Refusal.bad_name
  var notes = List<Note>()
  if @week is not none {
    if not @is_deserted(now) { fail Refusal.too_late }
    if @seat_for_name(name) is not none { fail Refusal.still_kept }
    @end_week()
    notes = answer(client, "The deserted week is over.")
  }

  if @seat_for_name(name) is not none { fail Refusal.name_taken }
  if @keepers.size >= max_shops { fail Refusal.town_full }

  @keepers.push(Keeper { name, key, presence: :here(client) })
  advice = "Keep this to yourself. If you're cut off mid-week, connect again and type:"
  notes
    + answer(client, "{advice}\n  back {key}")
    + @tell_everyone("{name} takes a shop. {@roll_call()}")
}

// The old connection may have died without our hearing of it, so the new one replaces it.
fn Town.come_back(edit self, client: Client, key: Str) -> List<Note> fails Refusal {
  claim if succeeds { (old self).may_be_sent(result, client) }
  claim fails == (old self).has_shop(client)
  claim identical(self, Town { ..old self, keepers: @keepers })
  claim if succeeds and (old self).seat_for_key(key) is some(seat) {
    @keepers
      == (old @keepers).with_item_at(seat, Keeper { ..old @keepers[seat], presence: :here(client) })
  } else {
    @keepers == old @keepers
  }

  // A shop's key always opens it, to a connection that has none.
  claim if not (old self).has_shop(client) and any keeper in old @keepers { keeper.key == key } {
    succeeds and @has_shop(client)
  }

  // Whatever was missed, the others hear only of the return, and the old connection of its end.
  claim if succeeds and (old self).seat_for_key(key) is some(seat) {
    every note in result {
      note is :send(letter) and letter.to == client
        or @announce_return(seat).has(note)
        or dismiss(old @keepers[seat].presence).has(note)
    }
  }

  if @find_seat(client) is not none { fail Refusal.already_joined }
  seat = @seat_for_key(key) else return hang_up(client, "! That key opens no shop.")

  previous = replace(edit @keepers[seat].presence, :here(client))
  dismiss(previous) + @welcome_back(client, seat, previous)
}

fn dismiss(presence: Presence) -> List<Note> {
  :here(client) = presence else return []
  hang_up(client, "! Your key was used on another connection.")
}

fn Town.welcome_back(self, client: Client, seat: Seat, previous: Presence) -> List<Note>
    fails Refusal {
  @announce_return(seat) + @catch_up(client, seat, previous) + @look(client)
}

fn Town.announce_return(self, seat: Seat) -> List<Note> {
  @tell_everyone("{@keepers[seat].name} is back.")
}

fn Town.catch_up(self, client: Client, seat: Seat, previous: Presence) -> List<Note> {
  :away(_, missed) = previous else return []
  week = @week else panic("nobody is away between weeks")
  lines = missed.to_show(week.is_excused(seat), week.night)
  if lines.is_empty() { return [] }
  answer(client, story.catching_up(lines, missed.is_cut))
}

fn Town.disconnect(edit self, client: Client, now: MonotonicTime) -> List<Note> {
  claim (old self).may_be_sent(result, client)
  claim if (old self).find_seat(client) is some(seat) { kept_for(seat, result).size == 0 }

  seat = @find_seat(client) else return []
  week = @week else {
    keeper = @keepers.remove(seat)
    return @tell_everyone("{keeper.name} leaves town. {@roll_call()}")
  }

  @keepers[seat].presence = :away(now, Backlog())
  @announce_absence(week, seat)
}

// Nobody is pointed to an `excuse` that they would be refused.
fn Town.announce_absence(self, week: Week, seat: Seat) -> List<Note> {
  claim @are_for_shopkeepers(result)
  claim every note in result {
    if note is :keep(reader, _) { reader != seat }
  }

  name = @keepers[seat].name
  var notes = List.filled_by(@keepers.size, reader => {
    can_excuse = week.objection(reader, seat) is none
    @tell(reader, story.absence(name, week.is_excused(seat), can_excuse))
  })

  _ = notes.remove(seat)  // It's no news to the one who has gone.
  notes
}

fn Town.start(edit self, client: Client, deal: Deal) -> List<Note> fails Refusal {
  claim if succeeds { (old self).may_be_sent(result, client) }
  claim identical(self, Town { ..old self, week: @week })
  claim succeeds == ((old self).has_shop(client) and old @week is none and old @keepers.size >= 3)
  claim if succeeds {
    @week is some(week) and identical(week, Week(deal, @keepers.size))
  }

  _ = @seat_of(client)
  if @week is not none { fail Refusal.week_under_way }
  week = Week(deal, ShopCount.of(@keepers.size) else fail Refusal.too_few)
  @week = week
  @tell_everyone(story.opening) + @brief_everyone(week)
}

fn Town.look(self, client: Client) -> List<Note> fails Refusal {
  claim fails == (@week is not none and not @has_shop(client))
  claim if succeeds { result is [:send(letter)] and letter.to == client }

  week = @week else return answer(client, @roll_call())
  seat = @seat_of(client)
  street = week.street()
  briefing = text_of(story.briefing(street, seat, week.view(seat), @names()))
  answer(client, "{briefing}\n{story.waiting_for(street, @names())}")
}

// The vocabulary is open to anyone, with or without a shop.
fn Town.vocabulary(self) -> Text {
  week = @week else return story.vocabulary_between_weeks
  story.vocabulary(week.vocabulary)
}

fn Town.check_words(self, typed: Str) -> Text {
  week = @week else return story.vocabulary_between_weeks
  words = speech.read_words(typed)
  if words.is_empty() { fail Refusal.nothing_to_check }
  story.verdict(words, week.known_among(words))
}

fn Town.diary(self, client: Client) -> Text fails Refusal {
  _ = @seat_of(client)
  week = @week else fail Refusal.no_week
  story.diary(week.diary, week.places(), @names())
}

fn Town.whisper(edit self, client: Client, typed: Str) -> List<Note> {
  claim if succeeds { (old self).may_be_sent(result, client) }
  claim identical(self, Town { ..old self, week: @week })

  // A shopkeeper's first good whisper is accepted, and is the one that their colleague hears.
  claim succeeds
    == ((old self).find_seat(client) is some(seat)
      and old @week is some(week)
      and (speech.read_whisper(typed) succeeds)
      and week.can_whisper(seat))
  claim if succeeds {
    @find_seat(client) is some(seat)
      and @week is some(week)
      and week.colleague_of(seat) is some(colleague)
      and week.view(colleague)?.heard == speech.read_whisper(typed)
  }

  seat = @seat_of(client)
  edit week = @week else fail Refusal.no_week
  week.whisper(seat, speech.read_whisper(typed))
  @pass_on_whisper(week, seat)
}

fn Town.pass_on_whisper(self, week: Week, seat: Seat) -> List<Note> {
  proved require seat < week.shop_count() and week.view(seat)?.whispered is not none
  claim every note in result {
    if note is :keep(_, lines) {
      every line in lines {
        line.secrecy is :open or line.secrecy == :until_dawn(week.night)
      }
    }
  }

  names = @names()
  view = week.view(seat) else panic("only a player can whisper")
  colleagues_view = week.view(view.colleague) else panic("only a player can be whispered to")
  said = story.what_was_said(view, week.night, names)
  heard = story.what_was_heard(colleagues_view, week.night, week.places(), names)
  [@confide(seat, [said]), @confide(view.colleague, heard)]
}

// The last search of a night brings the dawn.
fn Town.search(edit self, client: Client, typed: Str) -> List<Note> {
  claim succeeds
    == ((old self).find_seat(client) is some(seat)
      and old @week is some(week)
      and (read_spot(week.places(), typed) succeeds)
      and week.can_search(seat))
  claim if succeeds { (old self).may_be_sent(result, client) }
  claim @keepers == old @keepers or @week is none and @keepers == connected(old @keepers)
  claim learns_only_at_dawn(old @week, @week)

  seat = @seat_of(client)
  var week = @week else fail Refusal.no_week
  spot = read_spot(week.places(), typed)
  week.search(seat, spot)
  @follow_search(week, client, seat, spot)
}

fn read_spot(among: Places, typed: Str) -> Spot {
  places.find(among, speech.read_words(typed)) else fail Refusal.no_such_place
}

fn Town.follow_search(
  edit self,
  take week: Week,
  client: Client,
  seat: Seat,
  spot: Spot,
) -> List<Note> {
  proved require week.shop_count() == @keepers.size and week.ending is none and week.has_whisper()

  notes = answer(client, story.setting_out(week.places()[spot]))
  if week.is_night_over() { return notes + @dawn(week) }
  @week = week
  notes + @announce_search(week, seat)
}

fn Town.announce_search(self, week: Week, seat: Seat) -> List<Note> {
  names = @names()
  @tell_everyone("{names[seat]} has gone searching. {story.waiting_for(week.street(), names)}")
}

fn Town.excuse(edit self, client: Client, name: Str, hiding: Hiding) -> List<Note> {
  claim succeeds
    == ((old self).find_seat(client) is some(asker)
      and old @week is some(week)
      and (old self).seat_for_name(name) is some(seat)
      and week.objection(asker, seat) is none)
  claim if succeeds { (old self).may_be_sent(result, client) }
  claim @keepers == old @keepers or @week is none and @keepers == connected(old @keepers)
  claim learns_only_at_dawn(old @week, @week)

  asker = @seat_of(client)
  var week = @week else fail Refusal.no_week
  seat = @seat_for_name(name) else fail Refusal.no_such_name
  was_excused = week.is_excused(seat)
  week.excuse(asker, seat)
  @follow_excuse(week, asker, seat, was_excused, hiding)
}

fn Town.follow_excuse(
  edit self,
  take week: Week,
  asker: Seat,
  seat: Seat,
  was_excused: Bool,
  hiding: Hiding,
) -> List<Note> {
  proved require week.shop_count() == @keepers.size and week.ending is none
  claim (old self).are_for_shopkeepers(result)
  claim @keepers == old @keepers or @week is none and @keepers == connected(old @keepers)
  claim learns_only_at_dawn(old week, @week)

  notes = @announce_excuse(week, asker, seat, was_excused)
  if week.is_night_over() { return notes + @end_night(week, hiding) }
  @week = week
  notes
}

fn Town.announce_excuse(
  self,
  week: Week,
  asker: Seat,
  seat: Seat,
  was_excused: Bool,
) -> List<Note> {
  claim @are_for_shopkeepers(result)

  name = @keepers[seat].name
  if was_excused { return @tell_everyone("{name} will stay excused.") }
  if not week.is_excused(seat) {
    return @tell_everyone(
      "{@keepers[asker].name} asks to go on without {name}. To agree, type excuse {name}."
    )
  }

  var notes = @tell_everyone("{name} is excused.")
  if week.guide_of(seat) is some(guide) and week.is_let_off_whispering(guide) {
    notes.push(@tell(guide, story.no_whisper_needed(name)))
  }

  if week.colleague_of(seat) is some(colleague) and week.is_let_off_searching(colleague) {
    notes.push(@tell(colleague, story.no_search_needed(name)))
  }

  notes
}

// A night with no whisper doesn't count, and only an excusal can end one.
fn Town.end_night(edit self, take week: Week, hiding: Hiding) -> List<Note> {
  proved require week.shop_count() == @keepers.size
  proved require week.ending is none and week.is_night_over()
  claim (old self).are_for_shopkeepers(result)
  claim @keepers == old @keepers or @week is none and @keepers == connected(old @keepers)
  claim learns_only_at_dawn(old week, @week)

  if week.has_whisper() { return @dawn(week) }
  week.start_night_again(hiding)
  @announce_new_start(week)
}

fn Town.announce_new_start(edit self, take week: Week) -> List<Note> {
  proved require week.shop_count() == @keepers.size and not week.is_night_over()
  proved require week.ending is none

  @week = week
  @tell_everyone(story.night_starts_again) + @announce_nightfall(week)
}

fn Town.resume(edit self, client: Client) -> List<Note> {
  claim if succeeds { (old self).may_be_sent(result, client) }
  claim identical(self, Town { ..old self, week: @week })

  seat = @seat_of(client)
  edit week = @week else fail Refusal.no_week
  week.resume(seat)
  @tell_everyone("{@keepers[seat].name} will play again from nightfall.")
}

fn Town.dawn(edit self, take week: Week) -> List<Note> {
  proved require week.shop_count() == @keepers.size
  proved require week.ending is none and week.is_night_over() and week.has_whisper()

  week.dawn()
  @follow_dawn(week)
}

fn Town.follow_dawn(edit self, take week: Week) -> List<Note> {
  proved require week.shop_count() == @keepers.size and not week.is_night_over()

  notes = @tell_of_morning(week)
  notes + @end_or_go_on(week)
}

fn Town.tell_of_morning(edit self, week: Week) -> List<Note> {
  visits = customers.morning(week.diary, @names(), edit @rng)
  @tell_everyone(story.morning(week.diary, week.places(), visits, @names()))
}

fn Town.end_or_go_on(edit self, take week: Week) -> List<Note> {
  proved require week.shop_count() == @keepers.size and not week.is_night_over()

  if week.ending is some(ending) {
    return @end_week_with(story.closing(ending, week.street(), week.vocabulary.size, @names()))
  }

  @week = week
  @announce_nightfall(week)
}

fn Town.announce_nightfall(self, week: Week) -> List<Note> {
  proved require week.shop_count() == @keepers.size
  claim @are_for_shopkeepers(result)

  // This is for the secrecy proof, which compares the two parts in turn.
  claim @brief_everyone(week) returns _
  claim result == @brief_everyone(week) + @absences_among(week, all_seats(@keepers.size))

  @brief_everyone(week) + all_seats(@keepers.size).flat_map(seat => @recall_absence(week, seat))
}

// The night will wait for a player who is away, so the others are told of it again.
fn Town.recall_absence(self, week: Week, seat: Seat) -> List<Note> {
  proved require week.shop_count() == @keepers.size and seat < @keepers.size
  claim never panics
  claim @are_for_shopkeepers(result)

  if @keepers[seat].presence is :here(_) or week.is_excused(seat) { return [] }
  @announce_absence(week, seat)
}

// Any one shopkeeper may do this, since they could as well sink the week by saying "mustard".
fn Town.abandon(edit self, client: Client) -> List<Note> fails Refusal {
  claim if succeeds { (old self).may_be_sent(result, client) }

  seat = @seat_of(client)
  if @week is none { fail Refusal.no_week }
  @end_week_with("\n{@keepers[seat].name} abandons the week.")
}

fn Town.is_deserted(self, now: MonotonicTime) -> Bool {
  @keepers.all(keeper => keeper.presence is :away(since, _) and now - since >= grace_period)
}

// Those who are still connected keep their shops for another week.
fn Town.end_week(edit self) {
  claim @week is none and @keepers == connected(old @keepers) and identical(@rng, old @rng)

  @week = none
  @keepers.retain(keeper => keeper.presence is :here(_))
}

fn Town.end_week_with(edit self, closing: Str) -> List<Note> {
  claim (old self).are_for_shopkeepers(result)

  @end_week()
  @tell_everyone("{closing}\n\n{@roll_call()}")
}

fn Town.find_seat(self, client: Client) -> Seat? {
  claim (result is not none) == @has_shop(client)
  claim every seat, keeper in @keepers { (result == seat) == (keeper.presence == :here(client)) }

  try @keepers.find_where(keeper => keeper.presence == :here(client))
}

fn Town.seat_for_key(self, key: Str) -> Seat? {
  claim result == @keepers.find_where(keeper => keeper.key == key)

  try @keepers.find_where(keeper => sha256.constant_time_eq(keeper.key, key))
}

fn Town.seat_for_name(self, name: Str) -> Seat? {
  try @keepers.find_where(keeper => keeper.name.equals_no_case_ascii(name))
}

fn Town.seat_of(self, client: Client) -> Seat fails Refusal {
  @find_seat(client) else fail Refusal.not_joined
}

fn Town.names(self) -> List<Text> { @keepers.map(keeper => keeper.name) }

fn Town.roll_call(self) -> Text {
  if @keepers.is_empty() { return "Every shop is free." }
  advice = if @keepers.size < min_shops { "It takes three." } else { "Type start to begin." }
  "Shopkeepers: {@names().join(", ")}. {advice}"
}

// `text` mustn't tell a secret, which is what `confide` is for.
fn Town.tell(self, seat: Seat, text: Str) -> Note {
  :here(client) = @keepers[seat].presence else return :keep(seat, open_lines(text))
  :send(Letter { to: client, text })
}

fn Town.confide(self, seat: Seat, take lines: List<Line>) -> Note {
  :here(client) = @keepers[seat].presence else return :keep(seat, lines)
  :send(Letter { to: client, text: text_of(lines) })
}

fn Town.tell_everyone(self, text: Str) -> List<Note> {
  claim @are_for_shopkeepers(result)
  claim result.size == @keepers.size and every seat, keeper in @keepers {
    if keeper.presence is :here(client) {
      result[seat] == :send(Letter { to: client, text })
    } else {
      result[seat] == :keep(seat, open_lines(text))
    }
  }

  List.filled_by(@keepers.size, seat => @tell(seat, text))
}

fn Town.brief_everyone(self, week: Week) -> List<Note> {
  proved require week.shop_count() == @keepers.size
  claim @are_for_shopkeepers(result)
  claim result.size == @keepers.size and every seat, keeper in @keepers {
    briefing = story.briefing(week.street(), seat, week.view(seat), @names())
    if keeper.presence is :here(client) {
      result[seat] == :send(Letter { to: client, text: text_of(briefing) })
    } else {
      result[seat] == :keep(seat, briefing)
    }
  }

  List.filled_by(
    @keepers.size,
    seat => @confide(seat, story.briefing(week.street(), seat, week.view(seat), @names())),
  )
}
