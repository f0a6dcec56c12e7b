// The course of a week: its start, the moves of a night, what follows the last move, and its end.
//
// A town's own week is never one whose night is over. So a move that may end the night is made on a
// copy, which is either stored, or passed on until `nightfall` stores it or the week ends. The
// `announce_` methods only read.
//
// `dawn`, `dawn_or_start_again` and `announce_excuse` leave the claims to the actions that call
// them. The secrecy proof has to read their code, and fails if they have claims of their own.
part of town

fn Town.start(edit self, client: Client, deal: Deal) -> List<Note> fails Refusal {
  claim if succeeds { (old self).may_be_sent(result, client) }
  claim identical(self, Town { ..old self, week: @week })
  claim succeeds == ((old self).has_shop(client) and old @week is none and old @keepers.size >= 3)
  claim if succeeds {
    @week is some(week) and identical(week, Week(deal, @keepers.size))
  }

  _ = @seat_of(client)
  if @week is not none { fail Refusal.week_under_way }
  week = Week(deal, ShopCount.of(@keepers.size) else fail Refusal.too_few)
  @week = week
  @tell_everyone(story.opening) + @brief_everyone(week)
}

fn Town.whisper(edit self, client: Client, typed: Str) -> List<Note> {
  claim if succeeds { (old self).may_be_sent(result, client) }
  claim identical(self, Town { ..old self, week: @week })

  // A shopkeeper's first good whisper is accepted, and is the one that their colleague hears.
  claim succeeds
    == ((old self).find_seat(client) is some(seat)
      and old @week is some(week)
      and (speech.read_whisper(typed) succeeds)
      and week.can_whisper(seat))
  claim if succeeds {
    @find_seat(client) is some(seat)
      and @week is some(week)
      and week.colleague_of(seat) is some(colleague)
      and week.view(colleague)?.heard == speech.read_whisper(typed)
  }

  seat = @seat_of(client)
  edit week = @week else fail Refusal.no_week
  week.whisper(seat, speech.read_whisper(typed))
  @pass_on_whisper(week, seat)
}

fn Town.pass_on_whisper(self, week: Week, seat: Seat) -> List<Note> {
  proved require seat < week.shop_count() and week.view(seat)?.whispered is not none
  claim every note in result {
    if note is :keep(_, lines) {
      every line in lines {
        line.secrecy is :open or line.secrecy == :until_dawn(week.night)
      }
    }
  }

  names = @names()
  view = week.view(seat) else panic("only a player can whisper")
  colleagues_view = week.view(view.colleague) else panic("only a player can be whispered to")
  said = story.what_was_said(view, week.night, names)
  heard = story.what_was_heard(colleagues_view, week.night, week.places(), names)
  [@confide(seat, [said]), @confide(view.colleague, heard)]
}

// The last search of a night brings the dawn.
fn Town.search(edit self, client: Client, typed: Str) -> List<Note> {
  claim succeeds
    == ((old self).find_seat(client) is some(seat)
      and old @week is some(week)
      and (read_spot(week.places(), typed) succeeds)
      and week.can_search(seat))
  claim if succeeds { (old self).may_be_sent(result, client) }
  claim @keepers == old @keepers or @week is none and @keepers == connected(old @keepers)
  claim learns_only_at_dawn(old @week, @week)

  seat = @seat_of(client)
  var week = @week else fail Refusal.no_week
  spot = read_spot(week.places(), typed)
  week.search(seat, spot)
  notes = answer(client, story.setting_out(week.places()[spot]))
  if week.is_night_over() { return notes + @dawn(week) }
  @week = week
  notes + @announce_search(week, seat)
}

fn read_spot(among: Places, typed: Str) -> Spot {
  places.find(among, speech.read_words(typed)) else fail Refusal.no_such_place
}

fn Town.announce_search(self, week: Week, seat: Seat) -> List<Note> {
  @tell_everyone(story.gone_searching(week.street(), seat, @names()))
}

fn Town.excuse(edit self, client: Client, name: Str, hiding: Hiding) -> List<Note> {
  claim succeeds
    == ((old self).find_seat(client) is some(asker)
      and old @week is some(week)
      and (old self).seat_for_name(name) is some(seat)
      and week.objection(asker, seat) is none)
  claim if succeeds { (old self).may_be_sent(result, client) }
  claim @keepers == old @keepers or @week is none and @keepers == connected(old @keepers)
  claim learns_only_at_dawn(old @week, @week)

  asker = @seat_of(client)
  var week = @week else fail Refusal.no_week
  seat = @seat_for_name(name) else fail Refusal.no_such_name
  excusal = week.excuse(asker, seat)
  notes = @announce_excuse(week, asker, seat, excusal)
  if week.is_night_over() { return notes + @dawn_or_start_again(week, hiding) }
  @week = week
  notes
}

fn Town.announce_excuse(self, week: Week, asker: Seat, seat: Seat, excusal: Excusal) -> List<Note> {
  name = @keepers[seat].name
  match excusal {
    :requested => @tell_everyone(story.request_to_excuse(@keepers[asker].name, name))
    :granted => @tell_everyone(story.excusal(name)) + @announce_let_off(week, seat)
    :resume_taken_back => @tell_everyone(story.stays_excused(name))
  }
}

// Tells the partners of one who has just been excused of any move that they needn't make.
fn Town.announce_let_off(self, week: Week, seat: Seat) -> List<Note> {
  claim @are_for_shopkeepers(result)

  name = @keepers[seat].name
  var notes = List<Note>()
  if week.guide_of(seat) is some(guide) and week.is_let_off_whispering(guide) {
    notes.push(@tell(guide, story.no_whisper_needed(name)))
  }

  if week.colleague_of(seat) is some(colleague) and week.is_let_off_searching(colleague) {
    notes.push(@tell(colleague, story.no_search_needed(name)))
  }

  notes
}

fn Town.resume(edit self, client: Client) -> List<Note> {
  claim if succeeds { (old self).may_be_sent(result, client) }
  claim identical(self, Town { ..old self, week: @week })

  seat = @seat_of(client)
  edit week = @week else fail Refusal.no_week
  week.resume(seat)
  @tell_everyone(story.will_resume(@keepers[seat].name))
}

// A night with no whisper doesn't count, and only an excusal can end one.
fn Town.dawn_or_start_again(edit self, take week: Week, hiding: Hiding) -> List<Note> {
  proved require week.shop_count() == @keepers.size
  proved require week.ending is none and week.is_night_over()

  if week.has_whisper() { return @dawn(week) }
  week.start_night_again(hiding)
  notes = @tell_everyone(story.night_starts_again)
  notes + @nightfall(week)
}

// Settles the night and tells of the morning. Then the next night falls, or the week ends.
fn Town.dawn(edit self, take week: Week) -> List<Note> {
  proved require week.shop_count() == @keepers.size
  proved require week.ending is none and week.is_night_over() and week.has_whisper()

  week.dawn()
  notes = @morning(week)
  ending = week.ending else return notes + @nightfall(week)
  notes + @end_week_with(story.closing(ending, week.street(), week.vocabulary.size, @names()))
}

// Draws the customers, and tells everyone of the night that's past and of their visits.
fn Town.morning(edit self, week: Week) -> List<Note> {
  visits = customers.morning(week.diary, @names(), edit @rng)
  @tell_everyone(story.morning(week.diary, week.places(), visits, @names()))
}

fn Town.nightfall(edit self, take week: Week) -> List<Note> {
  proved require week.shop_count() == @keepers.size
  proved require week.ending is none and not week.is_night_over()

  @week = week
  @announce_nightfall(week)
}

fn Town.announce_nightfall(self, week: Week) -> List<Note> {
  proved require week.shop_count() == @keepers.size
  claim @are_for_shopkeepers(result)

  // This is for the secrecy proof, which compares the two parts in turn.
  claim @brief_everyone(week) returns _
  claim result == @brief_everyone(week) + @absences_among(week, all_seats(@keepers.size))

  @brief_everyone(week) + all_seats(@keepers.size).flat_map(seat => @recall_absence(week, seat))
}

fn Town.brief_everyone(self, week: Week) -> List<Note> {
  proved require week.shop_count() == @keepers.size
  claim @are_for_shopkeepers(result)
  claim result.size == @keepers.size and every seat, keeper in @keepers {
    briefing = story.briefing(week.street(), seat, week.view(seat), @names())
    if keeper.presence is :here(client) {
      result[seat] == :send(Letter { to: client, text: text_of(briefing) })
    } else {
      result[seat] == :keep(seat, briefing)
    }
  }

  List.filled_by(
    @keepers.size,
    seat => @confide(seat, story.briefing(week.street(), seat, week.view(seat), @names())),
  )
}

// The night will wait for a player who is away, so the others are told of it again.
fn Town.recall_absence(self, week: Week, seat: Seat) -> List<Note> {
  proved require week.shop_count() == @keepers.size and seat < @keepers.size
  claim never panics
  claim @are_for_shopkeepers(result)

  if @keepers[seat].presence is :here(_) or week.is_excused_tonight(seat) { return [] }
  @announce_absence(week, seat)
}

// Any one shopkeeper may do this, since they could as well sink the week by saying "mustard".
fn Town.abandon(edit self, client: Client) -> List<Note> fails Refusal {
  claim if succeeds { (old self).may_be_sent(result, client) }

  seat = @seat_of(client)
  if @week is none { fail Refusal.no_week }
  @end_week_with(story.abandonment(@keepers[seat].name))
}

fn Town.end_week_with(edit self, closing: Str) -> List<Note> {
  claim (old self).are_for_shopkeepers(result)

  @end_week()
  @tell_everyone(story.after_the_week(closing, @names()))
}

// Those who are still connected keep their shops for another week.
fn Town.end_week(edit self) {
  claim @week is none and @keepers == connected(old @keepers) and identical(@rng, old @rng)

  @week = none
  @keepers.retain(keeper => keeper.presence is :here(_))
}
