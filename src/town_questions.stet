// What a player can ask. None of it changes the town, and only the asker is answered.
part of town

fn Town.look(self, client: Client) -> List<Note> fails Refusal {
  claim fails == (@week is not none and not @has_shop(client))
  claim if succeeds { result is [:send(letter)] and letter.to == client }

  week = @week else return answer(client, story.roll_call(@names()))
  seat = @seat_of(client)
  answer(client, story.how_things_stand(week.street(), seat, week.view(seat), @names()))
}

// The vocabulary is open to anyone, with or without a shop.
fn Town.vocabulary(self) -> Text {
  week = @week else return story.vocabulary_between_weeks
  story.vocabulary(week.vocabulary)
}

fn Town.check_words(self, typed: Str) -> Text {
  week = @week else return story.vocabulary_between_weeks
  words = speech.read_words(typed)
  if words.is_empty() { fail Refusal.nothing_to_check }
  story.verdict(words, week.known_among(words))
}

fn Town.diary(self, client: Client) -> Text fails Refusal {
  _ = @seat_of(client)
  week = @week else fail Refusal.no_week
  story.diary(week.diary, week.places(), @names())
}
