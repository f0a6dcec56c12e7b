// A question gets the same answer in two towns that agree. town.stet has the plan.
part of town

fn ask_in_both(
  a: Town,
  b: Town,
  watcher: Watcher,
  actor: Client,
  action: Action,
) -> ProofOnly<Bool> {
  proved require a.agrees_for(b, watcher)
  proved require action is :look | :list_words | :read_diary
  claim result

  proof seats_are_public(a, b, actor)
  proof names_are_public(a, b)
  proof looks_agree(a, b, watcher, actor)
  respond_in_both(a, b, watcher, actor, action, action)
}

fn check_in_both(
  a: Town,
  b: Town,
  watcher: Watcher,
  actor: Client,
  typed: Text,
  other: Text,
) -> ProofOnly<Bool> {
  proved require a.agrees_for(b, watcher)
  proved require typed == other or watcher != :connection(actor)
  claim result

  respond_in_both(a, b, watcher, actor, :check_words(typed), :check_words(other))
}

proof fn looks_agree(a: Town, b: Town, watcher: Watcher, actor: Client) {
  require a.agrees_for(b, watcher)

  claim (a.look(actor) succeeds) == (b.look(actor) succeeds)
  claim if a.look(actor) returns notes and b.look(actor) returns other_notes {
    notes_agree(notes, other_notes, watcher)
  }

  seats_are_public(a, b, actor)
  names_are_public(a, b)
  weeks_read_alike(a, b, watcher)
}
