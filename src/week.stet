// The rules of one week. The hiding places and tonight's whispers are private to this module, and
// `Week.view` is the only way to read them before dawn.
part week_secrecy, proofs/week

import ./pairs { Partners, guides, is_in_order, min_players, pair_up }
import ./places { Places, Spot }
import ./speech { KnownWord, Whisper, Word, gives_away, is_source }

pub const min_shops = 3

pub const max_shops = 6

pub const last_night = 7

pub const full_shelf = 3

pub type ShopCount = Int where min_shops <= it <= max_shops

pub type Seat = Int where 0 <= it < max_shops

pub type Night = Int where 1 <= it <= last_night

pub type Jars = Int where 0 <= it <= full_shelf

pub type Ending = won | lost

// The place of each shop's jar on each night.
pub type Hiding = [[Spot; max_shops]; last_night]

// All that chance decides.
pub data Deal { places: Places, hiding: Hiding }

// Whether a shopkeeper makes moves tonight, and whether they'll be paired at nightfall. Code asks a
// column, and a claim names the cases, so that it checks this table too.
pub table Standing | plays_tonight: Bool | plays_next_night: Bool {
  playing          | true                | true
  excused          | false               | false
  resuming         | false               | true
}

// What comes of an `excuse` that's accepted.
pub type Excusal =
  | requested  // It takes another shopkeeper to agree.
  | granted
  | resume_taken_back

// All but `jars` and `standing` is about its keeper tonight.
type Shop {
  jars: Jars,
  standing: Standing = :playing,
  partners: Partners? = none,  // none if they weren't playing at nightfall
  whispered: Whisper? = none,
  searched: Spot? = none,
  asker: Seat? = none,  // who has asked to go on without them
}

// One shopkeeper's night, as everyone hears of it at dawn. A move that wasn't made is none.
pub data Report {
  colleague: Seat?,  // none if they were excused for the whole night
  whispered: Whisper?,
  known_words: List<KnownWord>,  // those that the town knew already, which drew a queue
  searched: Spot?,
  found: Bool,
  jars: Jars,  // what the shop has left
}

// `diary` has the reports of each night that's over, in order of seats.
pub type Week {
  deal: Deal,
  pub readonly night: Night,
  shops: List<Shop>,
  pub readonly vocabulary: Set<Word>,
  pub readonly diary: List<List<Report>>,
  pub readonly ending: Ending?,
}
  claim min_shops <= @shops.size <= max_shops
  claim @diary.size == if @ending is none { @night - 1 } else { @night }

  // No night counts without a whisper.
  claim every reports in @diary {
    any report in reports { report.whispered is not none }
  }

  // There are always two to play the next night.
  claim next_players(@shops).size >= 2

  // A request that's waiting for a second is always another shopkeeper's.
  claim every seat, shop in @shops { shop.asker != seat }

  claim are_paired(@shops)
  claim moves_follow_pairs(@shops)

  // The week is lost just when a shop is empty, and won just when seven nights pass without that.
  claim (@ending == :lost) == any shop in @shops { shop.jars == 0 }
  claim (@ending == :won) == (@diary.size == 7 and every shop in @shops { shop.jars > 0 })

  // Flawless play keeps every shelf full.
  claim if is_flawless(@diary) {
    every shop in @shops { shop.jars == 3 }
  }

// Whoever is playing is paired, and so guides one other and is guided by one other.
spec fn are_paired(shops: [Shop]) -> Bool {
  opaque

  every seat, shop in shops {
    match shop.partners {
      some(Partners { colleague, guide }) =>
        colleague < shops.size and guide < shops.size and colleague != seat
      none => shop.standing is :excused | :resuming
    }
      and every other, other_shop in shops {
        (shop.partners?.colleague == other) == (other_shop.partners?.guide == seat)
      }
  }
}

// Nobody has whispered without a colleague, or searched before their guide has whispered.
spec fn moves_follow_pairs(shops: [Shop]) -> Bool {
  opaque

  every shop in shops {
    if shop.partners is none {
      shop.whispered is none and shop.searched is none
    } else {
      every seat, other in shops {
        if shop.partners?.guide == seat and shop.searched is not none {
          other.whispered is not none
        }
      }
    }
  }
}

spec fn is_flawless(diary: [List<Report>]) -> Bool {
  every reports in diary {
    every report in reports {
      (report.found or report.searched is none) and report.known_words.size == 0
    }
  }
}

pub table Misstep   | reason: Str {
  already_whispered | "You have had your one whisper tonight."
  nothing_heard     | "Wait for your guide's whisper before you search."
  already_searched  | "You have had your one search tonight."
  sitting_out       | "You are excused, and have no moves tonight."
  no_whisper_needed | "Your colleague is excused, so no whisper is needed tonight."
  no_search_needed  | "Your guide is excused, so no search is needed tonight."
  already_excused   | "That shopkeeper is excused already."
  already_asked     | "You have asked that already tonight. It takes another shopkeeper to agree."
  too_few_left      | "That would leave fewer than two to play."
  search_first      | "Your guide has whispered. Search first, or let two others excuse you."
  not_excused       | "Only someone who is excused can resume."
  already_resuming  | "You are already due to resume."
}

// What one shopkeeper knows of tonight.
pub data View {
  colleague: Seat,
  colleagues_jar: Spot,
  whispered: Whisper?,
  guide: Seat,
  heard: Whisper?,
  searched: Spot?,
  is_let_off_whispering: Bool,
  is_let_off_searching: Bool,
}

// What every shopkeeper knows of tonight. `shopfronts` is in order of seats.
pub data Street { night: Night, places: Places, shopfronts: List<Shopfront> }

pub data Shopfront { jars: Jars, standing: Standing, can_whisper: Bool, can_search: Bool }

pub fn Week.new(deal: Deal, shop_count: ShopCount) -> Week {
  claim result.night == 1 and result.shops.size == shop_count and result.deal == deal
  claim result.ending is none
  claim every shop in result.shops { shop.jars == 3 }
  claim is_nightfall(1, all_seats(shop_count), result.shops) and not result.is_night_over()
  claim every word: Word {
    result.vocabulary.has(word) == (word == "mustard" or is_in_a_name(deal.places, word))
  }

  var vocabulary = Set<Word>()
  vocabulary.add("mustard")
  vocabulary.extend(deal.places.map(place => place.first))
  vocabulary.extend(deal.places.map(place => place.second))
  shops = at_nightfall(1, all_seats(shop_count), List.filled(shop_count, full_shelf))
  week = Week { deal, night: 1, shops, vocabulary, diary: [], ending: none }
  prove week.can_whisper(0)
  week
}

pub fn all_seats(shop_count: Size) -> List<Seat> {
  require shop_count <= max_shops

  List.filled_by(shop_count, seat => seat)
}

spec fn is_in_a_name(places: Places, word: Word) -> Bool {
  any place in places { place.first == word or place.second == word }
}

pub fn Week.shop_count(self) -> ShopCount { @shops.size }

pub fn Week.places(self) -> Places { @deal.places }

pub fn Week.street(self) -> Street {
  shopfronts = List.filled_by(@shops.size, seat => Shopfront {
    jars: @shops[seat].jars,
    standing: @shops[seat].standing,
    can_whisper: @can_whisper(seat),
    can_search: @can_search(seat),
  })

  Street { night: @night, places: @deal.places, shopfronts }
}

// Returns those of `words` that would draw a queue tonight.
pub fn Week.known_among(self, words: [Word]) -> List<KnownWord> {
  claim every word: Word {
    (any known in result { known.word == word }) == (words.has(word) and @knows(word))
  }

  claim every known in result { is_source(@vocabulary, known.source, known.word) }

  words.filter_map(word => KnownWord { word, source: try speech.find_source(@vocabulary, word) })
}

spec fn Week.knows(self, word: Word) -> Bool {
  any listed in @vocabulary { gives_away(listed, word) }
}

// The shops as a night begins, with `players` paired up and everyone else excused.
fn at_nightfall(night: Night, players: [Seat], jars: [Jars]) -> List<Shop> {
  proved require min_shops <= jars.size <= max_shops
  proved require players.size >= min_players and is_in_order(players, jars.size)
  claim result.size == jars.size and is_nightfall(night, players, result)
  claim every seat, shop in result { shop.jars == jars[seat] }
  claim next_players(result).size >= 2

  partners = pair_up(night, players, jars.size)
  shops = List.filled_by(jars.size, seat => Shop {
    jars: jars[seat],
    standing: if players.has(seat) { :playing } else { :excused },
    partners: partners[seat],
  })

  prove next_players(shops).has(players[0]) and next_players(shops).has(players[1])
  shops
}

spec fn is_nightfall(night: Night, players: [Seat], shops: [Shop]) -> Bool {
  opaque

  every seat, shop in shops {
    if seat < max_shops and players.has(seat) {
      shop.partners is some(partners)
        and shop == Shop { jars: shop.jars, partners }
        and players.has(partners.colleague)
        and guides(night, players, seat, partners.colleague)
    } else {
      shop == Shop { jars: shop.jars, standing: :excused }
    }
  }
}

// The seats of those who would play if night fell now.
fn next_players(shops: [Shop]) -> List<Seat> {
  require shops.size <= max_shops
  claim is_in_order(result, shops.size)
  claim every seat, shop in shops { result.has(seat) == (shop.standing is :playing | :resuming) }

  all_seats(shops.size).filter(seat => shops[seat].standing.plays_next_night)
}

// Whom this shopkeeper guides tonight.
pub fn Week.colleague_of(self, seat: Seat) -> Seat? { @shops[seat].partners?.colleague }

// Who guides this shopkeeper tonight.
pub fn Week.guide_of(self, seat: Seat) -> Seat? { @shops[seat].partners?.guide }

fn Week.jar_of(self, seat: Seat) -> Spot { @deal.hiding[@night - 1][seat] }

fn Week.heard_by(self, seat: Seat) -> Whisper? { @shops[try @guide_of(seat)].whispered }

pub fn Week.is_excused_tonight(self, seat: Seat) -> Bool { not @shops[seat].standing.plays_tonight }

// Someone who is excused tonight has no view, and so no secrets.
pub fn Week.view(self, seat: Seat) -> View? {
  require seat < @shops.size
  claim (result is none) == @is_excused_tonight(seat)
  claim if result is some(view) {
    view.colleague == @colleague_of(seat)
      and view.guide == @guide_of(seat)
      and @guide_of(view.colleague) == seat
      and view.colleagues_jar == @jar_of(view.colleague)
      and view.heard == @shops[view.guide].whispered
  }

  if @is_excused_tonight(seat) { return none }
  Partners { colleague, guide } = try @shops[seat].partners
  View {
    colleague,
    colleagues_jar: @jar_of(colleague),
    whispered: @shops[seat].whispered,
    guide,
    heard: @shops[guide].whispered,
    searched: @shops[seat].searched,
    is_let_off_whispering: @is_let_off_whispering(seat),
    is_let_off_searching: @is_let_off_searching(seat),
  }
}

pub fn Week.can_whisper(self, seat: Seat) -> Bool {
  @has_yet_to_whisper(seat) and not @is_let_off_whispering(seat)
}

pub fn Week.can_search(self, seat: Seat) -> Bool {
  not @is_excused_tonight(seat) and @heard_by(seat) is not none and @shops[seat].searched is none
}

fn Week.has_yet_to_whisper(self, seat: Seat) -> Bool {
  not @is_excused_tonight(seat) and @shops[seat].whispered is none
}

pub fn Week.is_let_off_whispering(self, seat: Seat) -> Bool {
  @has_yet_to_whisper(seat)
    and @colleague_of(seat) is some(colleague)
    and @is_excused_tonight(colleague)
}

pub fn Week.is_let_off_searching(self, seat: Seat) -> Bool {
  not @is_excused_tonight(seat)
    and @heard_by(seat) is none
    and @guide_of(seat) is some(guide)
    and @is_excused_tonight(guide)
}

pub fn Week.whisper(edit self, seat: Seat, words: Whisper) fails Misstep {
  require seat < @shops.size
  claim succeeds == (old self).can_whisper(seat)
  claim if fails { identical(self, old self) }
  claim if succeeds {
    @shops[seat] == Shop { ..old @shops[seat], whispered: words }
  }

  claim @differs_only_at(seat, old self)

  if @is_excused_tonight(seat) { fail Misstep.sitting_out }
  if @shops[seat].whispered is not none { fail Misstep.already_whispered }
  if @is_let_off_whispering(seat) { fail Misstep.no_whisper_needed }
  @shops[seat].whispered = words
}

pub fn Week.search(edit self, seat: Seat, spot: Spot) fails Misstep {
  require seat < @shops.size
  claim succeeds == (old self).can_search(seat)
  claim if fails { identical(self, old self) }
  claim if succeeds { @shops[seat] == Shop { ..old @shops[seat], searched: spot } }
  claim @differs_only_at(seat, old self)

  if @is_excused_tonight(seat) { fail Misstep.sitting_out }
  if @is_let_off_searching(seat) { fail Misstep.no_search_needed }
  if @heard_by(seat) is none { fail Misstep.nothing_heard }
  if @shops[seat].searched is not none { fail Misstep.already_searched }
  @shops[seat].searched = spot
}

// What would come of `asker` naming the shopkeeper in `seat`, if there were no objection. Naming
// yourself works at once, and excusing another takes two shopkeepers on the same night.
fn Week.outcome_of_asking(self, asker: Seat, seat: Seat) -> Excusal {
  shop = @shops[seat]
  if asker == seat and shop.standing is :resuming { return :resume_taken_back }
  if asker == seat or shop.asker is not none { :granted } else { :requested }
}

// Why `asker` may not ask to excuse the shopkeeper in `seat`, or none if they may.
pub fn Week.objection(self, asker: Seat, seat: Seat) -> Misstep? {
  if @is_excused_tonight(seat) and @outcome_of_asking(asker, seat) is not :resume_taken_back {
    return :already_excused
  }

  if @shops[seat].asker == asker { return :already_asked }
  if next_players(@shops).size <= min_players { return :too_few_left }
  if asker == seat and @can_search(seat) { return :search_first }
  none
}

pub fn Week.excuse(edit self, asker: Seat, seat: Seat) -> Excusal fails Misstep {
  require asker < @shops.size and seat < @shops.size
  claim succeeds
    == ((old @shops[seat].standing is :playing
        or old @shops[seat].standing is :resuming and asker == seat)
      and old @shops[seat].asker != asker
      and (old @shops).count(shop => shop.standing is :playing | :resuming) >= 3
      and not (asker == seat and (old self).can_search(seat)))
  claim if fails { identical(self, old self) }
  claim if succeeds {
    @shops[seat]
      == if asker == seat or old @shops[seat].asker is not none {
        Shop { ..old @shops[seat], standing: :excused }
      } else {
        Shop { ..old @shops[seat], asker }
      }
  }

  claim @differs_only_at(seat, old self)

  // The result says what became of their standing.
  claim if succeeds {
    (old @shops[seat].standing, @shops[seat].standing) == match result {
      :requested => (Standing.playing, Standing.playing)
      :granted => (Standing.playing, Standing.excused)
      :resume_taken_back => (Standing.resuming, Standing.excused)
    }
  }

  // No shop stands to lose a jar more, or a jar less, than it did before.
  claim every other, shop in @shops {
    shop.jars == old @shops[other].jars and @slips(other) == (old self).slips(other)
  }

  // Once I've heard my guide, it takes two other shopkeepers to excuse me from searching.
  claim every searcher in 0..@shops.size {
    if (old self).can_search(searcher) and not @can_search(searcher) {
      old @shops[searcher].asker is some(first)
        and first != asker
        and first != searcher
        and asker != searcher
    }
  }

  // Unless I owe a search, naming myself keeps me out of the next night if two others will play it.
  claim if asker == seat and not (old self).can_search(seat) {
    @shops[seat].standing is :excused or next_players(@shops).size == 2
  }

  if @objection(asker, seat) is some(misstep) { fail misstep }
  outcome = @outcome_of_asking(asker, seat)
  match outcome {
    :requested => @shops[seat].asker = asker
    :granted | :resume_taken_back => @shops[seat].standing = :excused
  }

  outcome
}

pub fn Week.resume(edit self, seat: Seat) fails Misstep {
  require seat < @shops.size
  claim succeeds == (old @shops[seat].standing is :excused)
  claim if fails { identical(self, old self) }
  claim if succeeds {
    @shops[seat] == Shop { ..old @shops[seat], standing: :resuming }
  }

  claim @differs_only_at(seat, old self)

  match @shops[seat].standing {
    :playing => fail Misstep.not_excused
    :resuming => fail Misstep.already_resuming
    :excused => @shops[seat].standing = :resuming
  }
}

// Only dawn changes the vocabulary, so what a player checks before whispering holds all night.
spec fn Week.differs_only_at(self, seat: Seat, before: Week) -> Bool {
  identical(self, Week { ..before, shops: @shops })
    and @shops.size == before.shops.size
    and every other in 0..@shops.size { other == seat or @shops[other] == before.shops[other] }
}

// Checking my whisper at any time that night gives the very words that dawn holds against me.
pub proof fn check_foretells_the_queue(earlier: Week, at_dawn: Week, seat: Seat) {
  require identical(earlier.vocabulary, at_dawn.vocabulary) and seat < at_dawn.shops.size

  claim if at_dawn.report(seat) returns report and report.whispered is some(words) {
    report.known_words == earlier.known_among(words)
      and at_dawn.has_used_known_word(seat) == (earlier.known_among(words).size > 0)
  }
}

// The moves that the night waits for, which are just those that would be accepted. None is an
// excused player's, a whisper to one, or a search with no whisper to go by.
pub proof fn only_possible_moves_are_owed(week: Week, seat: Seat) {
  require seat < week.shops.size

  claim week.can_whisper(seat)
    == (week.shops[seat].standing is :playing
      and week.shops[seat].whispered is none
      and week.shops[seat].partners is some(partners)
      and week.shops[partners.colleague].standing is :playing)
  claim week.can_search(seat)
    == (week.shops[seat].standing is :playing
      and week.shops[seat].searched is none
      and week.shops[seat].partners is some(partners)
      and week.shops[partners.guide].whispered is not none)
}

// A night that isn't over always has someone whose whisper or search would be accepted.
pub fn Week.is_night_over(self) -> Bool {
  claim result == every seat in 0..@shops.size { not @can_whisper(seat) and not @can_search(seat) }

  for seat in 0..@shops.size {
    if @can_whisper(seat) or @can_search(seat) { return false }
  }

  true
}

pub fn Week.has_whisper(self) -> Bool { @shops.any(shop => shop.whispered is not none) }

// A night that's over without a whisper doesn't count. Its guides have seen where the jars were, so
// it starts again with a new `hiding`.
pub fn Week.start_night_again(edit self, hiding: Hiding) {
  proved require @ending is none and @is_night_over() and not @has_whisper()
  claim identical(self, Week {
    ..old self,
    deal: Deal { places: old @deal.places, hiding },
    shops: @shops,
  })

  claim is_nightfall(@night, next_players(old @shops), @shops) and not @is_night_over()
  claim @shops.size == old @shops.size

  // No jar is lost by it, and none is saved.
  claim every seat, shop in @shops {
    shop.jars == old @shops[seat].jars and (old self).slips(seat) == 0
  }

  players = next_players(@shops)
  @deal.hiding = hiding
  @shops = at_nightfall(@night, players, @shops.map(shop => shop.jars))
}

// Settles the night. Then the town learns what it overheard, and the next night begins.
pub fn Week.dawn(edit self) {
  proved require @ending is none and @is_night_over() and @has_whisper()
  claim @deal == old @deal and @shops.size == old @shops.size
  claim @diary == old @diary + [(old self).reports()]
  claim every seat in 0..@shops.size {
    @shops[seat].jars == max(old @shops[seat].jars - (old self).slips(seat), 0)
  }

  claim is_nightfall(@night, next_players(old @shops), @shops) and not @is_night_over()

  claim every word: Word {
    @vocabulary.has(word) == ((old @vocabulary).has(word) or (old self).was_whispered(word))
  }

  reports = @reports()
  @vocabulary.extend(@overheard())
  players = next_players(@shops)
  jars = reports.map(report => report.jars)
  @diary.push(reports)
  if jars.has(0) {
    @ending = :lost
  } else if @night == last_night {
    @ending = :won
  } else {
    @night += 1
  }

  @shops = at_nightfall(@night, players, jars)
  prove @can_whisper(players[0])
}

fn Week.overheard(self) -> List<Word> {
  claim every word: Word { result.has(word) == @was_whispered(word) }

  @shops.flat_map(shop => shop.whispered else [])
}

fn Week.reports(self) -> List<Report> {
  proved require @is_night_over()
  claim result.size == @shops.size
  claim every seat, report in result {
    @shops[seat].whispered == report.whispered
      and report.found == @has_found_jar(seat)
      and (report.known_words.size > 0) == @has_used_known_word(seat)
  }

  List.filled_by(@shops.size, seat => @report(seat))
}

fn Week.report(self, seat: Seat) -> Report {
  require seat < @shops.size
  claim @shops[seat].whispered == result.whispered and @shops[seat].searched == result.searched
  claim result.found == @has_found_jar(seat)
  claim (result.known_words.size > 0) == @has_used_known_word(seat)
  claim result.colleague == @colleague_of(seat)
  claim if result.whispered is some(words) { result.known_words == @known_among(words) }
  claim result.jars == max(@shops[seat].jars - @slips(seat), 0)

  shop = @shops[seat]
  whispered = shop.whispered
  searched = shop.searched
  known_words = if whispered is some(words) { @known_among(words) } else { [] }
  found = searched == @jar_of(seat)

  // The day's customer buys a jar, which the one that was found replaces.
  var jars: Int = shop.jars
  if searched is not none and not found { jars -= 1 }
  if not known_words.is_empty() and jars > 0 { jars -= 1 }
  Report { colleague: @colleague_of(seat), whispered, known_words, searched, found, jars }
}

// Whether they searched where their jar is, which is the place that `view` shows their guide.
spec fn Week.has_found_jar(self, seat: Seat) -> Bool { @shops[seat].searched == @jar_of(seat) }

spec fn Week.has_used_known_word(self, seat: Seat) -> Bool {
  @shops[seat].whispered is some(words) and any word in words { @knows(word) }
}

// A move that's never made costs nothing.
spec fn Week.slips(self, seat: Seat) -> Int {
  has_missed = @shops[seat].searched is not none and not @has_found_jar(seat)
  (if has_missed { 1 } else { 0 }) + (if @has_used_known_word(seat) { 1 } else { 0 })
}

spec fn Week.was_whispered(self, word: Word) -> Bool {
  any shop in @shops { shop.whispered is some(words) and words.has(word) }
}
