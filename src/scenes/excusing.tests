// Scenes in which players are excused and resume. The first is one week, told a night at a time.
import tasks
import server/scenarios { close }
import /src/main { with_server }
import /src/players {
  three, four, send, receive, read_by, expect_refused, start_week, secret_of, lead_to_jar,
}
import /src/samples { between, fresh_word }

fn monday_without_di() {
  expect four.map(name => secret_of(name).0) == ["Bo", "Cy", "Di", "Ann"]
  close("Di")
  for name in three {
    expect receive(name) == "Di is away. Wait for them, or type excuse Di to go on without them.\n"
  }

  for text in read_by(three, "Ann", "excuse di") {
    expect text == "Ann asks to go on without Di. To agree, type excuse Di.\n"
  }

  for line in ["excuse Di", "excuse Zed", "excuse", "resume"] { expect_refused(three, "Ann", line) }

  no_whisper = "With Di excused, no whisper is needed tonight.\n"
  no_search = "With Di excused, no search is needed tonight.\n"
  _ = read_by(three, "Ann", "whisper pigeons")
  expect read_by(three, "Bo", "excuse Di")
    == ["Di is excused.\n{no_search}", "Di is excused.\n", "Di is excused.\n{no_whisper}"]
  expect_refused(three, "Cy", "whisper owl")
  expect_refused(three, "Ann", "search {secret_of("Ann").1}")
  expect send("Cy", "look\n").contains(no_whisper)
  expect send("Ann", "look\n").ends_with("{no_search}Waiting for Bo to whisper.\n")

  (bos_jar, cys_jar) = (secret_of("Ann").1, secret_of("Bo").1)
  _ = read_by(three, "Bo", "whisper damp")
  _ = read_by(three, "Bo", "search {bos_jar}")
  report = """
    Ann whispered "pigeons" to Bo.
      Bo searched the {bos_jar}, and found the jar.
    Bo whispered "damp" to Cy.
      Cy searched the {cys_jar}, and found the jar.
    Cy whispered nothing to Di.
      Di stayed in.
    Di whispered nothing to Ann.
      Ann stayed in.
    """
  for text in read_by(three, "Cy", "search {cys_jar}") {
    expect between(text, "on Monday night ---\n", "\n\n") == report
    expect four.filter(name => text.contains("at {name}'s counter")) == ["Ann", "Bo"]
    expect text.contains("(2 of 7) ===\nJars: Ann 3, Bo 3, Cy 3, Di 3 (excused)\n")
  }

  expect send("Cy", "check owl\n") == "Safe tonight: \"owl\".\n"
  expect three.map(name => secret_of(name).0) == ["Cy", "Ann", "Bo"]
}

fn tuesday_as_di_comes_back(key: Str) {
  scene = between(send("Ann", "look\n"), "=== Tuesday", "Only you know")
  expect read_by(four, "Di", "back {key}")[3].ends_with(
    "{scene}You are excused. To play again from nightfall, type resume.\n"
      + "Waiting for Ann to whisper, Bo to whisper, Cy to whisper.\n"
  )
  expect_refused(four, "Di", "whisper owl")
  expect read_by(four, "Di", "resume").all(text => text == "Di will play again from nightfall.\n")
  expect_refused(four, "Di", "resume")

  for seat in 0..2 { _ = lead_to_jar(four, four[seat], fresh_word(2, seat)) }
  for text in lead_to_jar(four, "Cy", fresh_word(2, 2)) {
    expect text.contains("\nDi was excused.\n\n--- Wednesday morning")
  }

  expect four.map(name => secret_of(name).0) == ["Di", "Ann", "Bo", "Cy"]
}

fn wednesday_as_di_excuses_herself() {
  cys_jar = secret_of("Di").1
  titles = between(send("Cy", "look\n"), "Hiding places:", "Only you")
    .split(',')
    .map(title => title.trim())
  wrong_place = titles.first_where(title => title != cys_jar) else panic("there are six")
  _ = read_by(four, "Di", "whisper pigeons")
  told = read_by(four, "Di", "excuse Di")
  expect told[0] == "Di is excused.\nWith Di excused, no whisper is needed tonight.\n"
  expect told[1..].all(text => text == "Di is excused.\n")

  for seat in 1..3 { _ = lead_to_jar(four, four[seat], fresh_word(3, seat)) }
  expect send("Di", "look\n").ends_with("Waiting for Cy to search.\n")
  for text in read_by(four, "Cy", "search {wrong_place}") {
    expect text.contains("strips a jar from Di's shelves") and text.contains("at Di's counter")
    expect text.contains("(4 of 7) ===\nJars: Ann 3, Bo 3, Cy 2, Di 2 (excused)\n")
  }
}

fn thursday_as_cy_does_nothing() {
  expect read_by(four, "Ann", "whisper owl")[0] == "You whisper to Cy: \"owl\"\n"
  _ = lead_to_jar(four, "Bo", "newt")
  _ = read_by(four, "Ann", "excuse Cy")
  for text in read_by(four, "Di", "excuse Cy") {
    expect text.starts_with("Cy is excused.\n") and text.contains("What happened on Thursday")
    expect text.contains("(5 of 7) ===\nJars: Ann 3, Bo 3, Cy 2 (excused), Di 2 (excused)\n")
  }

  expect send("Di", "check owl newt\n") == "Careful! The town knows \"owl\", \"newt\".\n"
  expect secret_of("Ann").0 == "Bo" and secret_of("Bo").0 == "Ann"
  expect_refused(four, "Bo", "excuse Bo")
}

fn friday_starts_again() {
  _ = read_by(four, "Cy", "resume")
  for text in read_by(four, "Bo", "excuse Bo") {
    expect text.contains("=== Friday night (5 of 7) ===\nJars: Ann 3, Bo 3 (excused), Cy 2, Di")
    expect not text.contains("---") and not text.contains("counter")
  }

  expect secret_of("Ann").0 == "Cy" and secret_of("Cy").0 == "Ann"
  expect send("Bo", "diary\n").count("What happened") == 4
}

fn ann_and_cy_finish_the_week() {
  var told = List<Text>()
  for night in 5..=7 {
    _ = lead_to_jar(four, "Ann", fresh_word(night, 0))
    told = lead_to_jar(four, "Cy", fresh_word(night, 2))
  }

  for text in told {
    expect text.contains("=== You win ===") and text.contains("with 10 of 12 jars between you")
  }

  expect_refused(four, "Ann", "excuse Di")
  for text in read_by(four, "Di", "start") {
    expect text.contains("Jars: Ann 3, Bo 3, Cy 3, Di 3\n") and text.contains("Only you know that")
  }
}

test "a week goes on as its players leave and come back" with scenarios {
  with_server(() => {
    key = start_week(four)[3]
    monday_without_di()
    tuesday_as_di_comes_back(key)
    wednesday_as_di_excuses_herself()
    thursday_as_cy_does_nothing()
    friday_starts_again()
    ann_and_cy_finish_the_week()
  })
}

test "of four who excuse themselves at once, two are left to play" with scenarios {
  with_server(() => {
    _ = start_week(four)
    replies = simulate(only: [], () => tasks.map(four, name => send(name, "excuse {name}\n")))
    expect replies.count(reply => reply.contains("! That would leave fewer than two")) == 2
    expect four.count(name => send(name, "look\n").contains("type resume")) == 2
  })
}

test "an excusal that races the last search brings one dawn, and costs no jar" with scenarios {
  with_server(() => {
    _ = start_week(four)
    for seat in 0..3 { _ = lead_to_jar(four, four[seat], fresh_word(1, seat)) }
    lines = ["search {secret_of("Di").1}\n", "excuse Ann\n", "excuse Ann\n", "excuse Ann\n"]
    _ = read_by(four, "Di", "whisper owl")
    replies = simulate(only: [], () => tasks.map_index(4, seat => send(four[seat], lines[seat])))
    for seat, name in four {
      heard = replies[seat] + receive(name)
      expect heard.count("--- What happened") == 1
      expect between(heard, "(2 of 7) ===\n", "\n").replace(" (excused)", "")
        == "Jars: Ann 3, Bo 3, Cy 3, Di 3"
    }
  })
}
