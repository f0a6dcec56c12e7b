import ./samples { sample_places }

test "a report says which moves weren't made, and who was excused" {
  idle = Report {
    colleague: none,
    whispered: none,
    known_words: [],
    searched: none,
    found: false,
    jars: 3,
  }

  reports: List<Report> = [
    Report { ..idle, colleague: 2, whispered: ["owl"] },
    idle,
    Report { ..idle, colleague: 0, searched: 4, found: true },
  ]
  expect night_report(1, reports, sample_places, ["Ann", "Bo", "Cy"]) == """

    --- What happened on Monday night ---
    Ann whispered "owl" to Cy.
      Cy searched the ice house, and found the jar.
    Bo was excused.
    Cy whispered nothing to Ann.
      Ann stayed in.
    """
}

test "a briefing marks each line that tells a secret, with how long it's kept" {
  shop = Shopfront { jars: 3, standing: :playing, can_whisper: false, can_search: false }
  street = Street { night: 4, places: sample_places, shopfronts: List.filled(3, shop) }
  view = View {
    colleague: 1,
    colleagues_jar: 0,
    whispered: ["owl"],
    guide: 2,
    heard: ["cold"],
    searched: 4,
    is_let_off_whispering: false,
    is_let_off_searching: false,
  }

  expect briefing(street, 0, view, ["Ann", "Bo", "Cy"]).filter(line => line.secrecy != :open) == [
    Line { text: "Only you know that Bo's jar is in the bell loft.", secrecy: :for_good },
    Line { text: `You whisper to Bo: "owl"`, secrecy: :until_dawn(4) },
    Line { text: `Cy whispers to you: "cold"`, secrecy: :until_dawn(4) },
    Line { text: "You are searching the ice house.", secrecy: :until_dawn(4) },
  ]
}
