import ./samples { sample_places }

test "a report says which moves weren't made, and who was excused" {
  idle = Report {
    colleague: none,
    whispered: none,
    known_words: [],
    searched: none,
    found: false,
    jars: 3,
  }

  reports: List<Report> = [
    Report { ..idle, colleague: 2, whispered: ["owl"] },
    idle,
    Report { ..idle, colleague: 0, searched: 4, found: true },
  ]
  expect night_report(1, reports, sample_places, ["Ann", "Bo", "Cy"]) == """

    --- What happened on Monday night ---
    Ann whispered "owl" to Cy.
      Cy searched the ice house, and found the jar.
    Bo was excused.
    Cy whispered nothing to Ann.
      Ann stayed in.
    """
}
