fn verdict_of(reports: [(Source, Sighting)]) -> Verdict? {
  var votes = Votes {}
  for report in reports { votes.add(report.0, report.1, 1) }
  votes.verdict()
}

test "one attendant outranks several drivers, whichever way they differ" {
  expect verdict_of([(:driver, :space), (:attendant, :full), (:driver, :space)])
    == (Verdict { sighting: :full, source: :attendant })
  expect verdict_of([(:driver, :full), (:attendant, :space), (:driver, :full)])
    == (Verdict { sighting: :space, source: :attendant })
}

test "among equals the majority wins, and a tie counts as full" {
  source = each(Source.driver, Source.attendant)
  expect verdict_of([(source, :space), (source, :full), (source, :space)])?.sighting == :space
  expect verdict_of([(source, :space), (source, :full)])?.sighting == :full
}

expect verdict_of([]) is none
