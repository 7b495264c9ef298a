fn bout_of(clashes: [(Card, Card)]) -> Bout {
  var bout = Bout()
  for (you, rival) in clashes { bout.record(Both { you, rival }) }
  bout
}

// Adds clashes in which nothing happens, up to the bout's full length.
fn full_bout_of(clashes: [(Card, Card)]) -> Bout {
  bout_of(clashes + List.filled(8 - clashes.size, (Card.trip, Card.trip)))
}

test "whoever is ahead after eight clashes wins, and the loser takes a bruise" {
  bout = full_bout_of([(:nudge, :strut), (:trip, :strut)])
  expect bout.verdict() == :win(:you)
  expect bout.total_hearts(:you) == 6 and bout.total_hearts(:rival) == 3
  expect Verdict.win(:you).bruises(:rival) == 1 and Verdict.win(:you).bruises(:you) == 0
}

test "a lead of seven paces ends the bout at once, with two bruises" {
  expect bout_of([(:charge, :trip), (:bruise, :nudge)]).verdict() is none
  expect bout_of([(:charge, :trip), (:bruise, :barge)]).verdict() == :rout(:rival)
  expect Verdict.rout(:rival).bruises(:you) == 2
}

test "a level bout is a draw, whoever displayed better" {
  bout = full_bout_of([(:ram, :barge), (:strut, :barge), (:flare, :strut)])
  expect bout.verdict() == :draw
  expect bout.total_hearts(:you) == 6 and bout.total_hearts(:rival) == 3
}

test "the hearts for a win wait until the bout is over" {
  expect bout_of([(:charge, :strut)]).total_hearts(:you) == 0
}

test "either side can win by a single pace, or rout the other on the last clash" {
  quiet = List.filled(6, (Card.trip, Card.trip))
  expect full_bout_of([(:bruise, :nudge)]).verdict() == :win(:rival)
  expect full_bout_of([(:hook, :bruise), (:hook, :bruise)]).verdict() == :win(:you)
  expect bout_of(quiet + [(:hook, :bruise), (:charge, :bruise)]).verdict() == :rout(:you)
  expect bout_of(quiet + [(:bruise, :hook), (:bruise, :charge)]).verdict() == :rout(:rival)
}
