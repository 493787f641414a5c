test "a question is only a repeat if all that its answer depends on is the same" {
  first = Question { kind: 1, present: machine.blank, found: Match {}, first_error: 0 }
  again = Question { ..first, first_error: 1 }
  (error, other_error) = (Shade { red: 0.5 }, Shade { blue: 0.5 })
  expect find_repeat(again, [first], [error, error]) == 0
  expect find_repeat(again, [first], [error, other_error]) is none
  for other in [
    Question { ..again, kind: 2 },
    Question { ..again, present: Placement { ..machine.blank, tile: 1 } },
    Question { ..again, found: Match { position: 3, cost: 1.0 } },
  ] {
    expect find_repeat(other, [first], [error, error]) is none
  }
}
