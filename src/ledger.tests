fn behind(budget: Int) -> Ledger {
  var ledger = Ledger()
  for _ in 0..batch_size { expect ledger.end_step(budget) == budget }
  ledger
}

test "edits are upkeep until they cost three steps, and not at all once they cost six" {
  var ledger = behind(100)
  cause = ledger.this_frame
  left_over = List.filled_by(8, _ => {
    ledger.charge(cause, 100)
    ledger.end_step(100)
  })

  expect left_over == [0, 0, 0, 200, 200, 200, 100, 100]
}

test "steady edits are still upkeep once the causes have come round again" {
  var ledger = behind(100)
  for _ in 0..140_000 {
    ledger.charge(ledger.this_frame, 99)
    expect ledger.end_step(100) == 1
  }
}
