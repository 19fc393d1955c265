import ./day { FlightId }

// Each digit is a minute of that flight's late arrival, from the bottom up.
fn ledger_of(digits: Str) -> Ledger {
  var ledger = Ledger()
  for digit in digits.bytes {
    ledger.add(Share { cause: :late_arrival(FlightId(Int(digit - '0'))), minutes: 1 })
  }

  ledger
}

test "neighboring minutes with one cause are one share" {
  expect ledger_of("11121").shares.map(share => share.minutes) == [3, 1, 1]
  expect ledger_of("11121").by_cause().values() == [4, 1]
}

test "a slice has the same minutes as that part of the stack" {
  digits = "1112331"
  low = each(0..8)
  high = each(0..8)
  if low <= high {
    expect ledger_of(digits).slice(low, high) == ledger_of(digits[low..high])
  }
}

test "slack absorbs the bottom" { expect ledger_of("11122").top(3) == ledger_of("122") }

test "a split matches each minute once, from the bottom up" {
  expect ledger_of("112213").split(ledger_of("42111")) == (ledger_of("1121"), ledger_of("23"))
}
