import ./helpers { tally }

fn estimate_of_thousandths(orders: Int) -> Text {
  estimate([tally(orders, 1_000_000, 1_000_000_000)])
}

test estimate_of_thousandths {
  34          => "0.03"
  9960        => "10.0"
  1_530_440   => "1,530.4"
  99_999_940  => "99,999.9"
  99_999_960  => "100,000"
  250_000_700 => "250,001"
}
