// How times and places are written.

pub fn clock(seconds: Int) -> Text { "{seconds / 60}:{(seconds % 60).zero_pad(2)}" }

test clock {
  0    => "0:00"
  59   => "0:59"
  307  => "5:07"
  720  => "12:00"
  3667 => "61:07"
}

pub fn ordinal(place: Int) -> Text { "{place}{ending(place / 10 % 10, place % 10)}" }

table ending(tens: Int, units: Int) -> Str {
  1 | _ => "th"
  _ | 1 => "st"
  _ | 2 => "nd"
  _ | 3 => "rd"
  _ | _ => "th"
}

test ordinal {
  1   => "1st"
  2   => "2nd"
  3   => "3rd"
  4   => "4th"
  11  => "11th"
  12  => "12th"
  13  => "13th"
  31  => "31st"
  102 => "102nd"
  113 => "113th"
  211 => "211th"
  280 => "280th"
}
