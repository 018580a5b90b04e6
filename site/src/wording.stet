// How times and places are written.

pub fn clock(seconds: Int) -> Text { "{seconds / 60}:{(seconds % 60).zero_pad(2)}" }

test clock {
  0    => "0:00"
  59   => "0:59"
  307  => "5:07"
  720  => "12:00"
  3667 => "61:07"
}

// Both times are in whole seconds, so the difference is the one that a reader would work out.
pub fn comparison(seconds: Int, left_alone: Int) -> Text {
  gap = if seconds < left_alone {
    "{left_alone - seconds} s sooner than"
  } else if seconds > left_alone {
    "{seconds - left_alone} s later than"
  } else {
    "The same as"
  }

  "{gap} left alone ({clock(left_alone)})"
}

test comparison {
  91, 104  => "13 s sooner than left alone (1:44)"
  61, 18   => "43 s later than left alone (0:18)"
  57, 57   => "The same as left alone (0:57)"
  500, 357 => "143 s later than left alone (5:57)"
}

pub fn ordinal(place: Int) -> Text { "{place}{ending(place / 10 % 10, place % 10)}" }

table ending(tens: Int, units: Int) -> Str {
  1 | _ => "th"
  _ | 1 => "st"
  _ | 2 => "nd"
  _ | 3 => "rd"
  _ | _ => "th"
}

test ordinal {
  1   => "1st"
  2   => "2nd"
  3   => "3rd"
  4   => "4th"
  11  => "11th"
  12  => "12th"
  13  => "13th"
  31  => "31st"
  102 => "102nd"
  113 => "113th"
  211 => "211th"
  280 => "280th"
}
