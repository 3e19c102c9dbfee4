// Each climb's low and high, where a swing of 3 counts.
fn climbs_in(picture: Str) -> Text {
  find_climbs(picture.bytes.map(digit => i128(digit - '0')), 3)
    .map(climb => "{climb.low}..{climb.high}")
    .join(" ")
}

test climbs_in {
  "0"        => ""
  "0202120"  => ""
  "9630"     => ""
  "03"       => "0..1"
  "5214"     => "2..3"
  // A dip of less than the margin is part of the climb, unless no new high follows it.
  "05364"    => "0..3"
  "05251"    => "0..1 2..3"
  // The next low counts from when the last climb was over.
  "09647"    => "0..1 3..4"
  // Of equal lows it takes the last, and of equal highs the first.
  "01003232" => "3..4"
}
