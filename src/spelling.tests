// If one of these changes, so may the id that a reworded card gets.
test loose {
  "Schrödinger’s  CAT"      => "schrodinger's cat"
  "**[[Krebs]]**–`cycle`"   => "krebs cycle"
  "“read_csv”"              => "readcsv"
  "$E=mc²$"                 => "e = mc2"
  "ribo\u{ad}some (large)." => "ribosome (large)."
}

test spaced {
  "read_csv"       => "read csv"
  "_read_csv_ now" => "_read csv_ now"
  "a _ b"          => "a _ b"
}
