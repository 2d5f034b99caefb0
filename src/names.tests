import ./mistakes { Mistake }

test are_same_name {
  "left", "left"                                   => true
  "LEFT", "left"                                   => true
  "left", "right"                                  => false
  "1", "01"                                        => true
  "001", "1"                                       => true
  "0", "00"                                        => true
  "0", "1"                                         => false
  "10", "1"                                        => false
  "1A", "01A"                                      => false
  "01A", "1A"                                      => false
  "P1", "P01"                                      => false
  "+1", "1"                                        => false
  "1.0", "1"                                       => false
  "0123456789012345678901", "123456789012345678901" => true
  "123456789012345678902", "123456789012345678901" => false
}

fn names(word: Str) -> Text { expand_names(word).join(" ") }

test "a range counts numbers or letters, up or down" {
  expect names("Dock") == "Dock"
  expect names("08-11") == "08 09 10 11"
  expect names("P8-P10") == "P8 P9 P10"
  expect names("10-8") == "10 9 8"
  expect names("AA-AC") == "AA AB AC"
  expect names("c-a") == "c b a"
}

test "a range whose ends don't match is refused" {
  word = each("A-3", "A1-B3", "A-c", "AY-BB", "1-03", "A-", "-", "A-B-C", "É")
  expect expand_names(word) fails Mistake { .. }
}

test "a range is refused, or has names and runs from its first end to its last" {
  ends = ["0", "1", "9", "00", "09", "10", "A", "Z", "a", "z", "A0", "A9", "A10", "1A", "1Z", "AZ"]
  for first in ends {
    for last in ends {
      all = expand_names("{first}-{last}") catch _ { continue }
      expect all.first() == first and all.last() == last and Set.of(all).size == all.size
    }
  }
}
