import ./significance { Quantity }
import ./totals { Sum, Total }

// Two of these have a combined margin of 10.
fn known(value: Sum) -> Reading {
  :known(Quantity { estimate: Total { value, squared_margin: 50 } })
}

test "a watch takes the directions that it names" {
  expect judge(:count_rising, Terms {}, known(111), known(100)) is :lead(_)
  expect judge(:count_rising, Terms {}, known(89), known(100)) is :other_direction(_)
  expect judge(:count_falling, Terms {}, known(89), known(100)) is :lead(_)
  expect judge(:count_falling, Terms {}, known(111), known(100)) is :other_direction(_)
  expect judge(:count_change, Terms {}, known(each(89, 111)), known(100)) is :lead(_)
}

test "no watch takes a difference within the margin, whatever its terms" (terms: Terms) {
  expect judge(each(Watch.all), terms, known(each(90, 100, 110)), known(100)) is :within_margin(_)
}

test "a side without a total is named, and isn't taken for zero" {
  expect judge(:count_change, Terms {}, :unknown(:zero_base), known(100)) is :no_beat_total(_)
  expect judge(:count_change, Terms {}, known(100), :unknown(:zero_base)) is :no_reference_total(_)
}

test "the reasons for no lead come in order" {
  strict = Terms { confidence: 99, at_least: 20 }
  expect judge(:count_rising, strict, known(89), known(100)) is :other_direction(_)
  expect judge(:count_rising, strict, known(115), known(100)) is :below_confidence(_)
  expect judge(:count_rising, strict, known(119), known(100)) is :too_small(_)
  expect judge(:count_rising, strict, known(120), known(100)) is :lead(_)
}
