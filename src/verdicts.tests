import ./significance { Quantity }
import ./totals { Sum, Total }

// Two of these have a combined margin of 10.
fn known(value: Sum) -> Reading {
  :known(Quantity { estimate: Total { value, squared_margin: 50 } })
}

test "a watch takes the directions that it names" {
  expect judge(:count_rising, known(111), known(100)) is :lead(_)
  expect judge(:count_rising, known(89), known(100)) is :other_direction(_)
  expect judge(:count_falling, known(89), known(100)) is :lead(_)
  expect judge(:count_falling, known(111), known(100)) is :other_direction(_)
  expect judge(:count_change, known(each(89, 111)), known(100)) is :lead(_)
}

test "no watch takes a difference within the margin" {
  expect judge(each(Watch.all), known(each(90, 100, 110)), known(100)) is :within_margin(_)
}

test "a side without a total is named, and isn't taken for zero" {
  expect judge(:count_change, :unknown(:zero_base), known(100)) is :no_beat_total(_)
  expect judge(:count_change, known(100), :unknown(:zero_base)) is :no_reference_total(_)
}
