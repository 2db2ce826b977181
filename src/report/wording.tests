import ../units { one_mah }

test "a charge is rounded down or up to 0.1 mAh" {
  expect (mah_down(one_mah - 1), mah_down(one_mah)) == ("0.9", "1.0")
  expect (mah_up(one_mah), mah_up(one_mah + 1)) == ("1.0", "1.1")
}
