test share_out {
  30_00, [100_00, 50_00]    => [20_00, 10_00]
  30_00, [100_00, 40_00]    => [21_43, 8_57]
  30_00, [40_00, 100_00]    => [8_57, 21_43]
  100_00, [60_00, 0, 40_00] => [60_00, 0, 40_00]
  0, [1, 1]                 => [0, 0]
  0, []                     => []
}

test "no cent is made or lost where rounding each share to the nearest would" {
  expect share_out(10_00, [50_00, 50_00, 50_00]) == [3_34, 3_33, 3_33]
  expect share_out(20_00, [50_00, 50_00, 50_00]) == [6_67, 6_67, 6_66]
  expect share_out(1, [0, 7, 7]) == [0, 1, 0]
}

test "the odd cents don't pile up on one lot, where they could be more than its bid" {
  expect share_out(4, [1, 1, 1, 1, 1]) == [1, 1, 1, 1, 0]
  expect share_out(100_01, [100_00, 1, 1]) == [99_99, 1, 1]
}

test "the largest prices are shared exactly" {
  most = 999_999_999_999
  expect share_out(2 * most - 2, [most, most - 1]) == [most - 1, most - 1]
}
