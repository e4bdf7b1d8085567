test "sizes may come in any order" { expect Sizes.parse("512, 32,128").bytes == [32, 128, 512] }

test "a size is a whole number above 0, and is listed once" {
  expect Sizes.parse(
    each("", "0", "-8", "8,", "8k", "1.5", "9223372036854775808")
  ) fails :not_a_size
  expect Sizes.parse("8,16,8") fails :repeated
}

test "the proper pool is the smallest that fits" {
  sizes = Sizes.parse("32,128")
  expect sizes.proper_pool(each(0, 1, 32)) == 0
  expect sizes.proper_pool(each(33, 128)) == 1
  expect sizes.proper_pool(129) is none
}

test "bytes add up, even past 64 bits" {
  expect Sizes.parse("32,128").total_bytes([3, 2]) == 352
  expect Sizes.parse("9223372036854775807").total_bytes([4]).text() == "36893488147419103228"
}
