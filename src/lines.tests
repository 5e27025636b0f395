import ./model { percentages_by_rank }

fn shown(count: Int) -> Entry {
  Entry { is_shown: true, range: Range { low: count, high: count } }
}

fn blank(low: Int, high: Int) -> Entry { Entry { is_shown: false, range: Range { low, high } } }

fn percentages(entries: [Entry], total: Entry) -> List<Int?> {
  Line { entries, total: total.range }.percentages()
}

test "a blank has no percentage, and a zero that's shown has 0" {
  expect percentages([shown(0), shown(7)], shown(7)) == [0, 100]
  expect percentages([blank(0, 10), shown(40), shown(0), blank(0, 10)], shown(50))
    == [none, 80, 0, none]
}

test "a line whose total is 0, or could be, has no percentages" {
  expect percentages([], shown(0)) == []
  expect percentages([shown(0), shown(0)], shown(0)) == [none, none]
  expect percentages([shown(0), blank(0, 9)], blank(0, 9)) == [none, none]
  expect percentages([shown(0), blank(1, 9)], blank(1, 9)) == [0, none]
}

test "a share isn't rounded by the hidden counts beside it" {
  // By the true counts, 77 would say that the first blank is 4.
  expect List
      .filled_by(14, at => at)
      .filter(hidden => { percentages_by_rank([hidden, 42, 13 - hidden])[1] == 77 })
    == [4]

  expect percentages([blank(0, 13), shown(42), blank(0, 13)], shown(55)) == [none, 76, none]
}

test "a share is rounded as every count in the blanks' ranges would round it" {
  expect percentages([blank(0, 4), shown(503), blank(493, 497)], shown(1_000)) == [none, 50, none]
  expect percentages([blank(3, 4), shown(505), blank(491, 492)], shown(1_000)) == [none, 51, none]
}

test "beside a blank total, a percentage is only given if it fits the total's whole range" {
  expect percentages([blank(0, 22), shown(30)], blank(30, 52)) == [none, none]
  expect percentages([blank(0, 4), shown(900), shown(100)], blank(1_000, 1_004)) == [none, 90, 10]

  // Of 9,000, the 8,010 is exactly 89 percent, and can't be rounded up to 90.
  expect percentages([blank(890, 989), shown(8_010)], blank(8_900, 8_999)) == [none, 90]
  expect percentages([blank(890, 990), shown(8_010)], blank(8_900, 9_000)) == [none, none]
}
