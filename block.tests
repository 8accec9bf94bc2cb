test "a number that's assigned and ported out counts once" {
  var block = Block.new()
  block.set(7, :assigned, true)
  block.set(7, :ported_out, true)
  expect block.contamination() == 1

  block.set(7, :assigned, false)
  expect block.contamination() == 1

  block.set(7, :ported_out, false)
  expect block.contamination() == 0
}

test "aging is counted apart from contamination" {
  var block = Block.new()
  block.set(99, :aging, true)
  block.set(100, :aging, true)
  block.set(100, :assigned, true)
  expect block.aging_count() == 2 and block.contamination() == 1
}

test "a number is spare until it has a status, and several statuses count once" {
  var block = Block.new()
  expect block.is_spare(999) and block.spare_count() == 1000

  block.set(999, each(Status.all), true)
  block.set(999, each(Status.all), true)
  expect not block.is_spare(999) and block.spare_count() == 999
}

test "a number's other statuses leave out the one that's asked about" {
  given = each(Status.all)
  asked = each(Status.all)
  var block = Block.new()
  block.set(7, given, true)
  expect block.has_other_status(7, asked) == (asked != given)
  expect not block.has_other_status(8, asked)
}

test "all thousand numbers are counted" {
  status = each(Status.all)
  var block = Block.new()
  for offset in 0..1000 {
    expect not block.has(offset, status)
    block.set(offset, status, true)
    counts = (block.contamination(), block.aging_count())
    expect counts == if status == :aging { (0, offset + 1) } else { (offset + 1, 0) }
  }
}
