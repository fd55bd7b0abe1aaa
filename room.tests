test "a collection that's emptied item by item shrinks each time that a quarter is left" {
  var room = Room.new(), shrunk_at = List<Int>()
  for size in reverse 0..1000 {
    if room.should_shrink(size + 1, size) { shrunk_at.push(size) }
  }

  expect shrunk_at == [250, 62, 15, 3]
}

test "one that loses and regains an item shrinks at most once" {
  size = each(0..70)
  var room = Room.new(), times = 0
  expect not room.should_shrink(100, 99)
  for _ in 0..10 { times += Int(room.should_shrink(size + 1, size)) }
  expect times == Int(size <= 25)
}
