// Counts writers and blocks. An overflow here is the only panic that proved.stet allows this
// package.

pub fn one_more(count: Size) -> Size {
  claim result == count + 1

  Size.of(count + 1) else overflow(count)
}

pub fn overflow(count: Size) -> never {
  require count >= 1 << 48

  panic("a count can't go past {count}")
}
