// Counts writers and blocks. The overflow has a function of its own, so that proved.stet can name
// it as an exception to its claim that no call panics.

pub fn one_more(count: Size) -> Size {
  claim result == count + 1

  Size.of(count + 1) else overflow(count)
}

pub fn overflow(count: Size) -> never {
  require count >= 1 << 48

  panic("a count can't go past {count}")
}
