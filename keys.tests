test "a block's plain keys end at the first of any other kind" {
  at = each(0, 7, block_size - 1)
  for key in 0..256 {
    var block = [u8('a'); block_size]
    block[at] = u8(key)
    expect plain_count(block) == if 32 <= key <= 126 { block_size } else { at }
  }
}
