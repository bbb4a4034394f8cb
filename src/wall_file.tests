import ./fixtures { sample_entry }

test "a file with any bit changed, or cut short anywhere, is damaged" {
  whole = encode(sample_entry())
  for at in 0..whole.size {
    expect decode(whole[..at]) is none
    for bit in 0..8 {
      var changed = copy whole
      changed[at] ^= u8(1 << bit)
      expect decode(changed) is none
    }
  }
}
