expect decode("00000000000000200 bd22ae65\n".repeat(2)) == 200

test "a write leaves the old count or the new, wherever it stops" (was: Size, now: Size) {
  (earlier, later) = (encode(was), encode(now))
  expect decode(later) == now and later.size == earlier.size
  for at in 0..later.size {
    left = decode(concat([later[..at], earlier[at..]]))
    expect left == was or left == now
  }
}

test "a count that's cut or garbled isn't read as another" (versions: Size, byte: u8) {
  whole = encode(versions)
  for at in 0..whole.size {
    var garbled = copy whole
    garbled[at] = byte
    for left in [decode(garbled), decode(whole[..at])] { expect left is none or left == versions }
  }
}
