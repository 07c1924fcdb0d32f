expect decode("00000000000000200 bd22ae65\n".repeat(2)) == Counts { versions: 200 }

// Only counts that take the same room are written over each other.
test "a write leaves the old count or the new, wherever it stops" (first: Counts, second: Counts) {
  has_parked = each(false, true)
  was = Counts { ..first, parkings: if has_parked { max(first.parkings, 1) } else { 0 } }
  now = Counts { ..second, parkings: if has_parked { max(second.parkings, 1) } else { 0 } }
  (earlier, later) = (encode(was), encode(now))
  expect decode(later) == now and later.size == earlier.size
  for at in 0..later.size {
    left = decode(concat([later[..at], earlier[at..]]))
    expect left == was or left == now
  }
}

test "a count that's cut or garbled isn't read as another" (drawn: Counts, byte: u8) {
  counts = each(drawn, Counts { ..drawn, parkings: 0 })
  whole = encode(counts)
  for at in 0..whole.size {
    var garbled = copy whole
    garbled[at] = byte
    for left in [decode(garbled), decode(whole[..at])] { expect left is none or left == counts }
  }
}
