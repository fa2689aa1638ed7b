fn counting(size: Size) -> List<Token> { List.filled_by(size, i => Token(i)) }

test "a block moves just as it would by copy_items, and no other slot changes" {
  (from, to) = (each(0, 3, 8, 40), each(0, 1, 7, 33, 41))
  for count in 0..=99 {
    var moved = counting(140), copied = counting(140)
    move_tokens(edit moved, from, to, count)
    copied.copy_items(from, to, count)
    expect moved == copied
  }
}

test "a block that's long enough to read ahead moves just as it would by copy_items" {
  (from, to) = each((5, 0), (0, 5))
  var moved = counting(2 * band_size), copied = counting(2 * band_size)
  move_tokens(edit moved, from, to, band_size + 45)
  copied.copy_items(from, to, band_size + 45)
  expect moved == copied
}

test "a token is put in one slot or none, even at the end" {
  var tokens = counting(3)
  put_token(edit tokens, 0, 7, 0)
  put_token(edit tokens, 3, 8, 0)
  put_token(edit tokens, 1, 9, 1)
  expect tokens == [0, 9, 2]
  put_token(edit tokens, 2, 6, 1)
  expect tokens == [0, 9, 6]
}
