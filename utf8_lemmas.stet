// Quoting and unquoting only add and drop ASCII, which never breaks up a character.

pub proof fn cut_before_ascii(front: [u8], back: [u8]) {
  require is_utf8(front + back), back.size > 0, back[0] < 128
  claim is_utf8(front) and is_utf8(back) and is_utf8(back[1..])
}

pub proof fn join_around_ascii(front: [u8], middle: [u8], back: [u8]) {
  require is_utf8(front), is_utf8(back), every byte in middle { byte < 128 }
  claim is_utf8(front + middle) and is_utf8(front + middle + back)
}
