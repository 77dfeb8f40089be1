test isolated {
  "Chapel of Ḥatḥor, 2"        => "Chapel of Ḥatḥor, 2"
  "البئر"                      => "\u{2068}البئر\u{2069}"
  "Room ٣"                     => "\u{2068}Room ٣\u{2069}"
  "a\u{202e}b"                 => "\u{2068}a\u{202e}b\u{2069}"
  "a\u{2069}\u{202e}b\u{2067}" => "\u{2068}a\u{202e}b\u{2069}"
  "a\u{2029}البئر"             => "\u{2068}a البئر\u{2069}"
}

test isolated_line {
  "room A", "Side room A"     => "room A"
  "KV5 (2)", "(غرفة) KV5 (2)" => "\u{2068}\u{200f}KV5 (2)\u{2069}"
  "البئر 2", "Shaft البئر 2"  => "\u{2068}\u{200e}البئر 2\u{2069}"
}
