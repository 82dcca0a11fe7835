fn followed(at: Size, before: Str, after: Str) -> Selection {
  var selection = Selection { at }
  selection.follow(before.bytes, after.bytes)
  selection
}

test followed {
  2, "abc", "bc"   => Selection { at: 1, is_lost: false }
  0, "abc", "acd"  => Selection { at: 0, is_lost: false }
  1, "abc", "acd"  => Selection { at: 1, is_lost: true }
  0, "a", ""       => Selection { at: 0, is_lost: true }
  3, "ab", "abcd"  => Selection { at: 3, is_lost: false }
  2, "aba", "abaa" => Selection { at: 2, is_lost: false }
  2, "aba", "ba"   => Selection { at: 1, is_lost: false }
  0, "aba", "ba"   => Selection { at: 0, is_lost: true }
}
