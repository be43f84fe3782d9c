test text_width {
  ""            => 0
  "a漢e\u{301}" => 4
  "\t👍🏽"        => 3
}
