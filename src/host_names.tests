// The expected names are from Python's encoder.
test "international names become ASCII" {
  expect to_ascii("MÜNCHEN.de") == "xn--mnchen-3ya.de"
  expect to_ascii("münchen.de") == "xn--mnchen-3ya.de"
  expect to_ascii("пример.рф") == "xn--e1afmkfd.xn--p1ai"
  expect to_ascii("例え。テスト") == "xn--r8jz45g.xn--zckzah"
  expect to_ascii("他们为什么不说中文.cn") == "xn--ihqwcrb4cv8a8dqg056pqjye.cn"
  expect to_ascii("3年b組金八先生.jp") == "xn--3b-ww4c5e180e575a65lsy2b.jp"
  expect to_ascii("ａ.example") == "a.example"
}

// The expected names are from Node's URL.
test "a name is read as a browser reads it" {
  expect to_ascii(each("example.com\u{200b}", "exam\u{ad}ple.com")) == "example.com"
  expect to_ascii("☕\u{fe0f}.example") == "xn--53h.example"
  expect to_ascii("İ.example") == "xn--i-9bb.example"
  expect to_ascii("faß.de") == "xn--fa-hia.de"
  expect to_ascii("βόλος.gr") == "xn--nxasmm1c.gr"
  expect to_ascii("نامه\u{200c}ای.ir") == "xn--mgba3gch31f060k.ir"
}

test "a name that DNS can't hold is refused" {
  expect to_ascii(each("ü b.de", "℀.de", "a.de\u{200e}", "ü".repeat(64))) is none
}

test "any name is refused or ASCII" (name: Text) {
  if to_ascii(name) is some(ascii) { expect ascii.is_ascii() }
}

test "however a character is encoded, it names the same host" {
  for code in 0x80..0x20000 {
    c = Char.of(u32(code)) else continue
    expect to_ascii("a{c}b") == to_ascii(unicode.nfkd("a{c}b"))
  }
}

test "a character that can't be seen never names another host, unless it's a joiner" {
  for code in 0x80..0xe1000 {
    c = Char.of(u32(code)) else continue
    if unicode.is_default_ignorable(c) and c is not '\u{200c}' | '\u{200d}' {
      expect (to_ascii("a{c}b") else "ab") == "ab"
    }
  }
}
