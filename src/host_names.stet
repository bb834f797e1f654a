// Spells a host such as münchen.de as DNS does, so that it has one pace however it's written.
import unicode

const max_label_bytes = 63  // This is DNS's limit.
const name_bytes = ascii_set_where(c => c.is_letter() or c.is_digit() or c is '-' | '_' | '.')

// Returns none if the name can't be a host's.
pub fn to_ascii(name: Str) -> Text? {
  var labels = List<Text>()
  for label in (try folded(name)).replace("。", ".").split('.') {
    if label.char_count() > max_label_bytes { return none }
    labels.push(if label.is_ascii() { copy label } else { "xn--" + punycode(label) })
  }

  // Normalizing can make punctuation, as when ℀ becomes a/c.
  ascii = labels.join(".")
  if ascii.skip(0, name_bytes) == ascii.size { ascii } else { none }
}

// Maps a name's characters as browsers do (Unicode's UTS #46).
fn folded(name: Str) -> Text? {
  var mapped = ""
  for c in unicode.nfkd(name).chars {
    match c {
      // Folding or dropping these would give someone else's name. The last two are joiners.
      'ß' | 'ς' | '\u{200c}' | '\u{200d}' => mapped.push_char(c)
      // These are the marks and overrides of a text's direction.
      '\u{61c}' | '\u{200e}' | '\u{200f}' | '\u{202a}'..='\u{202e}' | '\u{2066}'..='\u{2069}' =>
        return none
      else => if not unicode.is_default_ignorable(c) { mapped.add(unicode.fold_full("{c}")) }
    }
  }

  unicode.nfkc(mapped)
}

// The encoder of RFC 3492, section 6.3, with the parameters of its section 5.
fn punycode(label: Str) -> Text {
  codes = label.char_list().map(c => Int(c))
  var encoded = ""
  for c in label.chars {
    if Int(c) < 128 { encoded.push_char(c) }
  }

  ascii_count = encoded.size
  if ascii_count > 0 { encoded.push('-') }

  var done = ascii_count, lowest = 128, delta = 0, bias = 72
  while codes.filter(code => code >= lowest).min() is some(next) {
    delta += (next - lowest) * (done + 1)
    for code in codes {
      if code < next { delta += 1 }
      if code == next {
        encoded.add(digits_of(delta, bias))
        bias = adapted_bias(delta, done + 1, is_first: done == ascii_count)
        delta = 0
        done += 1
      }
    }

    delta += 1
    lowest = next + 1
  }

  encoded
}

fn digits_of(delta: Int, bias: Int) -> Text {
  digits = "abcdefghijklmnopqrstuvwxyz0123456789"
  var text = "", rest = delta
  loop {
    threshold = (36 * (text.size + 1) - bias).clamp(1, 26)
    if rest < threshold { break }
    text.push(digits[threshold + (rest - threshold) % (36 - threshold)])
    rest = (rest - threshold) / (36 - threshold)
  }

  text.push(digits[rest])
  text
}

fn adapted_bias(delta: Int, count: Int, is_first: Bool) -> Int {
  var scaled = delta / if is_first { 700 } else { 2 }, bias = 0
  scaled += scaled / count
  while scaled > 35 * 26 / 2 {
    scaled /= 35
    bias += 36
  }

  bias + 36 * scaled / (scaled + 38)
}
