// How many pixels a line of 14-pixel text takes. The viewer chooses the font, so these are all
// estimates. There are three, because the more that's known of a text, the closer one can be:
// - A number has only digits and marks, which are alike in all the fonts that a picture asks for.
// - A dot's label is bold, and in our own words. It has to fit between other things, so its
//   estimate is only a little over.
// - A name comes from the file, and may be in any script. Its estimate is well over, which at worst
//   wraps it early.
import unicode

const digit_tenths = 78

// A comma or a point is half as wide as a digit.
pub fn of_number(number: Str) -> Int {
  marks = number.count(",") + number.count(".")
  (digit_tenths * number.char_count() - digit_tenths / 2 * marks).ceil_div(10)
}

pub fn of_dot_label(label: Str) -> F64 {
  label.char_list().sum(character => match character {
    ' ' | '.' | ',' | ':' | 'i' | 'l' | 'r' | 't' => 4.5
    '0'..='9' => F64(digit_tenths) / 10.0
    else => 9.0
  })
}

// An accent takes no room of its own.
pub fn of_name(name: Str) -> F64 {
  var pixels = 0.0
  for character in unicode.nfd(name).chars {
    pixels += match character {
      ' ' => 5.0
      'm' | 'w' | 'M' | 'W' | '@' | '%' => 15.0
      'a'..='z' | 'ı' | '0'..='9' => 9.0
      '!'..='~' => 12.0
      '\u{300}'..='\u{36f}' => 0.0
      else => 20.0
    }
  }

  pixels
}
