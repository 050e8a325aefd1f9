// Names each private copy after its seller's identifier, whatever characters that has.
import codec
import sha256

const max_name_bytes = 255  // The most that common disks allow.

// Returns a name for each identifier. Many disks ignore case, and one seller's copy would replace
// another's there, so identifiers that differ only in case have their capitals escaped too.
pub fn for_ids(ids: [Text]) -> List<Text> {
  claim result.size == ids.size
  claim every index, id in ids { is_for(result[index], id) }
  claim every name in result { name.size <= max_name_bytes }

  var spellings = Map<Text, Int>()
  for id in ids { spellings.increment(id.lower_ascii()) }
  ids.map(id => name_for(id, keeps_capitals: spellings[id.lower_ascii()] == 1))
}

// The name is made from this identifier alone.
pub spec fn is_for(name: Text, id: Text) -> Bool {
  any keeps_capitals: Bool {
    name_for(id, keeps_capitals) returns _ and name == name_for(id, keeps_capitals)
  }
}

// A name that's too long is cut, and a hash keeps it apart from others. No uncut name has a ~.
fn name_for(id: Str, keeps_capitals: Bool) -> Text {
  name = "{escape(id, keeps_capitals)}.svg"
  if name.size <= max_name_bytes { return name }
  ending = "~{codec.hex(sha256.sha256(id))}.svg"
  name.first_bytes(max_name_bytes - ending.size) + ending
}

fn escape(id: Str, keeps_capitals: Bool) -> Text {
  var name = ""
  for byte in id.bytes {
    if byte is 'a'..='z' | '0'..='9' | '-' | '_' or (keeps_capitals and byte is 'A'..='Z') {
      name.push_char(Char(byte))
    } else {
      name.add("%{Int(byte).hex(2)}")
    }
  }

  name
}

expect for_ids(["S-17", "../x", "ş"]) == ["S-17.svg", "%2e%2e%2fx.svg", "%c5%9f.svg"]
expect for_ids(["Ab", "ab", "%41b"]) == ["%41b.svg", "ab.svg", "%2541b.svg"]

test "no two sellers share a file, even on a disk that ignores case" (words: List<Text>) {
  ids = Set.of(words + words.map(word => word.upper_ascii())).keys()
  expect Set.of(for_ids(ids).map(name => name.lower_ascii())).size == ids.size
}

test "long identifiers get files of their own that fit, even if only their ends differ" {
  start = each("a", "A", "ş").repeat(each(0..300))
  names = for_ids(["{start}x", "{start}X", "{start}y"])
  expect names.all(name => name.size <= 255 and name.ends_with(".svg"))
  expect Set.of(names.map(name => name.lower_ascii())).size == 3
}
