// Fills the built server with Chinese titles that have no authors and a stock start and end. The
// last records are copies of the first, each with one typo, and every one has to be suggested.
import random
import ./client { NewRecord, add_records, call, expect_items, key }

const record_count = 100_000
const copy_count = 900
const first_copy = record_count - copy_count

fn drawn_char(edit rng: random.Rng) -> Text {
  "{Char.of(u32(0x4e00 + rng.below(3_000))) else panic("these are all characters")}"
}

fn title_chars(id: Int) -> List<Text> {
  var rng = random.new(u64(id))
  subject = List.filled_by(8 + rng.below(15), _ => drawn_char(edit rng))
  "基于深度学习的{subject.join("")}研究".char_list().map(char => "{char}")
}

fn misspelled(id: Int) -> List<Text> {
  var chars = title_chars(id - first_copy), rng = random.new(u64(id))
  at = rng.below(chars.size)
  match id % 3 {
    0 => chars[at] = drawn_char(edit rng)
    1 => _ = chars.remove(at)
    else => chars.insert(at, drawn_char(edit rng))
  }

  chars
}

fn main() {
  server = client.start()
  api = client.log_in()
  add_records(api, 0, record_count, id => {
    chars = if id < first_copy { title_chars(id) } else { misspelled(id) }
    NewRecord { key: key(id), title: chars.join("") }
  })

  page = call(api, "GET", "/draft/suggestions?from={first_copy}&limit=1000")
  expect_items(page, copy_count)
  for at, item in page.at("items").items().list() {
    best = item.at("matches").item(0).at("record").at("key").text()
    if best != key(at) { panic("a copy wasn't suggested with its original") }
  }

  client.stop(server)
}
