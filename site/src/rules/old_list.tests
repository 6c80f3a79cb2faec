test "an old list reads back as it was saved" (keepsakes: List<Entry>) {
  expect read_old_list(json.encode(OldList { keepsakes }))?.keepsakes == keepsakes
}

test "an entry that can't be read hides no other, and is set aside as it was" {
  table_entry = `{"client":{"citizen":"table"},"tick":300,"verdict":{"scored":100}}`
  odd = each(
    `{"client":{"citizen":"rug"},"tick":9000,"verdict":"miscounted"}`,
    `{"client":{"citizen":"rug"},"tick":-1,"verdict":"miscounted"}`,
    `{"client":{"citizen":"gazebo"},"tick":9,"verdict":"miscounted"}`,
    `{"client":{"traveler":0},"tick":9,"verdict":"miscounted"}`,
    `{"tick":1e999,"tick":2}`,
    `null`,
    `[[]]`,
  )
  old_list = read_old_list("\{\"keepsakes\":[{odd},{table_entry},{odd}]\}") else panic("not read")
  expect old_list.keepsakes.map(kept => kept.tick) == [300]
  saved = json.encode(old_list)
  expect saved == "\{\"keepsakes\":[{table_entry}],\"unreadable\":[{odd},{odd}]\}"
  expect read_old_list(saved).map(again => json.encode(again)) == saved
}

test "an entry that another version set aside comes back if it can be read" {
  saved = `{"unreadable":[{"client":{"traveler":3},"tick":9,"verdict":"miscounted"}]}`
  expect read_old_list(saved)?.keepsakes.size == 1
}

type Name = keepsakes | unreadable | other

// Every kind of value, and some that a reader may choke on.
const junk: List<Text> = [
  "5",
  "1e999",
  "null",
  "true",
  `"torn"`,
  `"\ud800"`,
  `{}`,
  `{"a":1,"a":2}`,
  "[]",
  "[5,[]]",
  "[".repeat(200) + "]".repeat(200),
]

fn junk_members(choices: [(Name, u8)]) -> List<Text> {
  choices.map(((name, i)) => "\"{name.name}\":{junk[Int(i) % junk.size]}")
}

test "every good entry in a list is read, whatever stands beside the list" (
  entries: List<Entry>,
  before: List<(Name, u8)>,
  after: List<(Name, u8)>,
) {
  list = "\"{each("keepsakes", "unreadable")}\":{json.encode(entries)}"
  members = junk_members(before) + [list] + junk_members(after)
  expect read_old_list("\{{members.join(",")}\}")?.keepsakes == entries
}
