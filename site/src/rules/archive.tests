test "an archive reads back as it was saved" (keepsakes: List<Entry>) {
  expect read_archive(json.encode(Archive { keepsakes }))?.keepsakes == keepsakes
}

test "an entry that can't be read hides no other, and is set aside as it was" {
  table_entry = `{"client":{"citizen":"table"},"tick":300,"verdict":{"scored":100}}`
  odd = each(
    `{"client":{"citizen":"rug"},"tick":9000,"verdict":"miscounted"}`,
    `{"client":{"citizen":"rug"},"tick":-1,"verdict":"miscounted"}`,
    `{"client":{"citizen":"gazebo"},"tick":9,"verdict":"miscounted"}`,
    `{"client":{"traveler":0},"tick":9,"verdict":"miscounted"}`,
    `{"tick":1e999,"tick":2}`,
    `null`,
    `[[]]`,
  )
  archive = read_archive("\{\"keepsakes\":[{odd},{table_entry},{odd}]\}") else panic("not read")
  expect archive.keepsakes.map(kept => kept.tick) == [300]
  saved = json.encode(archive)
  expect saved == "\{\"keepsakes\":[{table_entry}],\"unreadable\":[{odd},{odd}]\}"
  expect read_archive(saved).map(again => json.encode(again)) == saved
}

test "an entry that another version set aside comes back if it can be read" {
  saved = `{"unreadable":[{"client":{"traveler":3},"tick":9,"verdict":"miscounted"}]}`
  expect read_archive(saved)?.keepsakes.size == 1
}
