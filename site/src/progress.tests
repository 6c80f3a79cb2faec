import test_tabs { css, open_tab }
import ./playing { choose, enter_town, freeze_at }

with test_tabs

test "the best stars are kept, through a worse try and a reload" {
  tab = enter_town()
  expect tab.texts(css(".score span")) == ["0 of 12 delivered", "0 of 36 stars"]
  choose(tab, "A hexagonal table")
  freeze_at(tab, 300)
  freeze_at(tab, 60)
  tab.reload()
  tab.click("Enter the town")
  expect tab.texts(css(".score span")) == ["1 of 12 delivered", "3 of 36 stars"]
  expect tab.is_visible("A hexagonal table, 3 stars") and tab.is_visible("An oval rug, 0 stars")
}

test "two tabs add to the same town" {
  first = enter_town()
  second = enter_town()
  choose(first, "A hexagonal table")
  choose(second, "A pair of wheels")
  freeze_at(first, 300)
  freeze_at(second, 285)
  first.click("Next request")
  expect first.texts(css(".score span")) == ["2 of 12 delivered", "6 of 36 stars"]
  expect first.texts(css("h2")) == ["A sheep pen"]
}

test "a saved ledger that can't be read gives an empty town" {
  tab = open_tab("/")
  tab.store(
    :local,
    "ledger",
    `{"keepsakes":[{"client":{"citizen":"rug"},"verdict":"miscounted","tick":9000}]}`,
  )
  tab.reload()
  tab.click("Enter the town")
  expect tab.texts(css(".score span")) == ["0 of 12 delivered", "0 of 36 stars"]
}

test "the game goes on if the browser won't save" {
  tab = enter_town()
  tab.set_storage_full(true)
  choose(tab, "A hexagonal table")
  freeze_at(tab, 300)
  tab.click("Next request")
  expect tab.texts(css(".score span")) == ["1 of 12 delivered", "3 of 36 stars"]
}
