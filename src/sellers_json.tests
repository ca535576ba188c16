fn read_json(entries: Str) -> Reading {
  doc = json.parse("[{entries}]")
  read_entries(doc.root().items().list())
}

const good = `{"seller_id":"7","seller_type":"PUBLISHER","domain":"news.example"}`

test "untidy spellings of an entry are one declaration" {
  untidy = `{"name":"News","seller_id":7,"seller_type":" publisher","domain":"News.example "}`
  holder = Holder { domain: Domain("news.example"), seller_type: :publisher }
  expect read_json("{good},{untidy}")
    == Reading { declarations: Set.of([Declaration { account: AccountId("7"), holder }]) }
}

const flawed_entries: List<(Text, Flaw)> = [
  ("null", :bad_seller_id),
  (`{"seller_id":"a b","seller_type":"BOTH","domain":"a.example"}`, :bad_seller_id),
  (`{"seller_id":"1","seller_type":"AGENT","domain":"a.example"}`, :bad_seller_type),
  (`{"seller_id":"1","seller_type":"BOTH","is_confidential":1}`, :bad_domain),
  (`{"seller_id":"1","seller_type":"BOTH","domain":"a.example/b"}`, :bad_domain),
]

test "an entry with a flaw is reported by number, and declares nothing" {
  (entry, reason) = flawed_entries[each(0..flawed_entries.size)]
  reading = read_json("{good},{entry}")
  expect reading.declarations == read_json(good).declarations
  expect reading.unreadable == [UnreadableEntry { entry: 2, reason }]
}
