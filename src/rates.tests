import ./samples { day }

test "the latest table that has begun applies, and only to its own country" {
  var tables: RateTables = store.Table()
  tables.put(("CH", day(0)), Rates { default: 35, reduced: Map() })
  tables.put(("US", day(20)), Rates { default: 25, reduced: Map() })
  tables.put(("US", day(10)), Rates { default: 30, reduced: Map() })
  tables.put(("ZA", day(0)), Rates { default: 20, reduced: Map() })

  expect rates_on(tables, "US", day(9)) is none
  expect rates_on(tables, "US", day(each(10, 19)))?.default == 30
  expect rates_on(tables, "US", day(each(20, 9_000)))?.default == 25
}
