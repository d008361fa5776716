// What the commands tell a person about a store.
import unicode
import ./catalog { Catalog }

pub fn contents(catalog: Catalog) -> Text {
  var rows = List<List<Text>>()
  for name, table in catalog.tables {
    rows.push(["table", name, table.record_count.with_noun("record", "records")])
  }

  unicode.format_table(rows, [])
}
