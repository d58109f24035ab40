// A row for each heap of a wash.
import fields
import extra/data_table
import ./hunt { Hunt }
import ./loads { Load }
import ./words

pub data HeapRow {
  heap: Text,
  cuff: Int,
  heel: Int,
  toe: Int,
  pattern: Int,
  skipped: Text,
  time: Text,
}

pub HeapRow is fields.Fields

fn row_for(hunt: Hunt, load: Load) -> HeapRow {
  twins = hunt.heap.near_twins()
  skipped = hunt.skips().above_zero()
  HeapRow {
    heap: load.title,
    cuff: twins.cuff,
    heel: twins.heel,
    toe: twins.toe,
    pattern: twins.pattern,
    skipped: if skipped.is_empty() { "nothing" } else { words.plurals(skipped) },
    time: words.time(hunt.time()),
  }
}

// The order of the heaps is the story, so the table can't be sorted.
fn column(field: Str, label: Str, numeric: Bool = true) -> data_table.Column {
  data_table.column(field, label, sortable: false, numeric: numeric)
}

pub view HeapTable(hunts: [Hunt]) {
  live rows = List.filled_by(hunts.size, i => row_for(hunts[i], Load.all[i]))
  live columns = [
    column("heap", "Heap", numeric: false),
    column("cuff", "Cuff twins"),
    column("heel", "Heel twins"),
    column("toe", "Toe twins"),
    column("pattern", "Pattern twins"),
    column("skipped", "You skipped", numeric: false),
    column("time", "Time"),
  ]
  live table = data_table.table(@rows, row => row.heap, @columns)

  <data_table.Table table={@table} label="The five heaps" class="heaps" cards={false}/>
}
