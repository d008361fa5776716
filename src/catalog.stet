// What a store holds. The catalog is saved whole, so saving it commits a change.
import bytes { Bytes }
import ./data_files { Extent, FileNumber }
import ./problems { Problem }
import ./progress { Pile, Progress }
import ./spans { MinLength }

pub type Name = Text where not it.is_empty(), "can't be empty"

// A name belongs to a table or to a join, and never to both.
pub data Catalog {
  tables: Map<Name, Table> = Map(),
  joins: Map<Name, Join> = Map(),
  next_file: FileNumber = 1,
}

pub Catalog is Bytes { is_saved = true }

pub data Table { columns: List<Text>, record_count: Size, records: Extent }

// `matched` is the columns that records have to agree on, in byte order and without repeats.
pub data Query { tables: List<Name>, min_length: MinLength, matched: List<Text> = [] }

// `sources` are the query's tables as they were when the join began.
pub data Join { query: Query, sources: List<Table>, progress: Progress }

// The names of the join's tables that have the column, in the join's order.
pub fn Join.tables_with(self, column: Text) -> List<Name> {
  var names = List<Name>()
  for position, source in @sources {
    if source.columns.has(column) { names.push(@query.tables[position]) }
  }

  names
}

// Where each table has each matched column, if it does.
pub fn Join.matched_positions(self) -> List<List<Size?>> {
  @sources.map(
    source => @query.matched.map(column => source.columns.find(column).map(at => Size(at)))
  )
}

// A committed file's number is never used again, so a reader can't open the wrong file.
pub fn Catalog.new_file_number(edit self) -> FileNumber {
  @next_file += 1
  @next_file - 1
}

// Whether the file holds a table, or something that a join needs, whether or not that's finished.
pub spec fn Catalog.needs(self, file: FileNumber) -> Bool {
  (any _, table in @tables { table.records.file == file })
    or any _, join in @joins { join.progress.needs(file) }
}

pub fn Catalog.files_in_use(self) -> Set<FileNumber> {
  claim every file: FileNumber { result.has(file) == @needs(file) }

  var files = Set.of(@tables.map((_, table) => table.records.file))
  for _, join in @joins { files.extend(join.progress.files_in_use()) }
  files
}

// False if no commits could have led here from `earlier`, as when a backup has been restored. A
// commit uses only new file numbers, and never brings back an old one.
pub fn Catalog.could_follow(self, earlier: Catalog) -> Bool {
  old_files = earlier.files_in_use()
  @next_file >= earlier.next_file
    and @files_in_use().all(file => file >= earlier.next_file or old_files.has(file))
    and @tables.all((name, table) => {
      table.records.file >= earlier.next_file or earlier.tables.get(name) == table
    })
}

// Whether none of the join's tables has changed since it began.
pub fn Catalog.is_current(self, join: Join) -> Bool {
  every i in 0..join.sources.size { @tables.get(join.query.tables[i]) == join.sources[i] }
}

// A join carries on from its last commit, unless that would give an answer about old tables.
pub fn Catalog.needs_fresh_start(self, name: Name, query: Query) -> Bool {
  if @tables.has(name) {
    fail Problem.refused("{name} is a table, so it can't name a join")
  }

  join = @joins.get(name) else return true
  if join.query.tables != query.tables or join.query.min_length != query.min_length {
    fail Problem.refused("the join {name} has other tables or another --min: drop it first")
  }

  if join.query != query {
    fail Problem.refused("the join {name} has other --match columns: drop it first")
  }

  not @is_current(join)
}

pub fn Catalog.start_join(edit self, name: Name, query: Query) {
  claim if fails { identical(self, old self) }

  var sources = List<Table>(), piles = List<Pile>()
  for position, table_name in query.tables {
    table = @tables.get(table_name) else fail Problem.refused("there's no table {table_name}")
    sources.push(table)
    piles.push(Pile { table: position, records: table.records })
  }

  join = Join { query, sources, progress: Progress.new(piles) }
  lacking = query.matched.filter(column => join.tables_with(column).size < 2)
  if not lacking.is_empty() {
    fail Problem.refused(
      "fewer than two of the join's tables have the column {lacking.join(", or ")}"
    )
  }

  @joins[name] = join
}

pub fn Catalog.join_named(self, name: Name) -> read Join {
  @joins.get(name) else fail Problem.refused("there's no join {name}")
}

// A join keeps its windows when its tables are dropped, since it has its own copy of their lines.
pub fn Catalog.remove(edit self, name: Name) {
  if not @tables.has(name) and not @joins.has(name) {
    fail Problem.refused("there's no table or join {name}")
  }

  @tables.retain((other, _) => other != name)
  @joins.retain((other, _) => other != name)
}
