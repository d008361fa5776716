// What a store holds. The catalog is saved whole, so saving it commits a change.
import bytes { Bytes }
import ./data_files { Extent, FileNumber }

pub type Name = Text where not it.is_empty(), "can't be empty"

pub data Catalog { tables: Map<Name, Table> = Map(), next_file: FileNumber = 1 }
pub Catalog is Bytes { is_saved = true }

pub data Table { columns: List<Text>, record_count: Size, records: Extent }

// A committed file's number is never used again, so a reader can't open the wrong file.
pub fn Catalog.new_file_number(edit self) -> FileNumber {
  @next_file += 1
  @next_file - 1
}

pub fn Catalog.files_in_use(self) -> Set<FileNumber> {
  Set.of(@tables.map((_, table) => table.records.file))
}
