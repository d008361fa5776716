// A store is a folder with a catalog and the data files that it names.
//
// A change writes new data files, syncs them and then replaces the catalog, so a crash leaves at
// most some files that nothing names. The next writer removes those.
import bytes
import io
import ./catalog { Catalog }
import ./data_files { DataFolder }
import ./frames
import ./problems { Problem }

const catalog_seed: u32 = 0  // The catalog is one frame, with only one place to be.

// A store that this run alone may change.
pub type Store {
  folder: Path,
  writer_lock: io.Lock,
  pub readonly files: DataFolder,
  pub readonly catalog: Catalog,
}

fn catalog_path(folder: Path) -> Path { "{folder}/catalog" }
fn data_folder(folder: Path) -> DataFolder { DataFolder { path: "{folder}/data" } }

// Makes an empty store, unless the folder has one already.
pub fn create(folder: Path) {
  claim before save_catalog(_, _) {
    io.exists(path: catalog_path(folder)) returned false and has_data(folder: folder) returned false
  }

  claim if succeeds { save_catalog returned _ or io.sync(path: folder) returned _ }

  io.make_folders(folder)
  _lock = io.lock("{folder}/")
  io.make_folders(data_folder(folder).path)
  if io.exists(catalog_path(folder)) {
    _ = read_catalog(folder)
    return
  }

  // With an empty catalog, the next writer would remove all that's left of the data.
  if has_data(folder) { fail Problem.damaged("{catalog_path(folder)}") }
  save_catalog(folder, Catalog {})
}

// The latest committed catalog. This doesn't wait for a writer.
pub fn read_catalog(folder: Path) -> Catalog {
  // Nobody is given a catalog that a power cut could take back.
  claim if succeeds {
    after io.read(_, _) returned _ { io.sync(path: folder) returned _ }
  }

  path = catalog_path(folder)
  saved = io.read(path) catch io.Error { reason: :missing, .. } { fail missing_catalog(folder) }

  // Its writer may have been killed before it was durable, or may not have got that far yet.
  io.sync(folder)
  body = frames.body_of(saved, catalog_seed) else fail Problem.damaged("{path}")
  bytes.try_decode<Catalog>(body) else fail Problem.damaged("{path}")
}

// Passes on the latest committed catalog, whose files stay in place until `use` returns.
pub fn with_snapshot<E>(folder: Path, use: fn(Catalog, DataFolder) fails E) {
  // Only the catalog says whether there's a store. A missing data folder is damage.
  if not io.exists(catalog_path(folder)) { fail missing_catalog(folder) }
  files = data_folder(folder)
  _reader_lock = io.lock("{files.path}/", shared: true)
  use(read_catalog(folder), files)
}

fn has_data(folder: Path) -> Bool {
  claim if succeeds and not result {
    io.exists(path: data_folder(folder).path) returned false
      or any DataFolder.list(listed) returned found {
        listed.path == data_folder(folder).path and found.is_empty()
      }
  }

  files = data_folder(folder)
  io.exists(files.path) and not files.list().is_empty()
}

fn missing_catalog(folder: Path) -> Problem {
  if has_data(folder) { :damaged("{catalog_path(folder)}") } else { no_store(folder) }
}

fn no_store(folder: Path) -> Problem { :refused("there's no store in {folder}: run init first") }

fn save_catalog(folder: Path, catalog: Catalog) {
  claim if succeeds {
    any io.save(path, _, durable) returned _ { path == catalog_path(folder) and durable }
  }

  var frame = List<u8>()
  frames.put(edit frame, bytes.encode(catalog), catalog_seed)
  io.save(catalog_path(folder), frame)
}

// Waits for any other writer to finish, and clears up after one that crashed.
pub fn open_to_change(folder: Path) -> Store {
  // It removes only what the catalog doesn't need, having read that under a lock and
  // made it durable.
  claim before read_catalog(_) { io.lock(shared: false) returned _ }
  claim before DataFolder.remove(_, file) {
    io.sync(path: folder) returned _
      and last read_catalog(_) returned found
      and not found.needs(file)
  }

  claim if succeeds {
    last read_catalog(_) returned found and identical(result.catalog, found)
  }

  writer_lock = io.lock("{folder}/") catch io.Error { reason: :missing, .. } {
    fail no_store(folder)
  }

  catalog = read_catalog(folder)
  store = Store { folder, writer_lock, files: data_folder(folder), catalog }
  store.remove_unused_files()
  store
}

// Commits whatever `change` does to the catalog, or nothing if it fails.
pub fn Store.commit<E>(edit self, change: fn(edit Catalog, DataFolder) fails E) {
  // A file that was needed is removed only once a catalog that doesn't need it has been saved.
  claim before DataFolder.remove(_, file) {
    if save_catalog called {
      last save_catalog(_, saved) returned _ and not saved.needs(file)
    } else {
      not (old @catalog).needs(file)
    }
  }

  claim if succeeds {
    last save_catalog(place, saved) returned _ and place == @folder and identical(@catalog, saved)
  }

  var changed = copy @catalog
  change(edit changed, @files) catch e {
    // The disk may be full of what the change wrote. If this fails too, the next writer tries.
    @remove_unused_files() catch _ {}
    fail e
  }

  save_catalog(@folder, changed)
  @catalog = changed
  @remove_unused_files()
}

fn Store.remove_unused_files(self) {
  claim before DataFolder.remove(_, file) {
    io.lock(shared: false) returned _ and not @catalog.needs(file)
  }

  // A reader may be using files that an earlier catalog named, so leave those to a later commit.
  _no_readers = io.lock("{@files.path}/", wait: 0s) catch io.Error { reason: :busy, .. } { return }
  in_use = @catalog.files_in_use()
  for file in @files.list() {
    if not in_use.has(file) { @files.remove(file) }
  }
}
