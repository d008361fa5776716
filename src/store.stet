// A store is a folder with a catalog and the data files that it names.
//
// A change writes new data files, syncs them and then replaces the catalog, so a crash leaves at
// most some files that nothing names. The next writer removes those.
import bytes
import io
import ./catalog { Catalog }
import ./data_files { DataFolder }
import ./frames
import ./problems { Problem }
import ./store_folder { StoreFolder }

const catalog_seed: u32 = 0  // The catalog is one frame, with only one place to be.

// A store that this run alone may change.
pub type Store { folder: StoreFolder, writer_lock: io.Lock, pub readonly catalog: Catalog }

// Makes an empty store, unless the folder has one already.
pub fn create(path: Path) {
  claim before save_catalog(_, _) {
    last StoreFolder.read_catalog_file returned none and has_data returned false
  }

  claim if succeeds { save_catalog returned _ or try_read_catalog returned some(_) }

  var folder = StoreFolder(path, io.Folder.open_or_create(path))
  {
    folder.hold_data()
    _lock = folder.top.lock()
    found = try_read_catalog(edit folder)
    folder.fail_if_replaced()
    folder.top.make_folders(folder.data_name)
    if found is not none { return }

    // With an empty catalog, the next writer would remove all that's left of the data.
    if has_data(edit folder) { fail damaged_catalog(folder) }
    save_catalog(edit folder, Catalog {})
  } catch e {
    fail_if_removed(folder)
    fail e
  }
}

// After a failure, this says the cause in place of which file was missed first.
fn fail_if_removed(folder: StoreFolder) {
  if folder.is_removed() catch _ { false } { fail folder.replaced() }
}

fn open_to_read(path: Path) -> StoreFolder {
  top = io.Folder.open_to_read(path) catch io.Error { reason: :missing, .. } {
    fail no_store("{path}")
  }

  StoreFolder(path, top)
}

// The latest committed catalog. This doesn't wait for a writer.
pub fn latest_catalog(path: Path) -> Catalog {
  var folder = open_to_read(path)
  read_catalog(edit folder)
}

fn read_catalog(edit folder: StoreFolder) -> Catalog {
  try_read_catalog(edit folder) else fail missing_catalog(edit folder)
}

fn try_read_catalog(edit folder: StoreFolder) -> Catalog? {
  // Nobody is given a catalog that a power cut could take back.
  claim if succeeds and result is not none {
    after StoreFolder.read_catalog_file(_) returned _ {
      any io.Folder.sync(synced, name) returned _ { identical(synced, folder.top) and name == "" }
    }
  }

  saved = try folder.read_catalog_file()

  // Its writer may have been killed before it was durable, or may not have got that far yet.
  folder.top.sync()
  body = frames.body_of(saved, catalog_seed) else fail damaged_catalog(folder)
  bytes.try_decode<Catalog>(body) else fail damaged_catalog(folder)
}

// Passes on the latest committed catalog, whose files stay in place until `use` returns.
pub fn with_snapshot<E>(path: Path, use: fn(Catalog, DataFolder) fails E) {
  var folder = open_to_read(path)

  // Only the catalog says whether there's a store. A missing data folder is damage.
  if not folder.top.exists(folder.catalog_name) { fail missing_catalog(edit folder) }
  folder.hold_data()
  _reader_lock = folder.data_folder().lock(shared: true)
  catalog = read_catalog(edit folder)
  use(catalog, DataFolder(folder))
}

fn has_data(edit folder: StoreFolder) -> Bool {
  claim if succeeds and not result {
    io.Folder.exists(path: folder.data_name) returned false
      or any DataFolder.list(_) returned found { found.is_empty() }
  }

  if not folder.top.exists(folder.data_name) { return false }
  folder.hold_data()
  not DataFolder(folder).list().is_empty()
}

fn missing_catalog(edit folder: StoreFolder) -> Problem {
  if has_data(edit folder) { damaged_catalog(folder) } else { no_store(folder.top.name) }
}

fn damaged_catalog(folder: StoreFolder) -> Problem { :damaged(folder.top.name_of("catalog")) }

fn no_store(name: Str) -> Problem { :refused("there's no store in {name}: run init first") }

fn save_catalog(edit folder: StoreFolder, catalog: Catalog) {
  claim if succeeds { StoreFolder.replace_catalog_file returned _ }

  var frame = List<u8>()
  frames.put(edit frame, bytes.encode(catalog), catalog_seed)
  folder.replace_catalog_file(frame)
}

// Waits for any other writer to finish, and clears up after one that crashed.
pub fn open_to_change(path: Path) -> Store {
  // It removes only what the catalog doesn't need, having read that under a lock and
  // made it durable.
  claim before read_catalog(_) { io.Folder.lock(shared: false) returned _ }
  claim before DataFolder.remove(_, file) {
    io.Folder.sync(path: "") returned _
      and last read_catalog(_) returned found
      and not found.needs(file)
  }

  claim if succeeds {
    last read_catalog(_) returned found and identical(result.catalog, found)
  }

  top = io.Folder.open_to_edit(path) catch io.Error { reason: :missing, .. } {
    fail no_store("{path}")
  }

  var folder = StoreFolder(path, top)
  (writer_lock, catalog) = {
    folder.hold_data()
    earlier = try_read_catalog(edit folder)
    lock = folder.top.lock()
    latest = read_catalog(edit folder)
    folder.hold_data()
    folder.fail_if_replaced()
    if earlier is some(first) and not latest.could_follow(first) { fail folder.replaced() }
    remove_unused_files(folder, latest)
    (lock, latest)
  } catch e {
    fail_if_removed(folder)
    fail e
  }

  Store { folder, writer_lock, catalog }
}

// Commits whatever `change` does to the catalog, or nothing if it fails.
pub fn Store.commit<E>(edit self, change: fn(edit Catalog, DataFolder) fails E) {
  // A file that was needed is removed only once a catalog that doesn't need it has been saved.
  claim before DataFolder.remove(_, file) {
    if save_catalog called {
      last save_catalog(_, saved) returned _ and not saved.needs(file)
    } else {
      not (old @catalog).needs(file)
    }
  }

  claim if succeeds {
    last save_catalog(place, saved) returned _
      and identical(place.top, @folder.top)
      and identical(@catalog, saved)
  }

  var changed = copy @catalog
  change(edit changed, DataFolder(@folder)) catch e {
    // A restore can look like damage.
    @folder.fail_if_replaced() catch io.Error(_) {}

    // The disk may be full of what the change wrote. If this fails too, the next writer tries.
    remove_unused_files(@folder, @catalog) catch _ {}
    fail e
  }

  {
    save_catalog(edit @folder, changed)
    @catalog = changed
    remove_unused_files(@folder, @catalog)
  } catch e {
    fail_if_removed(@folder)
    fail e
  }
}

fn remove_unused_files(folder: StoreFolder, catalog: Catalog) {
  claim before DataFolder.remove(_, file) {
    io.Folder.lock(shared: false) returned _ and not catalog.needs(file)
  }

  // A reader may be using files that an earlier catalog named, so leave those to a later commit.
  files = DataFolder(folder)
  _no_readers = files.folder.lock(wait: 0s) catch io.Error { reason: :busy, .. } { return }
  in_use = catalog.files_in_use()
  for file in files.list() {
    if not in_use.has(file) { files.remove(file) }
  }
}
