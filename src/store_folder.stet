// A store's folder, held open so that a command keeps to it if it's moved or relinked.
//
// That's no help if the store is removed, or a backup is restored into the folder itself. A command
// that changes the store has four checks for those, and each fails with `replaced`:
// - `fail_if_replaced` comes before each change to a file. It catches a catalog or a data folder
//   that isn't as this command left it.
// - `watch_for_removal` explains a failure, if the store or its data folder has gone.
// - `Writer.fail_if_file_replaced`, in data_files.stet, catches a restore over the file that's
//   being written, even if the catalog is the same.
// - `wait_for_lock`, in store.stet, catches a restore while the command waits for the lock.
import file_details
import io
import ./data_files { DataFolder }
import ./problems { Problem }

// A new catalog is written here first. One that a killed run left is replaced.
const draft_name = "catalog.new"

pub type StoreFolder {
  pub readonly top: io.Folder,
  pub readonly catalog_name: Text,
  pub readonly data_name: Text,
  data: io.Folder? = none,         // Once opened, it stays open.
  seen_catalog: List<u8>? = none,  // As this command last read or saved it.
}

// `top` is what `path` was opened as.
pub fn StoreFolder.new(path: Path, take top: io.Folder) -> StoreFolder {
  catalog_name = followed(path, top, "catalog")
  data_name = followed(path, top, "data")
  StoreFolder { top, catalog_name, data_name }
}

// An open folder follows no links, so this gives the name in it that a link leads to. One that
// leads out of it is left for whatever uses it to fail on.
fn followed(path: Path, top: io.Folder, name: Str) -> Text {
  if not (top.stat(name) is some(found) and found.kind is :link) { return "{name}" }
  file_details.resolve_inside_text(path, name, :follow) catch io.Error {
    reason: :denied | :missing,
    ..,
  } {
    "{name}"
  }
}

// Opens the data folder if there is one, unless it's open already.
fn StoreFolder.hold_data(edit self) {
  if @data is not none { return }
  @data = @top.subfolder(@data_name) catch io.Error { reason: :missing, .. } { return }
}

// The data folder is opened when it's first needed, since `init` may only just have made it.
pub fn StoreFolder.with_data<R: Owned, E>(edit self, use: fn(DataFolder) -> R fails E) -> R {
  @hold_data()
  data = @data else fail @top.error("{@data_name}/", :missing)
  use(DataFolder(self, data))
}

fn StoreFolder.catalog_on_disk(self) -> List<u8>? {
  @top.read(@catalog_name) catch io.Error { reason: :missing, .. } { none }
}

pub fn StoreFolder.read_catalog_file(edit self) -> List<u8>? {
  @seen_catalog = @catalog_on_disk()
  @seen_catalog
}

pub fn StoreFolder.replace_catalog_file(edit self, take contents: List<u8>) {
  // It succeeds only once the draft has durably taken the catalog's place.
  claim if succeeds { io.Folder.rename returned _ }
  claim before io.Folder.rename(folder, from, to, durable, into) {
    identical(folder, old @top)
      and from == draft_name
      and to == old @catalog_name
      and durable
      and into is none
  }

  // By then, the contents have been durably written to the draft.
  claim before io.Folder.rename(_, _, _, _, _) { last io.Folder.stage returned _ }
  claim before io.Folder.stage(folder, _, staged, at, _, durable, drafts) {
    identical(folder, old @top)
      and staged == contents
      and at == draft_name
      and durable
      and drafts is none
  }

  // Nothing undoes either step: all that's removed is a draft from before.
  claim before io.Folder.remove(_, removed, _) {
    removed == draft_name and io.Folder.stage never called
  }

  claim never uses files except [files.read, io.Folder.remove, io.Folder.stage, io.Folder.rename]

  @fail_if_replaced()
  @top.remove(draft_name, durable: false)
  @top.stage(@catalog_name, contents, at: draft_name)
  @fail_if_replaced()  // Syncing the draft takes most of a commit's time.
  @top.rename(draft_name, @catalog_name)
  @seen_catalog = contents
}

// For a command that holds the writer's lock, so that no other can have made a change.
pub fn StoreFolder.fail_if_replaced(self) {
  if @has_lost_data() or @catalog_on_disk() != @seen_catalog { fail @replaced() }
}

// Whether the data folder that's open isn't in the store any more.
fn StoreFolder.has_lost_data(self) -> Bool {
  data = @data else return false
  named = @top.stat(@data_name) else return true
  not (data.stat() is some(held) and held.is_same_file(named))
}

// Runs `work`. If that fails and the store has been removed, it gives this cause in place of
// whichever file was missed first. It doesn't compare catalogs, since `work` may fail before it has
// the lock, or just after it has renamed a new one into place.
pub fn StoreFolder.watch_for_removal<R: Owned, E>(
  edit self,
  work: fn(edit StoreFolder) -> R fails E,
) -> R {
  @hold_data()  // To tell it from one that takes its place.
  work(edit self) catch e {
    if @is_removed() catch _ { false } { fail @replaced() }
    fail e
  }
}

fn StoreFolder.is_removed(self) -> Bool {
  file_details.metadata_of(@top).links == 0 or @has_lost_data()
}

pub fn StoreFolder.replaced(self) -> Problem { :replaced(@top.name) }
