// Reads trees from the disk. Everything is reached through open folders, and no link is followed.
import cores
import file_details
import file_trees
import io
import sha256
import system
import unix
import ./entries { Content, Device, Entry }
import ./survey { Survey }

// `fingerprints` has one for each tree.
pub data Scanned { survey: Survey, fingerprints: List<Text> }

// Reads several trees at a time, and numbers them in the order given.
pub fn survey_trees(paths: [Path]) -> Scanned {
  claim never uses files except [read_tree]

  cores.fold(
    paths,
    :in_order,
    Scanned { survey: Survey.new(), fingerprints: [] },
    path => {
      found = read_tree(path)
      (entries.fingerprint(found), found)
    },
    (edit scanned, take tree) => {
      (fingerprint, found) = tree
      scanned.fingerprints.push(fingerprint)
      scanned.survey.add_tree(found)
    },
  )
}

// Enough about an entry to tell later whether it has changed, without reading it again.
data Stamp { kind: system.FileKind, mode: Int, size: Int, changed: system.FileTime }

fn stamp_of(seen: unix.Metadata) -> Stamp {
  Stamp { kind: seen.kind, mode: seen.mode, size: seen.size, changed: seen.changed }
}

// Returns every entry of the tree, starting with its top. Fails if any of it can't be read, or if
// it changes meanwhile.
pub fn read_tree(path: Path) -> List<Entry> {
  // Only the top is opened by its path. None of the other calls follows a link.
  claim before io.Folder.open_to_read(opened) { identical(opened, path) }
  claim never uses files except [
    io.Folder.open_to_read,
    file_trees.walk_in,
    file_trees.metadata_of,
    file_trees.link_target_of,
    file_trees.open_entry,
    file_details.metadata_of,
    io.File.fail_if_changed,
    io.File.read_with,
  ]

  top = io.Folder.open_to_read(path)
  var found: List<Entry> = [
    Entry { path: [], mode: file_details.metadata_of(top).mode, content: :folder },
  ]

  var stamps = Map<List<u8>, Stamp>()
  each_below(top, (visit, metadata) => {
    found.push(read_entry(visit, metadata))
    stamps[visit.relative_path] = stamp_of(metadata)
  })

  fail_if_tree_changed(top, stamps)
  found
}

// A walk misses whatever is moved to a place that it has passed, and says nothing about a folder
// that goes before it's reached. So a second walk has to find just what the first did.
fn fail_if_tree_changed(top: io.Folder, take stamps: Map<List<u8>, Stamp>) {
  each_below(top, (visit, metadata) => {
    if stamps.swap_remove(visit.relative_path) != stamp_of(metadata) {
      fail file_trees.error_at(visit, :changed)
    }
  })

  if stamps.keys().first() is some(gone) { fail top.error(system.decode_file_name(gone), :changed) }
}

fn each_below(top: io.Folder, on_found: fn(file_trees.WalkEntry, unix.Metadata) fails io.Error) {
  file_trees.walk_in(top, visit => {
    match visit.event {
      :found(kind) => {
        metadata = file_trees.metadata_of(visit) else fail file_trees.error_at(visit, :changed)

        // The walk enters a folder only if it was one when it was listed.
        if kind != metadata.kind { fail file_trees.error_at(visit, :changed) }
        on_found(visit, metadata)
      }
      :failed(reason) => fail file_trees.error_at(visit, reason)
      :leaving(..) => {}
    }

    :enter
  }) catch e {
    // The walk's paths start at the top, and the user also needs to know which tree it is.
    fail top.error(e.path, e.reason)
  }
}

fn read_entry(visit: file_trees.WalkEntry, metadata: unix.Metadata) -> Entry {
  content: Content = match metadata.kind {
    :folder => :folder
    :file => read_file(visit, metadata)
    :link => :link(file_trees.link_target_of(visit))
    :pipe => :pipe
    :socket => :socket
    :char_device => :char_device(Device { major: metadata.major, minor: metadata.minor })
    :block_device => :block_device(Device { major: metadata.major, minor: metadata.minor })
    :unknown => fail file_trees.error_at(visit, :unsupported)
  }

  Entry { path: copy visit.relative_path, mode: metadata.mode, content }
}

fn read_file(visit: file_trees.WalkEntry, seen: unix.Metadata) -> Content {
  file = file_trees.open_entry(visit) else fail file_trees.error_at(visit, :changed)
  if not file_details.metadata_of(file).is_same_file(seen) { fail file.error(:changed) }

  var hash = sha256.Sha256.new()
  file.fail_if_changed(() => file.read_with(chunk => hash.add(chunk)))
  :file(hash.size(), hash.digest())
}
