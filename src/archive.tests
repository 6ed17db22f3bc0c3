import file_details
import system { FakeDisk }
import ./scan

with Fs, Disk, FileInfo, FileControl = FakeDisk.new()

test "a file that has changed since the survey isn't packed" {
  Fs.files["tv/logo"] = "hello".bytes
  surveyed = scan.read_tree("tv")
  Fs.files["tv/logo"] = each("jello", "hell", "").bytes
  expect pack(io.Folder.open_to_read("tv"), surveyed, _ => {}) fails io.Error {
    path: "tv/logo",
    reason: :changed,
    ..,
  }
}

test "a file that has become a link isn't followed" {
  Fs.files["tv/logo"] = "hello".bytes
  Fs.files["other"] = "hello".bytes
  surveyed = scan.read_tree("tv")
  io.remove("tv/logo")
  file_details.make_symlink("/here/other", "tv/logo")
  expect pack(io.Folder.open_to_read("tv"), surveyed, _ => {}) fails io.Error { reason: :link, .. }
}

// The link leads to the surveyed bytes, so following it would go unnoticed by the digest.
test "a folder that has become a link isn't followed" {
  Fs.files["tv/usr/share/logo"] = "hello".bytes
  surveyed = scan.read_tree("tv")
  folder = system.any_path(each("tv/usr", "tv/usr/share"))
  moved = system.any_path(each("/here/outside", "/here/tv/inside"))
  io.rename(folder, moved)
  file_details.make_symlink(moved, folder)
  expect io.read_text("tv/usr/share/logo") == "hello"
  expect pack(io.Folder.open_to_read("tv"), surveyed, _ => {}) fails io.Error { reason: :link, .. }
}
