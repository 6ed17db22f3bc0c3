import system { FakeDisk }

with Fs, Disk, FileInfo, FileControl = FakeDisk.new()

test "a disk error at any call fails the reading, and never leaves an entry out" {
  Fs.files["tv/etc/init/start"] = "hello".bytes
  Fs.files["tv/logo"] = "world".bytes
  file_details.make_symlink("/etc", "tv/var")
  whole = read_tree("tv")
  expect whole.size == 6

  var failures = 0
  for calls_before in 0..100 {
    Fs.failing_calls = [calls_before]
    found = read_tree("tv") catch _ {
      failures += 1
      continue
    }

    expect found == whole
  }

  // The last error came too late to be met, so no call was left out.
  expect failures > 0 and not Fs.failing_calls.is_empty()
}
