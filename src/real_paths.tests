import system { FakeDisk }

with Fs, Disk, FileInfo, FileControl = FakeDisk.new()

fn link(at: Path, target: Str) { file_details.make_symlink(system.any_path(target), at) }

test "every spelling of a path leads to one place, even through what's missing" {
  io.make_folders("post/signs")
  link("signs", "post/signs")
  link("post/home", "/here")
  link("later", "missing/../signs/new")
  path = each(
    "post/signs/new",
    "/here//post/./signs/new/",
    "../../../here/signs/new",
    "signs/../signs/new",
    "missing/../signs/new",
    "post/home/later",
  )

  expect RealPath.of(path).names == ["here", "post", "signs", "new"]
}

test "links that form a loop lead nowhere" {
  link("a", "b")
  link("b", "a")
  expect RealPath.of("a/x") fails io.Error { reason: :invalid, .. }
}

test "a real path is within the folders above it, and not those whose names begin alike" {
  expect RealPath.of("post/a").is_within(RealPath.of(each("post", "post/a", "/")))
  expect not RealPath.of("post/a").is_within(RealPath.of(each("pos", "post/ab", "post/a/b")))
}
