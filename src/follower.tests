import system { FakeDisk }

with Fs, Disk, FileInfo, FileControl = FakeDisk.new()

// Changes the log in place, as a solver does.
fn write(contents: [u8]) {
  file = io.open_to_write("a.log")
  file.resize(0)
  file.add(contents)
}

fn look(edit follower: Follower) -> (Bool, Text) {
  news = follower.read_news()
  (news.is_rewritten, news.lines.utf8_lossy())
}

test "a line is held back until it's finished" {
  var follower = Follower.new("a.log")
  write("one\nforce=1")
  expect look(edit follower) == (false, "one\n")
  expect look(edit follower) == (false, "")
  write("one\nforce=1e+9\rtwo")
  expect look(edit follower) == (false, "force=1e+9\r")
}

test "however a log arrives, its lines come once each" (pieces: List<List<u8>>) {
  var follower = Follower.new("a.log"), written = List<u8>(), seen = List<u8>()
  for piece in pieces + [['\n']] {
    written.extend(piece)
    write(written)
    news = follower.read_news()
    expect not news.is_rewritten and (news.lines.last() else '\n') is '\n' | '\r'
    seen.extend(news.lines)
  }

  expect seen == written
}

test "a log that's written afresh is noticed, whatever its new size" {
  var follower = Follower.new("a.log")
  write("one\ntw")
  _ = follower.read_news()
  fresh = each("", "one\n", "three\n", "three\nfour\n")
  write(fresh)
  expect look(edit follower) == (true, fresh)
  expect look(edit follower) == (false, "")
}

test "another file under the same name is read from its start" {
  var follower = Follower.new("a.log")
  write("one\n")
  _ = follower.read_news()
  io.save("a.log", "one\ntwo\n")
  expect look(edit follower) == (true, "one\ntwo\n")
}

test "a long log that's written afresh is noticed, though it ends as it did" {
  var follower = Follower.new("a.log")
  ending = "123456789\n".repeat(6553)
  write("earlier\n".repeat(2000) + "first\n" + ending)
  _ = follower.read_news()
  fresh = "earlier\n".repeat(2000) + "First\n" + ending
  write(fresh)
  expect look(edit follower) == (true, fresh)
}

test "a long log comes in chunks" {
  var follower = Follower.new("a.log")
  write("123456789\n".repeat(150_000))
  (first, second) = (follower.read_news(), follower.read_news())
  expect first.has_more and not second.has_more and not second.is_rewritten
  expect (first.lines.size, second.lines.size) == (1_048_570, 451_430)
}

test "nothing is lost to a failure" {
  var follower = Follower.new("a.log")
  expect follower.read_news() fails io.Error { reason: :missing, .. }
  write("one\n")
  _ = follower.read_news()
  write("one\ntwo\n")
  Fs.denied = ["a.log"]
  expect follower.read_news() fails io.Error { reason: :denied, .. }
  Fs.denied = []
  expect look(edit follower) == (false, "two\n")
}

test "a folder isn't a log" {
  io.make_folders("a.log")
  var follower = Follower.new("a.log")
  expect follower.read_news() fails io.Error { reason: :not_file, .. }
}
