// The ports that answering a request needs. A test that says `with requests` gets them afresh.
import system { FakeDisk, FakeEnv }
import server/saved_state
import ./bookmarks { Bookmarks, database }

pub const anns_token = "token-of-ann-0123456789"

with Env = FakeEnv { vars: Map.of_pairs([("STUDENTS", "ann:{anns_token}")]) },
  Fs, Disk, FileInfo, FileControl = FakeDisk.new(),
  saved_state.Store = database.open(),
  Sessions = sessions.new(),
  Bookmarks = bookmarks.load()
