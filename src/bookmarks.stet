// Each student's place in each book.
import server/saved_state
import server/store
import ./wire

// A student's name and a book's.
pub type Key = (Text, Text)

data Bookmark { phrase: wire.Number }

pub type State { bookmarks: store.Table<Key, Bookmark> = store.Table() }

pub State is store.Tables

pub State is saved_state.Stored {
  fn rules(_before: State, _after: State, edit _tx: saved_state.Tx) {}
}

pub const database = saved_state.Database<State>.new()

// Returns the phrase that the student last heard, or none if they haven't begun the book.
pub fn find(key: Key) -> wire.Number? { database.state().bookmarks.get(key)?.phrase }
