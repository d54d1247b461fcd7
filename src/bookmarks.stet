// Each student's place in each book. A move is noted in memory and saved soon after, so a slow disk
// never holds up the sound. Only one task saves, so an earlier place can't overwrite a later one.
import shared_state { SharedState, Table, Visitor }
import tasks
import server/rules
import server/saved_state
import server/store

const save_interval = 1s

// A student's name and a book's.
pub type Key = (Text, Text)

// This is where a phrase starts in the recording. Unlike the phrase's number, it keeps its meaning
// if the pauses are ever found differently.
pub data Bookmark { sample: Size }

pub type State { bookmarks: store.Table<Key, Bookmark> = store.Table() }

pub State is store.Tables

pub State is saved_state.Stored {
  fn rules(_before: State, _after: State, edit _tx: saved_state.Tx) {}
}

pub const database = saved_state.Database<State>.new()

pub shared port Unsaved = SharedState<Moves>

pub type Moves { latest: Table<Key, Bookmark> = Table() }

fn Moves.visit_tables(edit self, edit visitor: Visitor) { @latest.visit(edit visitor) }

pub fn no_moves() -> SharedState<Moves> { shared_state.new(Moves {}, Moves.visit_tables) }

// Returns none if the student hasn't begun the book.
pub fn find(key: Key) -> Bookmark? {
  shared_state.read(Unsaved, moves => copy moves.latest.get(key))
    else database.state().bookmarks.get(key)
}

pub fn move(key: Key, bookmark: Bookmark) {
  shared_state.change(Unsaved, (moves, _) => moves.latest.put(key, bookmark))
}

// Runs until it's canceled. What can't be saved is tried again.
pub fn keep_saving() {
  while tasks.sleep(save_interval) is :woke {
    save() catch e { Log.line("can't save the bookmarks yet: {e}") }
  }
}

pub fn save() {
  batch = shared_state.read(
    Unsaved,
    moves => moves.latest.keys().map(key => (copy key, copy moves.latest.at(key))),
  )
  if batch.is_empty() { return }
  database.change(rules.no_caller(), (state, _) => {
    for (key, bookmark) in batch { state.bookmarks.put(key, bookmark) }
  })

  // A bookmark that moved again during the save is left for the next one.
  shared_state.change(Unsaved, (moves, _) => {
    for (key, bookmark) in batch {
      if moves.latest.at(key) == bookmark { moves.latest.remove(key) }
    }
  })
}
