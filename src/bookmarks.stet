// Each student's place in each book. A move is noted in memory and saved soon after, so a slow disk
// never holds up the sound. Only one task saves, so an earlier place can't overwrite a later one.
import shared_state { SharedState, Table, Visitor }
import tasks
import server/rules
import server/saved_state
import server/store

const save_interval = 1s

// A student's name and a book's.
pub type Key = (Text, Text)

// This is where a phrase starts in the recording. Unlike the phrase's number, it keeps its meaning
// if the pauses are ever found differently.
pub data Bookmark { sample: Size }

pub type State { bookmarks: store.Table<Key, Bookmark> = store.Table() }

pub State is store.Tables

pub State is saved_state.Stored {
  fn rules(_before: State, _after: State, edit _tx: saved_state.Tx) {}
}

pub const database = saved_state.Database<State>.new()

pub shared port Unsaved = SharedState<Moves>

pub type Moves { latest: Table<Key, Bookmark> = Table() }

fn Moves.visit_tables(edit self, edit visitor: Visitor) { @latest.visit(edit visitor) }

pub fn no_moves() -> SharedState<Moves> { shared_state.new(Moves {}, Moves.visit_tables) }

// Returns none if the student hasn't begun the book.
pub fn find(key: Key) -> Bookmark? {
  shared_state.read(Unsaved, moves => copy moves.latest.get(key))
    else database.state().bookmarks.get(key)
}

pub fn move(key: Key, bookmark: Bookmark) {
  claim before Moves.note(_, moved, to) { moved == key and to == bookmark }
  claim Moves.note called

  shared_state.change(Unsaved, (moves, _) => moves.note(key, bookmark))
}

fn Moves.note(edit self, key: Key, bookmark: Bookmark) {
  claim @latest.get(key) == bookmark
  claim every other: Key {
    other == key or @latest.get(other) == (old @latest).get(other)
  }

  @latest.put(key, bookmark)
}

// Runs until it's canceled. What can't be saved is tried again.
pub fn keep_saving() {
  while tasks.sleep(save_interval) is :woke {
    save() catch e { Log.line("can't save the bookmarks yet: {e}") }
  }
}

pub fn save() {
  // Moves are forgotten only once the store has taken them.
  claim before Moves.forget(_, batch) {
    saved_state.Database<State>.change returned _
      and any State.keep(_, kept) returned _ { kept == batch }
  }

  claim before State.keep(_, batch) {
    any Moves.batch returned waiting { waiting == batch }
  }

  batch = shared_state.read(Unsaved, moves => moves.batch())
  if batch.is_empty() { return }
  database.change(rules.no_caller(), (state, _) => state.keep(batch))
  shared_state.change(Unsaved, (moves, _) => moves.forget(batch))
}

fn Moves.batch(self) -> List<(Key, Bookmark)> {
  claim every entry in result { @latest.get(entry.0) == entry.1 }

  @latest.keys().map(key => (copy key, copy @latest.at(key)))
}

fn State.keep(edit self, batch: [(Key, Bookmark)]) {
  // Each place goes under its own key, and no other bookmark changes.
  claim every key: Key {
    if batch.any(entry => entry.0 == key) {
      @bookmarks.get(key) is some(saved) and batch.has((key, saved))
    } else {
      @bookmarks.get(key) == (old @bookmarks).get(key)
    }
  }

  for (key, bookmark) in batch { @bookmarks.put(key, bookmark) }
}

fn Moves.forget(edit self, batch: [(Key, Bookmark)]) {
  // A bookmark that moved again during the save is left for the next one.
  claim every key: Key {
    was = (old @latest).get(key)
    @latest.get(key) == if was is some(moved) and batch.has((key, moved)) { none } else { was }
  }

  for (key, bookmark) in batch {
    if @latest.at(key) == bookmark { @latest.remove(key) }
  }
}
