// Each student's place in each book. Requests use only `Places`, which is in memory, and a bookmark
// that moves there is saved in `State` soon after. Only one task saves, so an earlier place can't
// overwrite a later one.
//
// A phrase's date is always called `began`. `time` is what the server's clock says now.
import shared_state { SharedState, Table, Visitor }
import tasks
import server/rules
import server/saved_state
import server/store
import ./wire { Time }

const save_interval = 1s

// A later date counts as none, or a faulty listener could leave one that no phrase can follow.
const max_began: Time = 1 << 56

// A student's name and a book's.
pub type Key = (Text, Text)

pub data Bookmark {
  // This is where a phrase starts in the recording. Unlike the phrase's number, it keeps its
  // meaning if the pauses are ever found differently.
  sample: Size,
  began: Time = 0,  // when the student began to hear it
}

// This is what's saved. It's read only at startup.
pub type State { bookmarks: store.Table<Key, Bookmark> = store.Table() }

pub State is store.Tables

pub State is saved_state.Stored {
  fn rules(_before: State, _after: State, edit _tx: saved_state.Tx) {}
}

pub const database = saved_state.Database<State>.new()

// The port by which the core that answers requests and the one that saves share their `Places`.
pub locked port Bookmarks = SharedState<Places>

// This is in memory, and is lost in a crash.
pub type Places {
  latest: Table<Key, Bookmark> = Table(),   // every bookmark
  unsaved: Table<Key, Bookmark> = Table(),  // those that have moved since they were saved
}

fn Places.visit_tables(edit self, edit visitor: Visitor) {
  @latest.visit(edit visitor)
  @unsaved.visit(edit visitor)
}

pub fn Places.from_store() -> Places {
  var places = Places {}
  for row in database.state().bookmarks.all() { places.latest.put(row.key(), row.value()) }

  places
}

pub fn load() -> SharedState<Places> { shared_state.new(Places.from_store(), Places.visit_tables) }

// Returns none if the student hasn't begun the book.
pub fn find(key: Key) -> Bookmark? {
  shared_state.read(Bookmarks, places => copy places.latest.get(key))
}

// The time to tell this student's listeners. It's never before their bookmark's, so their next
// phrase moves that even if the machine's clock has been put back.
pub fn time_for(key: Key) -> Time {
  claim last find(asked) returned found and asked == key and result >= (found?.began else 0)

  max(machine_time(), find(key)?.began else 0)
}

fn machine_time() -> Time { Time(Clock.now().ms()) }

// A listener says that the phrase at this sample began then. It becomes the bookmark only if that's
// later than the bookmark's date.
pub fn offer(key: Key, sample: Size, began: Time?) {
  claim before Places.offer(_, given_key, given_sample, given_began, _) {
    given_key == key and given_sample == sample and given_began == began
  }

  claim Places.offer called

  now = machine_time()
  shared_state.change(Bookmarks, (places, _) => places.offer(key, sample, began, now))
}

fn Places.offer(edit self, key: Key, sample: Size, began: Time?, now: Time) {
  spec was = (old @latest).get(key)

  // A phrase becomes the bookmark just if it began after the bookmark's own, as one that has no
  // date is taken to.
  claim if began is some(given) and given <= 1 << 56 and was is some(kept) and given <= kept.began {
    identical(self, old self)
  } else {
    @latest.get(key) is some(moved)
      and @unsaved.get(key) == moved
      and moved.sample == sample
      and (was is none or moved.began > (was?.began else 0))
      and not (began is some(given) and given <= 1 << 56 and moved.began != given)
  }

  claim every other: Key {
    other == key
      or (@latest.get(other) == (old @latest).get(other)
        and @unsaved.get(other) == (old @unsaved).get(other))
  }

  earliest = if @latest.get(key) is some(kept) { kept.began + 1 } else { 0 }
  offered = Bookmark {
    sample,
    began: if began is some(given) and given <= max_began { given } else { max(now, earliest) },
  }

  if offered.began < earliest { return }
  @latest.put(key, offered)
  @unsaved.put(key, offered)
}

// Runs until it's canceled. What can't be saved is tried again.
pub fn keep_saving() {
  while tasks.sleep(save_interval) is :woke {
    save() catch e { Log.line("can't save the bookmarks yet: {e}") }
  }
}

pub fn save() {
  // Moves are forgotten only once the store has taken them.
  claim before Places.forget(_, batch) {
    saved_state.Database<State>.change returned _
      and any State.keep(_, kept) returned _ { kept == batch }
  }

  claim before State.keep(_, batch) {
    any Places.batch returned waiting { waiting == batch }
  }

  batch = shared_state.read(Bookmarks, places => places.batch())
  if batch.is_empty() { return }
  database.change(rules.no_caller(), (state, _) => state.keep(batch))
  shared_state.change(Bookmarks, (places, _) => places.forget(batch))
}

fn Places.batch(self) -> List<(Key, Bookmark)> {
  claim every entry in result { @unsaved.get(entry.0) == entry.1 }

  @unsaved.keys().map(key => (copy key, copy @unsaved.at(key)))
}

fn State.keep(edit self, batch: [(Key, Bookmark)]) {
  // Each place goes under its own key, and no other bookmark changes.
  claim every key: Key {
    if batch.any(entry => entry.0 == key) {
      @bookmarks.get(key) is some(saved) and batch.has((key, saved))
    } else {
      @bookmarks.get(key) == (old @bookmarks).get(key)
    }
  }

  for (key, bookmark) in batch { @bookmarks.put(key, bookmark) }
}

fn Places.forget(edit self, batch: [(Key, Bookmark)]) {
  claim identical(@latest, old @latest)

  // A bookmark that moved again during the save is left for the next one.
  claim every key: Key {
    was = (old @unsaved).get(key)
    @unsaved.get(key) == if was is some(moved) and batch.has((key, moved)) { none } else { was }
  }

  for (key, bookmark) in batch {
    if @unsaved.at(key) == bookmark { @unsaved.remove(key) }
  }
}
