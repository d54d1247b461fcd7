// Any change to the recording, at any time.
import sim
import ../book { Book }
import ../bookmarks
import ../sound { Sample }
import ../wire
import ./helpers { Count, Percent, Ticks }
import ./model { Student, book_in_sections }
import ./simulated_link { Lesson, Quality }
import ../requests

with requests

// Each is made at one sample, which may be in a phrase or a pause.
type Edit = alter | remove | repeat | cut_off

fn edited(take samples: List<Sample>, change: Edit, at: Size) -> List<Sample> {
  match change {
    :alter => samples[at] += 1
    :remove => _ = samples.remove(at)
    :repeat => samples.insert(at, samples[at])
    :cut_off => samples.truncate(max(at, 1_000))  // A book needs some speech.
  }

  samples
}

type Moves = List<(Count, Ticks)> where it.size <= 3

test "however and whenever a recording changes, none of it is heard and the bookmark stays" (
  change: Edit,
  ticks_before: u8,
  moves: Moves,
  loss: Percent,
  repeats: Percent,
  delay: Ticks,
  jitter: Ticks,
  seed: u32,
) {
  set_time_limit(120s)
  var lesson = Lesson.new(book_in_sections(), Quality { loss, repeats, delay, jitter }, seed)
  var student = Student.new()
  while student.next == 0 { student.listen(edit lesson, 1) }

  student.listen(edit lesson, ticks_before)
  at = Sim.below(lesson.book.samples.size)
  lesson.replace_book(Book.new(edited(lesson.book.samples, change, at)))
  bookmark = bookmarks.find(("ann", "biology"))

  var ending = ""
  {
    for (count, ticks) in moves {
      student.move_by_headings(edit lesson, count)
      student.listen(edit lesson, ticks)
    }

    student.listen(edit lesson, 6_000)
  } catch wire.Refusal(reason) {
    ending = reason.message
  }

  expect bookmarks.find(("ann", "biology")) == bookmark
  expect ending.contains("the recording has changed")
  expect student.unheard.is_empty() and lesson.listener.is_dry()
}
