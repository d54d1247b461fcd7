import ./fixtures { recording }

// Each phrase has two packets, and a pause of 4,000 samples before it.
fn new_stream(first_phrase: Size = 0) -> Stream {
  Stream.new(Frozen.of(Book.new(recording([1_000; 60]))), first_phrase)
}

fn Stream.next_report(self) -> Report {
  Report { ..@latest, serial: @latest.serial + 1, missing: [] }
}

fn Stream.tell(edit self, report: Report) -> Answer {
  @answer(report) else panic("the report was ignored")
}

// Asks for this many more phrases, and then acknowledges them all at once. Returns their pauses.
fn Stream.fetch(edit self, count: Size, buffered: Size, overrun: Size = 0) -> List<Int> {
  wanted = @sent + 2 * count
  while @sent < wanted { _ = @tell(Report { ..@next_report(), wanted }) }

  report = Report { ..@next_report(), acknowledged: wanted, permitted: @cleared, buffered, overrun }
  @tell(report).permits.map(permit => Int(permit.pause))
}

fn Answer.numbers(self) -> List<Int> { @packets.map(packet => Int(packet.number)) }

test "packets come in bursts, up to the listener's room and the end of the book" {
  var stream = new_stream(53)
  expect stream.tell(Report { ..stream.next_report(), wanted: 109 }).numbers() == [106, 107, 108]
  expect stream.tell(Report { ..stream.next_report(), wanted: 500 }).packets.size == 8
  expect stream.tell(stream.next_report()).numbers() == [117, 118, 119]
  expect stream.tell(stream.next_report()).packets.is_empty()
}

test "a phrase waits for the repair of its last packet" {
  var stream = new_stream()
  first = stream.tell(Report { ..stream.next_report(), wanted: 100 })
  repair = stream.tell(Report { ..stream.next_report(), acknowledged: 1, missing: [1, 5] })
  expect repair.numbers() == [1, 5, 8, 9, 10, 11, 12, 13] and repair.packets[0] == first.packets[1]
  expect first.permits.is_empty() and repair.permits.is_empty()
  expect stream.tell(Report { ..stream.next_report(), acknowledged: 5 }).permits == [
    Permit { phrase: 0, pause: 4_000, end_packet: 2 },
    Permit { phrase: 1, pause: 4_000, end_packet: 4 },
  ]
}

test "a permit is repeated unchanged until it's confirmed" {
  var stream = new_stream(3)
  expect stream.fetch(1, buffered: 0) == [4_000]
  again = stream.tell(Report { ..stream.next_report(), buffered: 900_000, overrun: 900_000 })
  expect again.permits == [Permit { phrase: 3, pause: 4_000, end_packet: 8 }]
  expect stream.tell(Report { ..stream.next_report(), permitted: 4 }).permits.is_empty()
}

test "permits that don't fit in one status come in the next" {
  var stream = new_stream()
  expect stream.fetch(40, buffered: 0).size == 32
  expect stream.fetch(0, buffered: 200_000).size == 8
}

test "a stretched pause is made up exactly by later ones" {
  var stream = new_stream(1)
  expect stream.fetch(30, buffered: 0) == [4_000; 30]
  expect stream.fetch(1, buffered: 33_000) == [9_000]
  expect stream.fetch(4, buffered: 200_000) == [2_000, 2_000, 3_000, 4_000]
}

test "time spent waiting for a permit is made up too, but only once" {
  var stream = new_stream(1)
  expect stream.fetch(1, buffered: 200_000, overrun: 2_500) == [2_000]
  expect stream.fetch(2, buffered: 200_000, overrun: 2_500) == [3_500, 4_000]
}

test "a report that's stale or can't be true is ignored" {
  var stream = new_stream()
  _ = stream.fetch(1, buffered: 0)
  _ = stream.fetch(1, buffered: 0, overrun: 9)
  honest = stream.next_report()
  report = each(
    stream.latest,
    Report { ..honest, acknowledged: 3 },
    Report { ..honest, acknowledged: 5 },
    Report { ..honest, permitted: 0 },
    Report { ..honest, permitted: 3 },
    Report { ..honest, overrun: 8 },
    Report { ..honest, playing: 1 },
    Report { ..honest, missing: [3] },
    Report { ..honest, missing: [4] },
  )
  expect stream.answer(report) is none
  expect stream.answer(honest) is not none
}

test "the largest numbers that a report can hold do no harm" {
  var stream = new_stream(1)
  expect stream.fetch(2, buffered: 0xffff_ffff, overrun: 0xffff_ffff) == [2_000, 2_000]
}
