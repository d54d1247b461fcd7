// Reads the lists that end a message. None has a count, so each goes on until the bytes run out.
part of wire

trait Item: Owned + Equal {
  // Its bytes. An item with none would leave no sign that it was in the list.
  spec layout(self) -> List<u8>
    claim result.size > 0

  read(edit body: Cursor) -> Self fails cursor.Error | Malformed
    claim never panics
    claim terminates
    claim every item: Self {
      if (old body.rest).starts_with(item.layout()) {
        succeeds and result == item and old body.rest == item.layout() + body.rest
      }
    }
}

spec fn list_bytes<T: Item>(items: [T]) -> List<u8> { items.flat_map(item => item.layout()) }

fn read_to_end<T: Item>(edit body: Cursor) -> List<T> {
  claim every written: List<T> {
    if old body.rest == list_bytes(written) {
      succeeds and result == written and body.rest.is_empty()
    }
  }

  var items = List<T>()
  while not body.is_at_end() {
    // The first few have been read, and the bytes of the others are what's left.
    invariant every written: List<T> {
      if old body.rest == list_bytes(written) {
        items.is_prefix_of(written) and body.rest == list_bytes(written[items.size..])
      }
    }

    // `read` promises something only if the bytes begin with an item's. The prover doesn't see that
    // they do, until the next item has been split off from the others.
    prove every written: List<T> {
      if items.size < written.size {
        list_bytes(written[items.size..])
          == written[items.size].layout() + list_bytes(written[items.size + 1..])
      }
    }

    items.push(T.read(edit body))
  }

  items
}

Number is Item {
  spec fn layout(self) -> List<u8> { number_bytes(self) }

  fn read(edit body: Cursor) -> Number { body.be32() }
}

Optional<T: Item> is Item {
  spec fn layout(self) -> List<u8> {
    if self is some(present) { [1] + present.layout() } else { [0] }
  }

  fn read(edit body: Cursor) -> T? {
    match body.u8() {
      0 => none
      1 => T.read(edit body)
      else => fail Malformed {}
    }
  }
}

Permit is Item {
  spec fn layout(self) -> List<u8> { permit_bytes(self) }

  fn read(edit body: Cursor) -> Permit {
    Permit { phrase: body.be32(), pause: body.be32(), end_packet: body.be32() }
  }
}

Move is Item {
  spec fn layout(self) -> List<u8> { move_bytes(self) }

  fn read(edit body: Cursor) -> Move {
    (letter, number) = (body.u8(), Int(body.be32()))
    match letter {
      'n' => :next(Level.of(number) else fail Malformed {})
      'p' => :previous(Level.of(number) else fail Malformed {})
      'g' => :page(number)
      'b' => :back(BackCount.of(number) else fail Malformed {})
      'r' if number == 0 => :retrace
      else => fail Malformed {}
    }
  }
}
