// The operator's side: loading books, and making them up.
import file_details
import server/scenarios { main_host, run_command, set_disk_fault, start, wait, write_file }
import ../fixtures { numbers }
import ../sound
import ../wav
import ../wire { Open }
import ./helpers {
  ann, edition, open, route, send, shelve, start_listener, without_server, write_book,
}

with scenarios

// ## Loading

test "the server won't start with a book that it can't read" {
  without_server(() => {
    write_file("books/notes.wav", "not sound")
    result = run_command("serve --listen 127.0.0.1:8090 --books books")
    expect result.exit_code == 1
    expect result.stderr.contains("can't use the book notes: it isn't a WAV file")
  })
}

test "the server won't start with a page that's out of range or out of order" {
  without_server(() => {
    (line, changed, reason) = each(
      ("45300 @15", "45300 @14", "a page's number isn't above the one before it"),
      ("45300 @15", "45100 @15", "a page has an earlier time than the one before it"),
      ("45300 @15", "45300 @100000", "page 100000 isn't from 1 to 99999"),
      ("45300 @15", "80000 @15", "a page comes after the last phrase"),
      ("5500 @11", "5500 @0", "page 0 isn't from 1 to 99999"),
    )
    write_book(edition(numbers(0, 30)), fixtures.textbook_headings.replace(line, changed))
    result = run_command("serve --listen 127.0.0.1:8090 --books books")
    expect result.exit_code == 1
    expect result.stderr.contains("can't use the book biology: {reason}")
  })
}

test "files that don't end in .wav, and a broken link to headings, are passed over" {
  without_server(() => {
    write_file("books/biology.wav", wav.encode(edition(numbers(0, 30))))
    for name in ["chemistry.WAV", "biology.wav.draft"] { write_file("books/{name}", "not sound") }

    main_host().run_function(() => file_details.make_symlink("missing", "books/biology.headings"))
    start([])
    expect send("phone", :open(Open { nonce: 7, token: ann, book: "chemistry" }))
      == [:refused(7, :no_such_book)]
    stream = open("phone", ann).stream
    expect send("phone", :question(stream, :whereabouts(2)))
      == [:finding(stream, :whereabouts(2, "no page: no heading"))]
  })
}

test "sound beyond the length in a WAV header is left out" {
  without_server(() => {
    write_file(
      "books/biology.wav",
      wav.header(400_000 / 2) + sound.to_bytes(edition(numbers(0, 30))),
    )
    start([])
    expect open("phone", ann).phrase_count == 10
  })
}

// ## Narrating

test "a made-up book can be served, and a script with no words makes none" {
  without_server(() => {
    shelve(:leaflet)
    write_file("script", "One, two.\n# Three\n")
    expect run_command("narrate biology --script script --into books").stdout
      == "biology: 3 s, 3 phrases\n"
    write_file("script", " \n")
    expect run_command("narrate biology --script script --into books").exit_code == 1

    start([])
    expect open("phone", ann).phrase_count == 3 and route(0, [:next(6)]) == [2]
  })
}

test "a narrated book has its script's pages and levels" {
  without_server(() => {
    shelve(:leaflet)
    write_file("script", "@7\n# Cells\nThey are small.\n## Walls\n@8\nThey are thin.\n")
    expect run_command("narrate biology --script script --into books").stdout
      .ends_with("4 phrases\n")
    start([])
    expect open("phone", ann, :page(8)).first_phrase == 3

    listener = start_listener("--page 8")
    wait(each(0ms, 500ms))
    listener.type_text("w\n")
    expect listener.wait_for_exit(5s) == 0 and listener.stderr() == "page 8: Cells, Walls\n"
  })
}

test "a script with a bad page makes no book" {
  without_server(() => {
    write_file("script", each("@0\nOne.", "@2\nOne.\n@2\nTwo.", "One.\n@2"))
    result = run_command("narrate cells --script script --into books")
    expect result.exit_code == 1 and result.stderr.contains("can't use the book cells: ")
    expect scenarios.read_file_bytes("books/cells.wav") is none
  })
}

// Its second heading is phrase 8, and later than the end of the leaflet.
const new_edition = "# One\nTwo. Three. Four. Five. Six. Seven. Eight.\n# Nine\n"

test "the server still starts after the disk fails while a book is being replaced" {
  without_server(() => {
    shelve(:leaflet)
    write_file("script", new_edition)
    set_disk_fault(:error_after(each(0..4)))
    expect run_command("narrate biology --script script --into books").exit_code == 1
    set_disk_fault(:ok)
    start([])
    expect open("phone", ann).first_phrase == 0
  })
}

test "whatever fails as a book is replaced, no recording gets another's headings" {
  without_server(() => {
    shelve(:leaflet)
    write_file("script", new_edition)
    result = simulate(() => run_command("narrate biology --script script --into books"))
    start([])
    heading = route(0, [:next(6)])[0] else panic("a move was refused")
    found = (open("phone", ann).phrase_count, heading)
    if result.exit_code == 0 {
      expect found == (9, 8)
    } else {
      expect found is (6, 2) | (6, 0) | (9, 0) | (9, 8)
    }
  })
}

test "a full disk leaves a book as it was" {
  without_server(() => {
    shelve(:leaflet)
    write_file("script", new_edition)
    set_disk_fault(:full)
    expect run_command("narrate biology --script script --into books").exit_code == 1
    set_disk_fault(:ok)
    start([])
    expect open("phone", ann).phrase_count == 6 and route(0, [:next(6)]) == [2]
  })
}
