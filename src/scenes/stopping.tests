// However a listener is stopped, it ends the sound and tries to leave the bookmark.
import server/scenarios { HostProcess, heal_network, host, partition, send_sigterm, start, wait }
import ../fixtures { numbers }
import ../sound
import ./helpers {
  Book, Stop, ann, missed_message, next_run_begins_with, phrases_begun, resumes_at, sounds_played,
  start_listener, stop, type_during, wait_for_phrase, with_server,
}

with scenarios

type Trouble = nothing | outage | restart

test "however and whenever a student stops, the sound ends and they resume at its last phrase" {
  set_time_limit(120s)
  with_server(:leaflet, () => {
    listener = start_listener()
    wait(1_450ms)
    trouble = each(Trouble.all)
    if trouble is :outage { partition([host("home")]) }
    if trouble is :restart { send_sigterm() }

    // A phrase begins about every six ticks, so this stops in each tick of one and of its pause.
    listener.type_text(each("", "p\n"))
    wait(100ms * each(0..7))
    way = each(Stop.all)
    written = listener.stdout_bytes().size
    stop(listener, way)
    wait(2s)
    if trouble is :outage { heal_network() }
    if trouble is :restart { start([]) }

    expect listener.wait_for_exit(1s) == way.exit_code and listener.stderr() == way.message
    expect listener.stdout_bytes().size - written <= 2 * 100 * sound.millisecond
    last = sounds_played(listener).last() else panic("nothing was heard")
    next = start_listener()
    expect next.wait_for_exit(1m) == 0 and next.stderr() == ""
    expect sounds_played(next)[0].starts_with(last)
  })
}

test "a student who moves and then quits resumes at the phrase that they were hearing" {
  with_server(:leaflet, () => {
    // A phrase begins about every six ticks, so one of these is before it has been reported.
    first = start_listener()
    wait(100ms * each(14..21))
    first.type_text(each("n\n", "p\n"))
    wait(each(0ms, 100ms))
    first.type_text("q\n")
    expect first.wait_for_exit(5s) == 0 and first.stderr() == ""
    last = sounds_played(first).last() else panic("nothing was heard")
    expect Book.leaflet.speech(resumes_at(ann)).starts_with(last)
  })
}

test "the commands before a stop are answered, but don't move the bookmark" {
  set_time_limit(120s)
  with_server(:textbook, () => {
    listener = start_listener()
    wait_for_phrase(listener, 1)
    if each(false, true) { partition([host("home")]) }
    type_during(listener, 3, "g14 w g13 b99 w")
    wait(200ms)
    way = each(Stop.all)
    stop(listener, way)
    wait(1s)
    heal_network()
    expect listener.wait_for_exit(1s) == way.exit_code
    expect listener.stderr()
      == "page 15: Cells, The nucleus\nno such page\nno page: no heading\n{way.message}"
    expect next_run_begins_with() == 3
  })
}

test "the commands after a q are ignored" {
  with_server(:textbook, () => {
    listener = start_listener()
    type_during(listener, 3, "w q g14 w g13")
    expect listener.wait_for_exit(1s) == 0 and listener.stderr() == "page 11: Cells\n"
    expect phrases_begun(listener) == numbers(0, 4) and next_run_begins_with() == 3
  })
}

// ## During an outage

fn stop_during_outage(listener: HostProcess, way: Stop) {
  wait_for_phrase(listener, 2)
  partition([host("home")])
  wait_for_phrase(listener, 6)
  stop(listener, way)
}

test "a student who stops during an outage keeps their place if the link soon comes back" {
  with_server(:textbook, () => {
    listener = start_listener()
    way = each(Stop.all)
    stop_during_outage(listener, way)
    wait(1s)
    heal_network()
    expect listener.wait_for_exit(1s) == way.exit_code and listener.stderr() == way.message
    expect next_run_begins_with() == 6
  })
}

test "a student who stops during a longer outage is warned" {
  with_server(:textbook, () => {
    listener = start_listener()
    way = each(Stop.all)
    stop_during_outage(listener, way)
    expect listener.wait_for_exit(2_900ms) is none
    expect listener.wait_for_exit(500ms) == way.exit_code
    expect listener.stderr() == missed_message + way.message
    heal_network()
    expect next_run_begins_with() == 2
  })
}

test "a second signal doesn't cut short the wait to leave a bookmark" {
  with_server(:textbook, () => {
    listener = start_listener()
    (first, second) = each(
      (Stop.ctrl_c, Stop.ctrl_c),
      (:sighup, :sighup),
      (:close_player, :ctrl_c),
      (:quit, :sigterm),
    )
    stop_during_outage(listener, first)
    wait(500ms)
    stop(listener, second)
    wait(500ms)
    heal_network()
    expect listener.wait_for_exit(1s) == second.exit_code
    expect next_run_begins_with() == 6
  })
}

test "a listener that's held up as it quits still leaves its bookmark" {
  with_server(:textbook, () => {
    listener = start_listener()
    wait(12s)
    partition([host("home")])
    wait(10s)
    listener.type_text("q\n")
    wait(1s)
    listener.signal(:stop)
    wait(each(0s, 20s))
    heal_network()
    listener.signal(:cont)
    expect listener.wait_for_exit(2s) == 0 and listener.stderr() == ""
  })
}
