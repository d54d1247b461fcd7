// All of these times are in milliseconds.
fn pause(natural: Int, buffered: Int, lag: Int = 0, narrated: Int = 60_000) -> Int {
  outlook = Outlook {
    buffered: buffered * millisecond,
    narrated: narrated * millisecond,
    lag: lag * millisecond,
  }

  choose_pause(natural * millisecond, outlook) / millisecond
}

test "a listener who is on time hears the narrator's own pause" {
  expect pause(600, buffered: each(6_000, 10_000, 30_000)) == 600
}

test "the lower the buffer, the longer the pause, up to a limit" {
  expect pause(600, buffered: 5_000) == 1_100
  expect pause(600, buffered: 4_000, lag: 50_000) == 1_600
  expect pause(600, buffered: 700) == 2_100
}

test "a small buffer at the start of a stream isn't a delay" {
  expect pause(600, buffered: 2_000, narrated: 2_500) == 600
  expect pause(600, buffered: 2_000, narrated: 5_000) == 850
}

test "lost time is made up once the buffer can spare it" {
  expect pause(600, buffered: 10_000, lag: 5_000) == 600
  expect pause(600, buffered: 10_200, lag: 5_000) == 500
  expect pause(600, buffered: 30_000, lag: 40) == 560
}

test "a pause keeps its minimum, however late the listener is" {
  expect pause(2_000, buffered: 30_000, lag: 86_400_000) == 1_000
  expect pause(each(120, 200), buffered: 30_000, lag: 86_400_000) == 120
}
