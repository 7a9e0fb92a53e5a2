import ./geometry { Point }

const song = Voice { species: :humpback, pitch: 300 }
const other_song = Voice { species: :humpback, pitch: 340 }

fn Logbook.hear(edit self, voice: Voice, first_tick: Size, end_tick: Size) {
  for tick in first_tick..end_tick {
    bearing = Bearing { tick, from: Point {}, degrees: 0.0, spread: 1.0 }
    @record(Trace { voice, bearing, strength: 5.0 })
  }
}

fn Logbook.ticks(self, voice: Voice) -> List<Int> {
  @collected(voice).map(bearing => Int(bearing.tick))
}

test "bearings are collected from the tick of the mark, for that voice alone" {
  var book = Logbook()
  book.hear(song, 0, 5)
  expect book.ticks(song).is_empty()

  book.mark(song, 4)
  book.hear(other_song, 5, 6)
  book.hear(song, 6, 8)
  expect book.ticks(song) == [4, 6, 7] and book.ticks(other_song).is_empty()
}

test "a voice is marked once, and only if it was heard" {
  var book = Logbook()
  book.mark(song, 0)
  expect book.contacts.is_empty()

  book.hear(song, 0, 1)
  book.hear(other_song, 0, 1)
  for voice in [other_song, song, other_song] { book.mark(voice, 0) }
  expect book.contacts.size == 2 and book.letter(other_song) == 'A' and book.letter(song) == 'B'
}

test "bearings last forty minutes, unless the player drops them" {
  var book = Logbook()
  book.hear(song, 0, 1)
  book.mark(song, 0)
  book.hear(song, 1, 301)
  expect book.ticks(song).first() == 60

  book.drop_old_bearings(song)
  expect book.ticks(song).first() == 276
}

test "dropping bearings never brings back any from before the mark" {
  var book = Logbook()
  book.hear(song, 0, 100)
  book.mark(song, 99)
  book.drop_old_bearings(song)
  expect book.ticks(song) == [99]
}

type Singer = first | second
type Step = hear(Singer, ticks_later: u8) | mark(Singer) | drop(Singer) | log(Singer)

test "the collected bearings are those that a clerk would have kept" (steps: List<Step>) {
  voices = [song, other_song]
  var book = Logbook(), tick = 0
  var last_heard: [Int?; 2] = [none, none], kept: [List<Int>; 2] = [[], []]
  var is_marked = [false, false]
  for step in steps {
    match step {
      :hear(singer, ticks_later) => {
        tick += 1 + Int(ticks_later)
        book.hear(voices[Int(singer)], tick, tick + 1)
        last_heard[Int(singer)] = tick
        edit page = kept[Int(singer)]
        if is_marked[Int(singer)] { page.push(tick) }
        page.retain(earlier => tick - earlier <= 240)
      }
      :mark(singer) => {
        book.mark(voices[Int(singer)], tick)
        is_marked[Int(singer)] = last_heard[Int(singer)] is not none
        if last_heard[Int(singer)] == tick { _ = kept[Int(singer)].push_unique(tick) }
      }
      :drop(singer) => {
        book.drop_old_bearings(voices[Int(singer)])
        newest = last_heard[Int(singer)] else 0
        kept[Int(singer)].retain(earlier => newest - earlier <= 24)
      }
      :log(singer) => {
        book.log(voices[Int(singer)], Track { tick, position: Point {}, velocity: Point {} }, false)
      }
    }

    expect book.ticks(song) == kept[0] and book.ticks(other_song) == kept[1]
  }
}
