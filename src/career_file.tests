import codec
import system { FakeDisk }
import tasks
import ./career { Career }
import ./fixtures { loosen, write_in_place }
import ./player { enter, in_a_career }
import ./stand { Move }

with Fs, Disk, FileInfo, FileControl = FakeDisk.new()

fn snapshot_of(day: app.Day) -> Snapshot {
  App.new(day, Career.new()).snapshot() else panic("it isn't a career")
}

fn day_in(path: Path) -> Int { open(path).1.day }

test "a career opens as it was last saved, once its game has let go of it" {
  var file = create("shop", snapshot_of(1))
  expect open("shop") fails Problem.in_use
  file.save(snapshot_of(2))
  expect open("shop") fails Problem.in_use
  _ = take file
  expect day_in("shop") == 2 and Fs.files.keys() == ["shop"]
}

test "a new career never takes the place of a file" {
  Fs.files["shop"] = copy "hello".bytes
  expect create("shop", snapshot_of(1)) fails io.Error { reason: :exists, .. }
  expect io.read_text("shop") == "hello" and Fs.files.size == 1
}

test "a file that's cut short anywhere, or has any byte changed, is refused" {
  good = encode(snapshot_of(1))
  expect decode(good) succeeds
  for at in 0..good.size {
    var changed = copy good
    changed[at] ^= 1
    expect decode(good[..at]) fails _
    expect decode(changed) fails _
  }
}

// A file names its wheels by their day, so this also fails if a day's wheels change.
test "a career that the first release saved still opens" {
  hex = [
    "547275652074686520576865656c206361726565720a3b86b52889ac16d13d47497e597067bc67ba78b2c570",
    "ebb002000dac2818a7c094141848c06877185bc068771869c068771861c068771862c068771862c01e981864",
    "c068771861c06877185ec068771858c068771859c068771857c068771859c068771860c068771853c06877c1",
    "200782490a071802c0d2c7861b24e7473348cf6e508f19d301c0a98319e80300e0c0a98302a902490a071800",
    "c0c76a00c0c76a00c0c76a00c0c76a00c0c76a00c0c76a00c0c76a00c0c76a02c0d2c70aa103631e8050df58",
    "19ba0118c819200301c06a46",
  ]

  contents = codec.from_hex(hex.join("")) else panic("bad hex")
  game = decode(contents)
  expect game.career?.savings == 1000 and game.payments.size == 1 and game.selected == 2
  expect game.job.patience - game.job.waited == 27 and game.job.stand.history.size == 1
  expect game.job.stand.wheel.tensions()[..4] == [0, 70, 99, 103]

  // It's saved again as it was, and grows only by the field `hidden_advice`, so as many moves fit.
  again = encode(game.snapshot() else panic("it isn't a career"))
  expect snapshot_in(again) == snapshot_in(contents) and again.size == contents.size + 3
}

test "advice that's showing in a file from before `hidden_advice` counts as paid for" {
  hex = [
    "547275652074686520576865656c206361726565720a45f20a6b89ac16d13d47497e597067bc67ba78b2c570",
    "ebb002000dac281867c068771854c06877186bc068771865c068771861c068771862c068771862c01e981864",
    "c068771861c06877185ec068771858c068771859c068771857c068771859c068771860c068771863c06877c1",
    "704282490a07180bc0d2c7861b24e7473348cf6e508f19d301c0a98319840300e0c0a9830b6005a103631e80",
    "50df5819ba0118c819200301c06a46",
  ]

  contents = codec.from_hex(hex.join("")) else panic("bad hex")
  var game = decode(contents)
  expect game.snapshot() == snapshot_in(contents)

  game.move_by(1)
  game.ask_for_advice()
  expect game.notice == :advice(loosen(11)) and game.selected == 11
  expect game.career?.savings == 900 and game.job.patience - game.job.waited == 32
}

// A name that's saved is in the bytes, so this fails if one is changed without an `as`.
test "a career is saved as the same bytes, with advice showing, hidden or not to be had" {
  (keys, size, checksum) = each(
    ("a", 194, 3_617_495_222),
    ("aj", 191, 3_697_334_166),
    ("{"l".repeat(12)}a", 222, 3_615_889_094),
  )
  var player = in_a_career()
  player.serve_perfectly()
  _ = player.press(enter + keys)
  contents = encode(player.app.snapshot() else panic("it isn't a career"))
  expect contents.size == size and crc.crc32(0, contents) == checksum
}

test "a file that's too large is neither read nor written" {
  var large = snapshot_of(2), file = create("shop", snapshot_of(1))
  large.moves = List.filled(300_000, Move { spoke: 0, direction: :tighten })
  expect file.save(large) fails io.Error { reason: :too_large, .. }
  _ = take file
  expect day_in("shop") == 1

  Fs.files["shop"] = encode(large)
  expect open("shop") fails Problem.not_a_career
}

test "whichever step of a save fails, the career stays whole and locked, and a later save works" {
  var file = create("shop", snapshot_of(1))
  if each(true, false) {
    Fs.failing_changes = [each(0..8)]
  } else {
    Fs.failing_calls = [each(0..40)]
  }

  file.save(snapshot_of(2)) catch _ {}
  (Fs.failing_changes, Fs.failing_calls) = ([], [])
  expect [1, 2].has(decode(io.read("shop")).day)
  expect open("shop") fails Problem.in_use

  file.save(snapshot_of(3))
  expect decode(io.read("shop")).day == 3 and Fs.files.keys() == ["shop"]
}

test "a power cut leaves the old career or the new, and the new if the save worked" {
  var file = create("shop", snapshot_of(1)), is_saved = true
  file.save(snapshot_of(1))
  Disk.power_loss_after = each(0..10)
  file.save(snapshot_of(2)) catch _ { is_saved = false }
  _ = take file
  Disk.restart(each(0..10))
  expect day_in("shop") == 2 or (day_in("shop") == 1 and not is_saved)
}

test "a save that may not survive a power cut is made again, though the file holds it" {
  var file = create("shop", snapshot_of(1))
  file.save(snapshot_of(1))
  Fs.failing_changes = [each(0..8)]
  file.save(snapshot_of(2)) catch _ {}
  Fs.failing_changes = []
  file.save_if_needed(snapshot_of(2))
  _ = take file
  Disk.restart(each(0..10))
  expect day_in("shop") == 2
}

test "a save puts back a file that was removed, and takes over an exact copy" {
  var file = create("shop", snapshot_of(1))
  if each(true, false) { io.remove("shop") } else { io.save("shop", encode(snapshot_of(1))) }
  file.save(snapshot_of(2))
  expect decode(io.read("shop")).day == 2
  expect open("shop") fails Problem.in_use
}

test "a save leaves alone another game's career that has taken the name" {
  var first = create("shop", snapshot_of(1))
  io.remove("shop")
  day = each(1, 5)
  _second = create("shop", snapshot_of(day))
  if day == 1 {
    expect first.save(snapshot_of(2)) fails Problem.in_use
  } else {
    expect first.save(snapshot_of(2)) fails io.Error { reason: :changed, .. }
  }

  expect decode(io.read("shop")).day == day
}

test "a career that can't be written opens for one game, and isn't saved" {
  _ = create("shop", snapshot_of(1))
  file_details.chmod("shop", 0o444)
  var (file, _) = open("shop")
  expect open("shop") fails Problem.in_use
  expect file.save(snapshot_of(2)) fails io.Error { reason: :denied, .. }
  expect file.save_if_needed(snapshot_of(1)) succeeds
}

test "a link leads to the same career, and stays a link" {
  _ = create("shop", snapshot_of(1))
  file_details.make_symlink("shop", "link")
  var (file, _) = open("link")
  file.save(snapshot_of(2))
  expect decode(io.read("shop")).day == 2
  expect open("shop") fails Problem.in_use
}

test "no other game gets in while one keeps saving" {
  var file = create("shop", snapshot_of(1))
  _ = simulate(
    only: [],
    () => tasks.all(
      () => for day in 2..=4 { file.save(snapshot_of(day)) },
      () => for _ in 0..20 {
        expect open("shop") fails Problem.in_use
        _ = tasks.yield_now()
      },
    ),
  )

  expect decode(io.read("shop")).day == 4
}

type Contents = last_save | first_save | another_career | longer | shorter | text | nothing

table Name | path: Path {
  shop     | "shop"
  backup   | "backup"
  spare    | "spare"
}

// What other programs do to the files while a game plays "shop".
type Meddling =
  | replace(Name, Contents)
  | overwrite(Name, Contents)
  | rename(Name, Name)
  | link(Name)
  | remove(Name)

fn meddle(meddling: Meddling, last_save: [u8]) {
  match meddling {
    :replace(name, contents) => io.save(name.path, bytes_of(contents, last_save))
    :overwrite(name, contents) => write_in_place(name.path, bytes_of(contents, last_save))
    :rename(from, to) => if io.exists(from.path) { io.rename(from.path, to.path) }
    :link(target) => {
      io.remove("shop")
      file_details.make_symlink(target.path, "shop")
    }
    :remove(name) => io.remove(name.path)
  }
}

fn bytes_of(contents: Contents, last_save: [u8]) -> List<u8> {
  match contents {
    :last_save => last_save
    :first_save => encode(snapshot_of(1))
    :another_career => encode(snapshot_of(9999))
    :longer => concat([last_save, "\n"])
    :shorter => last_save[..last_save.size - 1]
    :text => concat(["hello"])
    :nothing => []
  }
}

test "whatever is done to the files, a save replaces just my last one, or fills a gap" (
  steps: [List<Meddling>; 6],
) {
  var file = create("shop", snapshot_of(1)), last_save = io.read("shop")
  for index, meddlings in steps {
    // A link that leads to itself stops other programs too.
    for meddling in meddlings.first_items(3) {
      meddle(meddling, last_save) catch io.Error { reason: :invalid | :denied, .. } {}
    }

    before = copy Fs.files
    may_save = (io.read("shop") == last_save) catch e { e.reason is :missing }
    if may_save {
      file.save(snapshot_of(index + 2))
      for named in Name.all {
        if before.get(named.name) is some(contents) and contents != last_save {
          expect Fs.files[named.name] == contents
        }
      }

      last_save = io.read("shop")
      expect decode(last_save).day == index + 2
      expect open("shop") fails Problem.in_use
    } else {
      expect file.save(snapshot_of(index + 2)) fails _
      expect Fs.files == before
    }
  }
}
