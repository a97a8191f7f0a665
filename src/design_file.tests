import sim
import system { FakeDisk }
import ./samples { invitation, two_letters }

with Fs, Disk, FileInfo, FileControl = FakeDisk.new()

test "any design reads back as it was saved" (card: Design) {
  var file = DesignFile.blank()
  file.save("a.json", card)
  expect load("a.json")?.saved == card
}

test "a design from before there were large lines has them at 1.5 times" {
  io.save("a.json", `{"hand": {"spacing": {"word_gap": 2}}}`)
  file = load("a.json") else panic("it was just saved")
  expect file.saved.hand.spacing.large_times == 1.5 and file.saved.hand.spacing.word_gap == 2
}

test "a design from before punctuation could hang has none hanging" {
  io.save("a.json", `{"hand": {"spacing": {"large_times": 2}}}`)
  expect load("a.json")?.saved.hand.hang_percent == 0
}

test "a file whose share isn't a whole number from 0 to 100 isn't a design" {
  io.save("a.json", `{"hand": {"hang_percent": ` + each("101", "12.5", "-5") + "}}")
  expect load("a.json") fails _
}

test "a failing disk leaves a whole design, and the next save still works" {
  (first, second, third) = (two_letters("no"), invitation(), two_letters("on"))
  var file = DesignFile.blank()
  file.save("a.json", first)
  simulate(() => {
    file.save("a.json", second) catch _ {}
  })

  found = load("a.json")?.saved
  expect found == second or (found == first and file.needs_saving(second))
  file.save("a.json", third)
  expect load("a.json")?.saved == third
}
