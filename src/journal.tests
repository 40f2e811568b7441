import sim
import system { FakeDisk }
import tasks
import ./conversation { Answer }
import ./helpers { session }

with Fs, Disk, FileInfo, FileControl = FakeDisk.new()

const first_line = `{"entered":{"question":"Number","text":"1041"}}`

fn entered(number: Int) -> Record { :entered(Answer { question: "Number", text: "{number}" }) }

fn has(number: Int) -> Bool {
  Journal.open("history").history.is_used("Number", "{number}")
}

test "a record is a line of JSON" {
  var journal = Journal.open("history")
  journal.add(entered(1041))
  expect io.read_text("history") == "{first_line}\n"
  expect has(1041) and not has(1042)
}

test "a torn last line is dropped, and a whole one is kept" {
  io.save("history", first_line + each("", "\n", "\n\{\"enter", "\n\{\"en\u{0}\u{0}\n"))
  var journal = Journal.open("history")
  journal.add(entered(1042))
  expect io.read_text("history") == "{first_line}\n{first_line.replace("1041", "1042")}\n"
}

test "any other damage is reported, and the file is left alone" {
  contents = "{first_line}\n{each("oops", `{"newer":1}`)}\n"
  io.save("history", contents)
  expect Journal.open("history") fails Damaged { line_number: 2 }
  expect io.read_text("history") == contents
}

test "a session sees what others add, and a file that's replaced" {
  var ours = Journal.open("history"), theirs = Journal.open("history")
  theirs.add(entered(1042))
  expect ours.refresh()
  expect ours.history.is_used("Number", "1042")

  io.save("history", "{first_line}\n")
  expect ours.refresh()
  expect ours.history.is_used("Number", "1041") and not ours.history.is_used("Number", "1042")
}

test "sessions that save at the same time lose nothing" {
  _ = tasks.map([100, 200, 300], first => {
    var journal = Journal.open("history")
    for number in first..first + 3 { journal.add(entered(number)) }
    first
  })

  expect has(each(100, 200, 300) + each(0..3))
}

type Acknowledged { numbers: List<Int> = [] }

fn Acknowledged.note(edit self, number: Int) { @numbers.push(number) }

shared port Saved = Acknowledged { note }

test "what was saved survives crashes, a failing disk and a power cut"
    with Saved = Acknowledged { numbers: [100] } {
  var earlier = Journal.open("history")
  earlier.add(entered(100))
  simulate(() => sim.with_crashes(() => {
    var journal = Journal.open("history") catch _ { return }
    for number in 101..104 {
      journal.add(entered(number)) catch _ { continue }
      Saved.note(number)
    }
  }))

  Disk.restart(Sim.below(9))
  for number in Saved.numbers { expect has(number) }
}

test "what other windows save while a client is being forgotten isn't lost"
    with Saved = Acknowledged { numbers: [100] } {
  var earlier = Journal.open("history")
  earlier.add(:finished(session("Client=Bolt;Number=100")))
  simulate(() => _ = tasks.map([0, 200, 300], first => {
    if first == 0 {
      count = forget("history", "Bolt") catch _ { return }
      expect count == 1
      Saved.note(0)
      return
    }

    var journal = Journal.open("history") catch _ { return }
    for number in first..first + 2 {
      journal.add(entered(number)) catch _ { continue }
      Saved.note(number)
    }
  }))

  Disk.restart(Sim.below(9))
  for number in Saved.numbers {
    expect if number == 0 { not io.read("history").contains("Bolt") } else { has(number) }
  }
}
