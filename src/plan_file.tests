import system { FakeDisk }
import tasks
import ./plan { Settings }
import ./samples { january, two_titles }

with Fs, Disk, FileInfo, FileControl = FakeDisk.new()

const empty = Plan { settings: Settings { first_month: january } }

fn opened() -> PlanFile { open("plan.json").0 }

fn saved() -> Plan? { open("plan.json").1 }

test "a new file is made at the first save" {
  var file = opened()
  expect saved() is none
  file.save(empty)
  file.save(two_titles())
  expect saved() == two_titles()
}

test "a save doesn't overwrite what another copy of the program has saved" {
  if each(true, false) {
    var creator = opened()
    creator.save(Plan { settings: Settings { first_month: january, months: 1 } })
  }

  var first = opened(), second = opened()
  first.save(two_titles())
  expect second.save(empty) fails :changed
  expect second.save(empty) fails :changed
  expect saved() == two_titles()
}

test "when several copies of the program save at once, one succeeds and the others are told" {
  if each(true, false) {
    var creator = opened()
    creator.save(empty)
  }

  copies = [1, 2, 3].map(
    months => (opened(), Plan { settings: Settings { first_month: january, months } })
  )
  were_saved = simulate(only: [], () => tasks.map(copies, ((original, plan)) => {
    var file = copy original
    file.save(plan) catch :changed { return false }
    true
  }))

  expect were_saved.count(was_saved => was_saved) == 1
  for at, (_, plan) in copies { expect were_saved[at] == (saved() == plan) }
}

test "a file that can't be read isn't taken for a new plan" {
  io.make_folders("plan.json")
  expect open("plan.json") fails :io(_)
}

test "after a save fails at any step, the file is whole and the next save works" {
  var file = opened()
  file.save(empty)
  Fs.failing_changes = [each(0..12)]
  file.save(two_titles()) catch _ {}
  Fs.failing_changes = []
  expect saved() == empty or saved() == two_titles()

  file.save(empty)
  expect saved() == empty
}

test "a power cut leaves the old plan or the new one, and the new one if the save returned" {
  var file = opened(), is_saved = true
  file.save(empty)
  Disk.power_loss_after = each(0..12)
  file.save(two_titles()) catch _ { is_saved = false }
  Disk.restart(each(0..5))
  expect saved() == two_titles() or (saved() == empty and not is_saved)
}
