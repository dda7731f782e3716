import random
import ./fixtures { book_of, bow, breakdown, flatness, full_support, give, stamp }
import ./logbook

test "rows can be separated by tabs, semicolons or commas" {
  row = each("s-9\t1.5\t300\t", "S-9;1,5;300", ` s-9 ,"1.50",300`)
  headings = "Serial,Leakage current,Operating voltage"
  expect read_rows(Register(), :sensor, "W1", "{headings}\r\n\r\n{row}\r\n") == Intake {
    jobs: [
      :add("S-9", :sensor, "W1"),
      :record("S-9", TestResult { readings: [(0, 1.5)], volts: 300 }),
    ],
  }
}

test "a known serial is retested, and a bare one is only registered" {
  expect read_rows(full_support(), :power, "", "M1-PB,12\nNEW").jobs
    == [:record("M1-PB", TestResult { readings: [(0, 12)] }), :add("NEW", :power, "")]
}

test "each bad row is reported by its line" {
  text = "A B\nX,1\nY,-1,300\nZ,1,0\nZ\nM1,1,300\nM1-S1\nQ;1,200;300"
  expect read_rows(full_support(), :sensor, "", text).problems == [
    "Line 1: A serial has 1 to 32 letters, digits, hyphens or underscores.",
    "Line 2: A sensor's test needs its operating voltage, in cell 3.",
    "Line 3: “-1” isn't a reading of 0 or more, with at most two decimals.",
    "Line 4: “0” isn't a whole number of volts from 1 to 9999.",
    "Line 5: Z is listed twice.",
    "Line 6: M1 is a module.",
    "Line 7: M1-S1 is already in the register.",
    "Line 8: “1,200” isn't a reading of 0 or more, with at most two decimals.",
  ]
}

test "a row has a cell for each measurement, and its blanks weren't measured" {
  var register = Register()
  give(edit register, :sensor, breakdown)
  give(edit register, :module, flatness)
  expect read_rows(register, :module, "", "M1,600\nM2, ,40,,\nM3,,\nM4,1,2,3") == Intake {
    jobs: [
      :add("M1", :module, ""),
      :record("M1", TestResult { readings: [(0, 600)] }),
      :add("M2", :module, ""),
      :record("M2", TestResult { readings: [(1, 40)] }),
      :add("M3", :module, ""),
    ],
    problems: ["Line 4: A module's row has at most 3 cells."],
  }

  expect read_rows(register, :sensor, "", "S7,80,300\nS8,,,300\nS9,1,x,300\nS0,1,2,3,4").problems
    == [
      "Line 1: A sensor's test needs its operating voltage, in cell 4.",
      "Line 2: A test needs at least one reading.",
      "Line 3: “x” isn't a reading of 0 or more, with at most two decimals.",
      "Line 4: A sensor's row has at most 4 cells.",
    ]
}

test "whatever is read can be done" (text: Text, kind: Kind) {
  jobs = read_rows(Register(), kind, "", text).jobs
  expect logbook.Logbook().after(jobs, fixtures.stamp).entries.size == jobs.size
}

// Random text rarely makes a row, so these are put together from cells that are nearly right.
test "a paste with good rows among bad ones can be done, and each row is read or reported" (
  rows: [(u8, u8); 8],
  kind: Kind,
) {
  var register = full_support()
  register.remove("M1-S1", stamp.at)
  if each(false, true) { give(edit register, kind, breakdown) }
  serials = ["new", "NEW", "X", "M1", "M1-S1", "M1-S2", "M1-RB", "M1-PB", "SUP", "A B"]
  rests = ["", "\t1", "\t1,5\t300", "\t9999", "\t2\t0", "\t-1", "\t\t4", "\t\t4\t300", "\t\t\t300"]
  text =
    rows.map(row => serials[Int(row.0) % serials.size] + rests[Int(row.1) % rests.size]).join("\n")
  intake = read_rows(register, kind, "", text)
  done = book_of(register).after(intake.jobs, fixtures.stamp)
  expect Set.of(done.entries.map(entry => entry.serials[0])).size + intake.problems.size
    == rows.size
}

// Each column of the sheet has its own figure, which shows where it ends up.
test "a reading is saved only as the measurement that its heading names" (seed: Int) {
  var rng = random.new(seed), register = Register()
  register.revise(:sensor, [register.criteria.sensor[0], bow, Measurement { ..breakdown, id: 2 }])
  spellings: List<List<Text>> = [
    ["Leakage current (µA)", "LEAKAGE current", " leakage current (µa) "],
    ["Bow", " bow"],
    ["Breakdown (V)", "breakdown"],
    ["Operating voltage (V)", "operating voltage "],
    ["", "Leakage", "Leakage current (mA)", "Bow (mm)", "Bow ()", "Breakdown V", "Serial"],
  ]
  var sheet: List<Int> = [0, 1, 2, 3]
  match rng.below(4) {
    0 => rng.shuffle(edit sheet)
    1 => sheet[rng.below(4)] = rng.below(5)
    2 => sheet.insert(rng.below(5), rng.below(5))
    else => {}
  }

  headings =
    sheet[..rng.below(sheet.size + 1)].map(it => spellings[it][rng.below(spellings[it].size)])
  separator = [",", ";", "\t"][rng.below(3)]
  first: Text = [" serial", "Serial"][rng.below(2)]
  row = ([Text("S2")] + sheet[..4].map(it => "{it + 1}")).join(separator)
  above = ["", "S1\n", "Serial\n\n"][rng.below(3)]
  intake = read_rows(register, :sensor, "", "{above}{([first] + headings).join(separator)}\n{row}")

  named_count = (headings.find_last_where(it => not it.is_empty()) else -1) + 1
  is_in_order = named_count <= 4 and sheet[..named_count] == [0, 1, 2, 3][..named_count]
  expect intake.problems.is_empty() == is_in_order
  if is_in_order {
    some(:record(_, measured)) = intake.jobs.last() else panic("S2 has a test")
    saved = measured.readings.map(it => it.1.units / 100) + [Int(measured.volts else 1)]
    for column in sheet[..named_count] { expect saved[column] == column + 1 }
  }
}

test "the first wrong heading is reported by its line, with what belongs there" {
  text =
    "P1,5\nSerial,Ripple,Notes\nSerial,,Notes\n\nSerial,Output ripple,Notes\nSerial,Output ripple,,"
  expect read_rows(Register(), :power, "", text).problems == [
    "Line 2: The headings have “Ripple” where “Output ripple (mV)” belongs.",
    "Line 3: The headings have a blank where “Output ripple (mV)” belongs.",
    "Line 5: The headings have “Notes” where nothing belongs.",
  ]
}
