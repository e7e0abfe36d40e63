// The boxes' file, and the places that it adds to a pull list.
import server/scenarios { CommandResult, run_command, write_file }
import ../helpers { rolled }
import ./common { refusal, refusals, seeded, seeded_table, three_boxes, with_tool }

test "with boxes, each pull line gives the box and the place in it" with scenarios {
  with_tool(() => {
    write_file("boxes.txt", three_boxes)
    list = """
      Pull list for round 1:
      3 ? # Box A, ballot 3
      14 ? # North #2, ballot 11
      15 ? # Late post, ballot 1
      18 ? # Late post, ballot 4

      """
    expect run_command("{seeded} --boxes boxes.txt")
      == CommandResult { stdout: "{seeded_table}\n{list}" }

    input = "3 winner\n14 missing\n15 winner\n18 winner\n16 other\n17 winner\n"
    expect run_command("{seeded} --boxes boxes.txt --list -", input: input) == CommandResult {
      exit_code: 3,
      stdout: "8 ? # North #2, ballot 5\n10 ? # North #2, ballot 7\n19 ? # Late post, ballot 5\n",
    }
  })
}

test "the pull lines are a sample once each ? is replaced, whatever a box is called"
    with scenarios {
  with_tool(() => {
    write_file("boxes.txt", "3 #7 loser\n11 Café\n6 5 loser\t?\n")
    pulled = run_command("{seeded} --boxes boxes.txt --list").stdout
    expect run_command("{seeded} --boxes boxes.txt -", input: pulled.replace(" ? ", " winner "))
      == run_command("{seeded} -", input: "3 winner\n14 winner\n15 winner\n18 winner\n")
  })
}

test "a place in a box has no thousands commas" with scenarios {
  with_tool(() => {
    write_file("boxes.txt", "1000 First\n999999999039 Second\n")
    options = "--winner 700000000000 --loser 300000000000 --other 39 --rounds 1 --risk 5%"
    expect run_command("{options} --seed {rolled} --boxes boxes.txt --list").stdout
      == "980199886689 ? # Second, ballot 980199885689\n"
  })
}

test "boxes that can't be used are refused, even if there's nothing to pull" with scenarios {
  with_tool(() => {
    input = "3 winner\n14 winner\n15 winner\n18 winner\n"
    command = "{seeded} --boxes boxes.txt{each("", " -")}"
    expect run_command(command, input: input) == refusal("\"boxes.txt\": no such file or folder")

    write_file("boxes.txt", "3 Box A\n11 North #2\n5 Late post\n")
    expect run_command(command, input: input)
      == refusal("--boxes: the boxes' counts add up to 19, but the number of all ballots is 20")

    write_file("boxes.txt", "3 Box A\n17 Box A\n")
    expect run_command(command, input: input)
      == refusal("--boxes: line 2: the box on line 1 already has this name")
  })
}

test "wrong boxes are refused before the sample is looked at" with scenarios {
  with_tool(() => {
    write_file("boxes.txt", "3 Box A\n11\n6 Box A\n")
    write_file("sample.txt", "3 winner\n3 winner\n")
    expect run_command("{seeded} --boxes boxes.txt sample.txt") == refusals([
      "--boxes: line 2: the box needs a name after its number of ballots",
      "--boxes: line 3: the box on line 1 already has this name",
    ])
  })
}

test "the boxes and the sample may each begin with two byte-order marks" with scenarios {
  with_tool(() => {
    write_file("boxes.txt", "\u{feff}\u{feff}3 Box A\n11 North #2\n6 Late post\n")
    write_file("sample.txt", "\u{feff}\u{feff}3 winner\n14 other\n")
    expect run_command("{seeded} --boxes boxes.txt --list sample.txt") == CommandResult {
      exit_code: 3,
      stdout: "8 ? # North #2, ballot 5\n15 ? # Late post, ballot 1\n18 ? # Late post, ballot 4\n",
    }
  })
}

fn not_utf8(line: Int) -> Text {
  "--boxes: line {line}: this isn't valid UTF-8, so save the file as UTF-8"
}

test "boxes in another encoding are refused, and not garbled or taken for one name" with scenarios {
  with_tool(() => {
    windows_1251 = concat(["10 ", [0xd1, 0xe5, 0xe2, 0xe5, 0xf0], "\r\n10 ", [0xde, 0xe3], "\r\n"])
    latin_1 = concat(["10 ", [0xd6], "st\n10 ", [0xc4], "st\n"])
    write_file("boxes.txt", each(windows_1251, latin_1))
    expect run_command("{seeded} --boxes boxes.txt{each("", " --list")}")
      == refusals([not_utf8(1), not_utf8(2)])
  })
}

test "boxes in UTF-8 keep their names, in any script" with scenarios {
  with_tool(() => {
    write_file("boxes.txt", "\u{feff}3 Öst\r\n11 Äst\r\n6 Север\r\n")
    expect run_command("{seeded} --boxes boxes.txt --list") == CommandResult {
      stdout: "3 ? # Öst, ballot 3\n14 ? # Äst, ballot 11\n15 ? # Север, ballot 1\n18 ? # Север, ballot 4\n",
    }
  })
}

// These are letters in other encodings, and parts of characters in UTF-8, including U+FFFD.
const odd_bytes: [u8] = [0x41, 0x90, 0xa9, 0xbd, 0xbf, 0xc3, 0xd0, 0xe9, 0xed, 0xef, 0xf0, 0xff]

type OddByte = Int where 0 <= it < 12
type OddName = List<OddByte> where it.size <= 3

test "a box's name is printed as it was saved, or else its line is refused" (
  first: OddName,
  second: OddName,
) with scenarios {
  with_tool(() => {
    north = concat(["N", first.map(at => odd_bytes[at])])
    south = concat(["S", second.map(at => odd_bytes[at])])
    write_file("boxes.txt", concat(["3 ", north, "\n\n17 ", south]))
    done = run_command("{seeded} --boxes boxes.txt --list")

    if north.utf8() is some(one) and south.utf8() is some(other) {
      expect done.exit_code == 0
      expect done.stdout.starts_with("3 ? # {one}, ballot 3\n14 ? # {other}, ballot 11\n")
    } else {
      refused = [(1, north), (3, south)].filter(((_, name)) => name.utf8() is none)
      expect done == refusals(refused.map(((line, _)) => not_utf8(line)))
    }
  })
}
