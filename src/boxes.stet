// The boxes that the ballots are kept in, and where each ballot is among them.
import ./plain_text { byte_lines, runs_on }

// `before` is the number of ballots in the boxes that come before this one.
pub data BallotBox { name: Text, count: Int, before: Int }

pub type Boxes { pub readonly pile_size: Int, pub readonly boxes: List<BallotBox> }
  claim @pile_size == ballots_in(@boxes)
  claim every at, box in @boxes { box.count > 0 and box.before == ballots_in(@boxes[..at]) }
  claim @boxes.all_distinct(box => box.name)

pub spec fn ballots_in(boxes: [BallotBox]) -> Int { boxes.sum(box => box.count) }

// A `box` is a position in the list of boxes, from 0. A `ballot` is counted from 1 within it.
pub data Place { box: Int, ballot: Int }

pub type Mistake =
  | not_utf8
  | bad_count(pile_size: Int)
  | no_name
  | name_runs_on
  | name_repeated(first_line: Int)

pub type Problem = on_line(line: Int, mistake: Mistake) | wrong_total(total: i128, pile_size: Int)

pub data Refused { problems: List<Problem> }

pub Problem is Shown {
  fn text(self) -> LogLine {
    match self {
      :on_line(line, :not_utf8) => "line {line}: this isn't valid UTF-8, so save the file as UTF-8"
      :on_line(line, :bad_count(pile_size)) => "line {line}: expected a box's number of ballots, from 1 to {pile_size} in digits alone, and then its name"
      :on_line(line, :no_name) => "line {line}: the box needs a name after its number of ballots"
      :on_line(line, :name_runs_on) => "line {line}: the box's name holds a line break or a control character. End each line with LF or CR LF"
      :on_line(line, :name_repeated(first_line)) =>
        "line {line}: the box on line {first_line} already has this name"
      :wrong_total(total, pile_size) =>
        "the boxes' counts add up to {total}, but the number of all ballots is {pile_size}"
    }
  }
}

data Label { count: Int, name: Text }

// Reads a line such as "11 North #2" for each box.
pub fn parse(contents: [u8], pile_size: Int) -> Boxes {
  claim if succeeds { result.pile_size == pile_size }

  labels = read_labels(contents, pile_size)
  total = labels.sum(label => i128(label.count))
  if total != pile_size { fail Refused { problems: [:wrong_total(total, pile_size)] } }
  Boxes { pile_size, boxes: numbered(labels) }
}

// Names every line that's wrong, including each that repeats an earlier box's name.
fn read_labels(contents: [u8], pile_size: Int) -> List<Label> {
  claim if succeeds {
    (every label in result { label.count > 0 }) and result.all_distinct(label => label.name)
  }

  var labels = List<Label>(), line_by_name = Map<Text, Int>(), problems = List<Problem>()
  for index, written in byte_lines(contents) {
    invariant every label in labels { label.count > 0 and line_by_name.has(label.name) }

    line = index + 1
    found = label_on(written, pile_size) catch mistake {
      problems.push(:on_line(line, mistake))
      continue
    }

    label = found else continue
    if line_by_name.get(label.name) is some(first_line) {
      problems.push(:on_line(line, :name_repeated(first_line)))
    } else {
      line_by_name[label.name] = line
      labels.push(label)
    }
  }

  if not problems.is_empty() { fail Refused { problems } }
  labels
}

// Numbers the ballots through the boxes, in their order.
fn numbered(labels: [Label]) -> List<BallotBox> {
  claim result.size == labels.size and ballots_in(result) == labels.sum(label => label.count)
  claim every at, box in result {
    box.name == labels[at].name
      and box.count == labels[at].count
      and box.before == ballots_in(result[..at])
  }

  var boxes = List<BallotBox>(), before = 0
  for label in labels {
    boxes.push(BallotBox { name: label.name, count: label.count, before })
    before += label.count
  }

  boxes
}

const white_space = ascii_set_where(byte => byte.is_space())

// A blank line has no label.
fn label_on(written: [u8], pile_size: Int) -> Label? {
  text = written.utf8() else fail Mistake.not_utf8
  if text.is_blank() { return none }

  entry = text.trim()
  end = entry.find_in(white_space) else entry.size
  count = entry[..end].parse_digits(10) else fail Mistake.bad_count(pile_size)
  if count == 0 { fail Mistake.bad_count(pile_size) }

  // The name ends up in a comment of the sample.
  name = entry[end..].trim()
  if name.is_blank() { fail Mistake.no_name }
  if runs_on(name) { fail Mistake.name_runs_on }
  Label { count, name }
}

// Ballots are numbered through the boxes in their order.
pub spec fn is_place_of(place: Place, stored: Boxes, number: Int) -> Bool {
  0 <= place.box < stored.boxes.size
    and 1 <= place.ballot <= stored.boxes[place.box].count
    and number == ballots_in(stored.boxes[..place.box]) + place.ballot
}

pub fn Boxes.place_of(self, number: Int) -> Place {
  require 1 <= number <= @pile_size
  claim is_place_of(result, self, number)

  box = @boxes.partition_point(earlier => earlier.before < number) - 1
  Place { box, ballot: number - @boxes[box].before }
}

// A ballot has no other place, and no other ballot is sent to the same name and position.
pub proof fn places_are_one_to_one(
  stored: Boxes,
  number: Int,
  place: Place,
  other_number: Int,
  other_place: Place,
) {
  require is_place_of(place, stored, number), is_place_of(other_place, stored, other_number)
  claim (number == other_number)
    == (stored.boxes[place.box].name == stored.boxes[other_place.box].name
      and place.ballot == other_place.ballot)
}
