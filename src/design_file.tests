import ./design { Cells }
import ./sketches { Sketch, sketched }

fn parsed(text: Str) -> List<Patch> {
  var palette = Palette.new()
  parse(text, edit palette)
}

fn cells(pairs: [(Int, Int)]) -> Frozen<Cells> { Frozen.of(pairs.map(((x, y)) => Cell { x, y })) }

test "a patch's cells are read row by row, from its corner" {
  expect parsed("patch leaf green at 4 -1\n  .##\n  ...\n  #\npatch dot red at 0 0\n#") == [
    Patch { name: "leaf", color: "green", cells: cells([(5, -1), (6, -1), (4, 1)]) },
    Patch { name: "dot", color: "red", cells: cells([(0, 0)]) },
  ]
}

test "comments, capitals in a color, and a file from Windows change nothing" {
  expect parsed(
    "\u{feff}// Hi\r\n\r\npatch a ÉCRU at 0 0 // top\r\n #  // one\r\n// two\r\n #\r\n\r\n"
  ) == parsed("patch a écru at 0 0\n#\n#")
}

fn colors_read(colors: [Text]) -> List<Text> {
  parsed(colors.map(color => "patch a {color} at 0 0\n#\n").join("")).map(patch => patch.color)
}

// Ways to type a word that leave it the same word to whoever reads it.
type Retyping = in_capitals | in_lower_case | accents_apart | accents_joined | pasted(u8)

fn retyped(word: Str, retyping: Retyping) -> Text {
  match retyping {
    :in_capitals => unicode.upper(word)
    :in_lower_case => unicode.lower(word)
    :accents_apart => unicode.nfd(word)
    :accents_joined => unicode.nfc(word)
    :pasted(choice) => {
      unseen = "\u{ad}\u{200b}\u{200c}\u{2060}\u{fe0f}\u{feff}".char_list()
      var chars = word.char_list()
      chars.insert(Int(choice) % (chars.size + 1), unseen[Int(choice) / 8 % unseen.size])
      chars.map(char => "{char}").join("")
    }
  }
}

// These are all different threads, though some are only an accent apart.
const threads: List<Text> = [
  "red", "reed", "rose", "rosé", "weiß", "grün", "grun", "γκρίζος", "жёлтый", "đỏ", "빨강", "c1",
  "c2",
]

test "patches get one color just if they name one thread, however it's typed" (
  choices: List<(u8, List<Retyping>)>,
) {
  meant = choices.map(((choice, _)) => threads[Int(choice) % threads.size])
  var typed = copy meant
  for at, (_, retypings) in choices {
    for retyping in retypings { typed[at] = retyped(typed[at], retyping) }
  }

  colors = colors_read(typed)
  for at, color in colors {
    first = meant.find(meant[at]) else panic("it's in the list")
    expect colors.find(color) == first and color == unicode.lower(typed[first])
  }
}

test "a patch may reach past the largest position" {
  expect parsed("patch a red at 2147483647 -2147483648\n.#")[0].cells
    == cells([(2147483648, -2147483648)])
}

expect parsed("") == []

fn mistake_in(text: Str) -> (Int, Problem)? {
  _ = parsed(text) catch mistake { return (mistake.line_number, mistake.problem) }
  none
}

test "each mistake is reported with its line" {
  expect mistake_in("patch a red") == (1, :bad_heading)
  expect mistake_in("patch a dark red at 0 0\n#") == (1, :bad_heading)
  expect mistake_in("patch a red at 0.5 0\n#") == (1, :bad_position)
  expect mistake_in("patch a red at 0 2147483648\n#") == (1, :bad_position)
  expect mistake_in("patch a\x1b red at 0 0\n#") == (1, :unprintable)
  expect mistake_in("patch a r\x07d at 0 0\n#") == (1, :unprintable)
  expect mistake_in("patch a red at 0 0\n# #") == (2, :bad_row)
  expect mistake_in("#") == (1, :stray_row)
  expect mistake_in("patch a red at 0 0\n#\n\n#") == (4, :stray_row)
  expect mistake_in("patch a red at 0 0\n #\n###") == (3, :uneven_indent)
  expect mistake_in("\npatch a red at 0 0\n..\npatch b red at 0 0\n#") == (2, :no_cells)
  expect mistake_in("patch a red at 0 0") == (1, :no_cells)
}

test "a damaged file is read or refused, and never crashes" (position: u8, damage: Text) {
  text = "patch a red at 1 2 // c\n .#\n ##\n\npatch b blue at 0 0\n#\n"
  at = Int(position) % text.size
  damaged = text[..at] + damage + text[at + 1..]
  if mistake_in(damaged) is some((line_number, _)) {
    expect 1 <= line_number <= damaged.lines().size
  }
}

// Everything that Unicode counts as the end of a line. A file has to use the first two.
const line_ends: List<Text> = ["\n", "\r\n", "\r", "\x0b", "\x0c", "\u{85}", "\u{2028}", "\u{2029}"]

// What follows a line's text.
data Tail { has_comment: Bool, end: u8 }

test "a file is read just as an editor shows it, or is refused for its line ends" (
  sketches: List<Sketch>,
  tails: List<Tail>,
  has_odd_ends: Bool,
) {
  var lines = List<Text>()
  for each in sketches {
    lines.push("patch box {each.thread.name} at {each.x} {each.y}")
    lines.grow_by(each.height, "  {"#".repeat(each.width)}")
  }

  var text = ""
  for at, line in lines {
    tail = tails.get(at) else Tail { has_comment: false, end: 0 }
    end = line_ends[Int(tail.end) % (if has_odd_ends { line_ends.size } else { 2 })]
    text.add("{line}{if tail.has_comment { " // patch # note" } else { "" }}{end}")
  }

  if not has_odd_ends or mistake_in(text) is none { expect parsed(text) == sketched(sketches) }
}

test "designs that share a palette spell each thread as the first of them did" {
  var palette = Palette.new()
  expect parse("patch a Weiß at 0 0\n#", edit palette)[0].color == "weiß"
  expect parse("patch a WEISS at 0 0\n#", edit palette)[0].color == "weiß"
  expect palette.color_for("weiss") == "weiß"
}

test "a text counts as a color just if a design can name it" {
  odd = each("", " ", "\t", "\n", "\x0b", "\x07", "/", "//", "-", "\u{a0}", "\u{85}", "\u{200b}")
  text = each("{odd}", "{odd}red", "r{odd}ed", "red{odd}")
  patches = parsed("patch a {text} at 0 0\n#") catch _ { [] }
  expect is_color(text) == (patches.first()?.color == text)
}

// What a pupil does to a patch. A note only looks like a `patch` line.
type Edit = keep | keep_with_spare | keep_with_note(u8) | hide_all | hide_heading

const notes: List<Text> = [
  "// patch of shade",
  "// patch a red at 0 x",
  "// patch a red at 0 2147483648",
  "// patch a r\x07d at 0 0",
  "/// patch a red at 0 0",
  "// // patch a red at 0 0",
  "// patch a red // at 0 0",
  "// Patch a red at 0 0",
  "//",
  "// ##",
]

const comment_marks: List<Text> = ["//", "// ", "  //", "\t//\t"]

test "comments never give a patch another's rows, or take its own away" (
  edits: List<(Sketch, Edit, u8, Bool)>,
) {
  var lines = List<Text>(), kept = List<Sketch>(), first_stray: Int? = none
  for (each, change, style, has_remark) in edits {
    mark = comment_marks[Int(style) % comment_marks.size]
    heading =
      "patch box {each.thread.name} at {each.x} {each.y}{if has_remark { " // later" } else { "" }}"
    is_hidden = change is :hide_all | :hide_heading
    lines.push(if is_hidden { mark + heading } else { heading })
    if not is_hidden { kept.push(each) }
    if change is :keep_with_spare { lines.push("{mark}patch spare pink at 9 9") }
    if change is :hide_heading and first_stray is none { first_stray = lines.size + 1 }

    for _ in 0..each.height {
      lines.push("{if change is :hide_all { mark } else { "" }}  {"#".repeat(each.width)}")
      if change is :keep_with_note(choice) { lines.push(notes[Int(choice) % notes.size]) }
    }
  }

  text = lines.join("\n")
  match first_stray {
    some(line_number) => expect mistake_in(text) == (line_number, :stray_row)
    none => expect parsed(text) == sketched(kept)
  }
}

test "a row of empty cells counts as a row, and a comment doesn't choose a thread's spelling" {
  expect mistake_in("patch a red at 0 0\n.\n// patch b red at 0 0\n#") == (1, :no_cells)
  expect parsed("patch a red at 0 0\n#\n// patch b weiß at 0 0\npatch c WEISS at 0 0\n#")[1].color
    == "weiss"
}

test "a comment may follow any kind of space, unless it would end a patch's rows" {
  space = each("\u{a0}", "\u{200b}", "\u{3000}")
  dot = "patch a red at 0 0\n#\n"
  expect parsed("{dot}{space}// a note") == parsed(dot)
  expect parsed("patch a red at 0 0\n{space}// patch b red at 0 0\n#") == parsed(dot)
  expect mistake_in("{dot}{space}// patch b red at 0 0") == (3, :bad_row)
  expect mistake_in("{dot}{space}") == (3, :bad_row)
}

const marks: List<Text> = ["\u{200e}", "\u{200f}", "\u{61c}"]

fn with_marks(word: Str, places: [u8]) -> Text {
  var chars = word.chars.map(char => "{char}")
  for place in places {
    chars.insert(Int(place) / 3 % (chars.size + 1), marks[Int(place) % 3])
  }

  chars.join("")
}

// The last few are refused, with or without marks.
const words: List<Text> = [
  "red",
  "אדום",
  "أحمر",
  "ΓΚΡΊΖΟΣ",
  "\u{200b}",
  "r\x07d",
  "\u{202e}",
  "a\u{2066}",
]

test "direction marks in a name or a color change nothing that's read" (
  name_choice: u8,
  color_choice: u8,
  in_name: List<u8>,
  in_color: List<u8>,
  is_commented_out: Bool,
) {
  (name, color) = (words[Int(name_choice) % words.size], words[Int(color_choice) % words.size])
  start = if is_commented_out { "patch a red at 0 0\n#\n// patch" } else { "patch" }
  plain = "{start} {name} {color} at 0 0\n#"
  marked = "{start} {with_marks(name, in_name)} {with_marks(color, in_color)} at 0 0\n#"
  expect mistake_in(marked) == mistake_in(plain)
  if mistake_in(plain) is none { expect parsed(marked) == parsed(plain) }
  expect is_color(with_marks(color, in_color)) == is_color(color)
}

test "a name or a color of nothing but direction marks is refused" (first: u8, rest: List<u8>) {
  word = with_marks("", [first] + rest)
  expect mistake_in("patch {word} red at 0 0\n#") == (1, :unprintable)
  expect mistake_in("patch a {word} at 0 0\n#") == (1, :unprintable)
  expect not is_color(word)
}
