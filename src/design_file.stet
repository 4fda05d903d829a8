// Reads the text of a design file, which looks like this:
//
//   patch leaf green at 4 0
//     .##
//     ##.
import unicode
import ./design { Cell, Patch }

pub table Problem | message: LogLine {
  bad_heading     | "expected `patch NAME COLOR at X Y`"
  bad_position    | "X and Y have to be whole numbers from -2147483648 to 2147483647"
  unprintable     | "a name or a color can't have a control character in it"
  bad_row         | "expected a `patch` line, or a row that has only # and . in it"
  stray_row       | "this row has no `patch` line or other row just above it"
  uneven_indent   | "this row isn't indented like the one above it (write . for an empty cell)"
  no_cells        | "this patch has no # to sew"
  odd_line_end    | "a line has to end with LF or CR LF, and not another kind of break"
}

pub data Mistake { line_number: Int, problem: Problem }

// A patch whose rows are still being read.
type Draft {
  line_number: Int,
  name: Text,
  color: Text,
  corner: Cell,
  indent: Text? = none,
  row_count: Int = 0,
  cells: List<Cell> = [],
}

fn parse_coordinate(word: Str) -> i32? { i32.of(try word.to_int()) }

// Spellings that only differ in capitals, in how an accent is typed or in characters that can't be
// seen are one thread. Telling them apart would cost the class a needless change.
fn thread_key(color: Str) -> Text {
  unicode.name_key(unicode.split_where(color, char => unicode.is_default_ignorable(char)).join(""))
}

// The color for each thread's key, as it was first spelled. Designs that are read with one palette
// have the same color for the same thread.
pub type Palette { colors: Map<Text, Text> }

pub fn Palette.new() -> Palette { Palette { colors: Map() } }

pub fn Palette.color_for(edit self, spelling: Str) -> Text {
  @colors.get_or_insert(thread_key(spelling), unicode.lower(spelling))
}

// Hebrew and Arabic text often carries these, and a pupil can't see them to delete them.
fn is_direction_mark(char: Char) -> Bool { char is '\u{200e}' | '\u{200f}' | '\u{61c}' }

// A name or a color without its direction marks, if that leaves something that's safe to print.
fn printable(word: Str) -> Text? {
  rest = unicode.split_where(word, char => is_direction_mark(char)).join("")
  if rest.is_empty() or rest.chars.any(char => char.is_unsafe_to_print()) { none } else { rest }
}

// Whether a `patch` line could have this as its color.
pub fn is_color(text: Str) -> Bool {
  text.words().first() == text and not text.contains("//") and printable(text) is not none
}

fn Draft.from_heading(line_number: Int, words: [Str]) -> Draft {
  ["patch", name_word, color_word, "at", x_word, y_word] = words else fail Problem.bad_heading
  x = parse_coordinate(x_word) else fail Problem.bad_position
  y = parse_coordinate(y_word) else fail Problem.bad_position
  name = printable(name_word) else fail Problem.unprintable
  color = printable(color_word) else fail Problem.unprintable

  Draft { line_number, name, color, corner: Cell { x, y } }
}

fn Draft.add_row(edit self, indent: Str, row: Str) {
  // Spaces that were meant as empty cells would silently shift the row.
  if @indent is some(first) and first != indent { fail Problem.uneven_indent }
  @indent = indent

  for column, mark in row.bytes {
    if mark == '#' {
      @cells.push(Cell { x: @corner.x + column, y: @corner.y + @row_count })
    }
  }

  @row_count += 1
}

fn Draft.finish(take self, edit palette: Palette) -> Patch {
  if @cells.is_empty() {
    fail Mistake { line_number: @line_number, problem: :no_cells }
  }

  Patch { name: @name, color: palette.color_for(@color), cells: Frozen.of(@cells) }
}

// A `patch` line that's commented out ends the rows above it, or its own would be added to them.
// Before the first row it's only a spare. `comment` is what follows the line's first `//`.
fn Draft.is_ended_by(self, comment: Str) -> Bool {
  (line, _) = comment.cut_text("//")
  _ = Draft.from_heading(@line_number, line.words().list()) catch _ { return false }
  @row_count > 0
}

fn read_row(edit open: Draft?, line: Str) {
  row = line.trim()
  if not row.bytes.all(mark => mark is '#' | '.') { fail Problem.bad_row }
  edit draft = open else fail Problem.stray_row
  draft.add_row(line[..line.size - line.trim_start().size], row)
}

// An editor may show these as new lines, so a comment would seem to end where it doesn't.
fn is_line_break(char: Char) -> Bool {
  char is '\r' | '\x0b' | '\x0c' | '\u{85}' | '\u{2028}' | '\u{2029}'
}

pub fn parse(text: Str, edit palette: Palette) -> List<Patch> {
  var patches = List<Patch>(), open: Draft? = none
  for index, whole_line in text.trim_prefix("\u{feff}").lines() {
    line_number = index + 1
    if unicode.trim(whole_line).chars.any(char => is_line_break(char)) {
      fail Mistake { line_number, problem: :odd_line_end }
    }

    (line, comment) = whole_line.cut_text("//")
    if line.is_blank() and comment is some(remark) {
      if not (open is some(draft) and draft.is_ended_by(remark)) { continue }
    }

    words = line.words().list()
    is_heading = words.first() is some("patch")
    if (is_heading or words.is_empty()) and open.take() is some(draft) {
      patches.push(draft.finish(edit palette))
    }

    {
      if is_heading {
        open = Draft.from_heading(line_number, words)
      } else if not words.is_empty() {
        read_row(edit open, line)
      }
    } catch problem {
      fail Mistake { line_number, problem }
    }
  }

  if open.take() is some(draft) { patches.push(draft.finish(edit palette)) }
  patches
}
