// Reads the text of a design file, which looks like this:
//
//   patch leaf green at 4 0
//     .##
//     ##.
import unicode
import ./design { Cell, Patch }

pub table Problem | message: LogLine {
  bad_heading     | "expected `patch NAME COLOR at X Y`"
  bad_position    | "X and Y have to be whole numbers from -2147483648 to 2147483647"
  unprintable     | "a name or a color can't have a control character in it"
  bad_row         | "expected a `patch` line, or a row that has only # and . in it"
  stray_row       | "this row has no `patch` line or other row just above it"
  uneven_indent   | "this row isn't indented like the one above it (write . for an empty cell)"
  no_cells        | "this patch has no # to sew"
  odd_line_end    | "a line has to end with LF or CR LF, and not another kind of break"
}

pub data Mistake { line_number: Int, problem: Problem }

// Spellings that only differ in capitals, in how an accent is typed or in characters that can't be
// seen are one thread. Telling them apart would cost the class a needless change.
fn thread_key(color: Str) -> Text {
  unicode.name_key(unicode.split_where(color, char => unicode.is_default_ignorable(char)).join(""))
}

// The color for each thread's key, as it was first spelled. Designs that are read with one palette
// have the same color for the same thread.
pub type Palette { colors: Map<Text, Text> }

pub fn Palette.new() -> Palette { Palette { colors: Map() } }

pub fn Palette.color_for(edit self, spelling: Str) -> Text {
  @colors.get_or_insert(thread_key(spelling), unicode.lower(spelling))
}

// Hebrew and Arabic text often carries these, and a pupil can't see them to delete them.
fn is_direction_mark(char: Char) -> Bool { char is '\u{200e}' | '\u{200f}' | '\u{61c}' }

fn without_direction_marks(word: Str) -> Text {
  unicode.split_where(word, char => is_direction_mark(char)).join("")
}

// Whether there's something to print, and all of it is safe.
fn is_printable(word: Str) -> Bool {
  not word.is_empty() and not word.chars.any(char => char.is_unsafe_to_print())
}

// Whether a `patch` line could have this as its color.
pub fn is_color(text: Str) -> Bool {
  text.words().first() == text
    and not text.contains("//")
    and is_printable(without_direction_marks(text))
}

// What a `patch` line says. Its spelling only becomes a color once the palette has seen it.
type Heading { name: Text, spelling: Text, corner: Cell }

fn parse_coordinate(word: Str) -> i32? { i32.of(try word.to_int()) }

fn Heading.parse(line: Str) -> Heading {
  words = line.words().list()
  ["patch", name_word, color_word, "at", x_word, y_word] = words else fail Problem.bad_heading
  x = parse_coordinate(x_word) else fail Problem.bad_position
  y = parse_coordinate(y_word) else fail Problem.bad_position
  name = without_direction_marks(name_word)
  spelling = without_direction_marks(color_word)
  if not is_printable(name) or not is_printable(spelling) { fail Problem.unprintable }

  Heading { name, spelling, corner: Cell { x, y } }
}

// A `patch` line is commented out if taking away its first `//` would leave a correct one.
fn is_commented_heading(comment: Str) -> Bool {
  (line, _) = comment.cut_text("//")
  _ = Heading.parse(line) catch _ { return false }
  true
}

// What a line is meant as. A heading or a row has its text up to any comment, and may be mistaken.
type Line = heading(Str) | row(Str) | blank | commented_heading | comment

// A commented-out `patch` line only matters below a row, where its own rows would be added to the
// patch above. Anywhere else it's a spare, and counts as an ordinary comment.
fn Line.of_comment(indent: Str, comment: Str, is_below_a_row: Bool) -> Line {
  if is_below_a_row and is_commented_heading(comment) {
    // An indent with a no-break space or the like is refused here, as it would be in a row.
    if indent.trim().is_empty() { :commented_heading } else { :row(indent) }
  } else {
    :comment
  }
}

fn Line.of(whole_line: Str, is_below_a_row: Bool) -> Line {
  (text, after_slashes) = whole_line.cut_text("//")
  if text.is_blank() and after_slashes is some(comment) {
    return Line.of_comment(text, comment, is_below_a_row)
  }

  match text.words().first() {
    none => :blank
    some("patch") => :heading(text)
    some(_) => :row(text)
  }
}

table ends_a_patch(line: Line) -> Bool {
  :heading(_) or :blank or :commented_heading => true
  :row(_) or :comment                         => false
}

// A patch whose rows are still being read. `line_number` is its heading's.
type Draft {
  line_number: Int,
  heading: Heading,
  indent: Text? = none,
  row_count: Int = 0,
  cells: List<Cell> = [],
}

fn Draft.add_row(edit self, indent: Str, row: Str) {
  // Spaces that were meant as empty cells would silently shift the row.
  if @indent is some(first) and first != indent { fail Problem.uneven_indent }
  @indent = indent

  for column, mark in row.bytes {
    if mark == '#' {
      @cells.push(Cell { x: @heading.corner.x + column, y: @heading.corner.y + @row_count })
    }
  }

  @row_count += 1
}

fn Draft.finish(take self, edit palette: Palette) -> Patch {
  if @cells.is_empty() {
    fail Mistake { line_number: @line_number, problem: :no_cells }
  }

  color = palette.color_for(@heading.spelling)
  Patch { name: @heading.name, color, cells: Frozen.of(@cells) }
}

fn read_row(edit open: Draft?, line: Str) {
  row = line.trim()
  if not row.bytes.all(mark => mark is '#' | '.') { fail Problem.bad_row }
  edit draft = open else fail Problem.stray_row
  draft.add_row(line[..line.size - line.trim_start().size], row)
}

// An editor may show these as new lines, so a comment would seem to end where it doesn't.
fn is_line_break(char: Char) -> Bool {
  char is '\r' | '\x0b' | '\x0c' | '\u{85}' | '\u{2028}' | '\u{2029}'
}

pub fn parse(text: Str, edit palette: Palette) -> List<Patch> {
  var patches = List<Patch>(), open: Draft? = none
  for index, whole_line in text.trim_prefix("\u{feff}").lines() {
    line_number = index + 1
    if unicode.trim(whole_line).chars.any(char => is_line_break(char)) {
      fail Mistake { line_number, problem: :odd_line_end }
    }

    is_below_a_row = open is some(draft) and draft.row_count > 0
    line = Line.of(whole_line, is_below_a_row)
    if ends_a_patch(line) and open.take() is some(draft) {
      patches.push(draft.finish(edit palette))
    }

    {
      match line {
        :heading(heading) => open = Draft { line_number, heading: Heading.parse(heading) }
        :row(row) => read_row(edit open, row)
        :blank | :commented_heading | :comment => {}
      }
    } catch problem {
      fail Mistake { line_number, problem }
    }
  }

  if open.take() is some(draft) { patches.push(draft.finish(edit palette)) }
  patches
}
