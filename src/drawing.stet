// Draws the finished pictures as text, with a letter for each color.
import ./design { Bounds, Cell }
import ./picture { Finished, Picture }

// Text is no use for a picture that's wider or taller than this many cells.
const largest_side = 200

// The pictures go side by side if they fit in this many columns.
const page_width = 100
const gap = "    "

const alphabet = "abcdefghijklmnopqrstuvwxyzABCDEFGHIJKLMNOPQRSTUVWXYZ0123456789"

// Gives each color a letter from its name if one is free. Returns none if the letters run out.
fn choose_letters(colors: [Text]) -> Map<Text, Char>? {
  var letters = Map<Text, Char>(), taken = Set<Char>()
  for color in colors {
    if letters.has(color) { continue }
    wishes = "{color}{alphabet}".char_list()
    letter = try wishes.first_where(wish => alphabet.chars.has(wish) and not taken.has(wish))
    letters[color] = letter
    taken.add(letter)
  }

  letters
}

// A space between cells makes them about as wide as they are tall.
fn draw_lines(
  title: Str,
  picture: Picture,
  bounds: Bounds,
  letters: Map<Text, Char>,
) -> List<Text> {
  var lines: List<Text> = [title]
  for y in bounds.top..=bounds.bottom {
    var line = ""
    for x in bounds.left..=bounds.right {
      if x > bounds.left { line.push(' ') }
      line.push_char(if picture.get(Cell { x, y }) is some(color) { letters[color] } else { '.' })
    }

    lines.push(line)
  }

  lines
}

fn arrange(first: [Text], second: [Text]) -> Text {
  width = first.map(line => line.size).max() else panic("a drawing has a title")
  if 2 * width + gap.size > page_width { return "{first.join("\n")}\n\n{second.join("\n")}\n" }

  var text = ""
  for at, line in first { text.add("{line.pad_end(width)}{gap}{second[at]}\n") }
  text
}

pub fn draw(finished: Finished) -> Text {
  bounds = Bounds.around(finished.old_picture.keys() + finished.new_picture.keys()) else return ""
  width = bounds.right - bounds.left + 1
  height = bounds.bottom - bounds.top + 1
  if max(width, height) > largest_side {
    return "At {width} by {height} cells, the pictures are too large to draw here.\n"
  }

  letters = choose_letters(finished.old_picture.values() + finished.new_picture.values())
    else return "The pictures have too many colors to draw here.\n"

  drawings = arrange(
    draw_lines("Old order", finished.old_picture, bounds, letters),
    draw_lines("New order", finished.new_picture, bounds, letters),
  )

  "{drawings}Key: {letters.map((color, letter) => "{letter} = {color}").join(", ")}\n"
}
