// The command line: rethread [--outward] [--needle COLOR] [--wait N] DESIGN...
import cli
import ./design_file

// Orders embroidery designs and their patches so that the thread is changed less often.
pub data Options {
  outward: Bool,   // sew each step's patches nearest the design's middle first
  needle: Color?,  // the color that's already threaded
  wait: Places?,   // sew no design more than N places later than it's listed
  designs: Files,  // a design file for each turn, or - for standard input
}

pub Options is cli.Cli {
  needle as "--needle COLOR", wait as "--wait N", designs as "DESIGN"
}

pub type Color = Text where design_file.is_color(it), "has to be a color that a design could name"
pub type Places = Text where is_whole_number(it), "has to be a whole number from 0 up"
pub type Files = List<cli.FileOrDash> where it.size > 0

// It may have any number of digits, and so needn't fit in an Int.
fn is_whole_number(text: Str) -> Bool {
  digits = text.trim_prefix("+")
  not digits.is_empty() and digits.bytes.all(byte => byte.is_digit())
}

pub fn Options.is_queue(self) -> Bool {
  @designs.size > 1 or @needle is not none or @wait is not none
}

// No queue has this many places.
const no_limit: Size = 1 << 56

// How many places late a design may be sewn. A number that's too large to hold is no limit.
pub fn Options.longest_wait(self) -> Size {
  places = @wait?.to_int() else return no_limit
  Size.of(places) else no_limit
}

// What goes before a message about one of the designs. A design alone needs no name.
pub fn Options.label(self, listed: Size) -> Text {
  if @is_queue() { "{@designs[listed].text()}: " } else { "" }
}
