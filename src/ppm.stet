// The PPM picture format, in its text (P3) and binary (P6) forms.
must not panic

import ./motif { Color, Motif, Side }
import ./plain_file { Comment }

pub table Damage | explanation: Str {
  not_ppm        | "it isn't a PPM picture, which starts with P3 or P6"
  bad_number     | "it has something other than a number where it needs one"
  bad_size       | "a motif has to be from 1 to 1024 pixels wide and high"
  bad_depth      | "its largest color value has to be from 1 to 65535"
  too_bright     | "it has a color value above the largest that it declares"
  cut_short      | "it ends before its last pixel"
  extra_data     | "it goes on after its last pixel"
  too_long       | "it's over 100 MB, which is far more than 1024 x 1024 pixels need"
}

// The largest motif takes 22 MB with a line for each value. The rest is room for comments.
pub const max_bytes = 100_000_000

// The color value that stands for full brightness.
type Depth = Int where 1 <= it <= 65535

const blank = ascii_set(" \t\r\n\u{b}\u{c}")
const digits = ascii_set("0123456789")
const line_ends = ascii_set("\r\n")

pub fn read(bytes: [u8]) -> Motif {
  is_binary = bytes.starts_with("P6")
  if not (is_binary or bytes.starts_with("P3")) { fail Damage.not_ppm }

  var reader = Reader { rest: bytes[2..], is_binary }
  width = Side.of(reader.number()) else fail Damage.bad_size
  height = Side.of(reader.number()) else fail Damage.bad_size
  depth = Depth.of(reader.number()) else fail Damage.bad_depth
  reader.end_header()
  starts_with_blank = reader.rest.skip(0, blank) > 0

  var pixels = List.filled(width * height, Color { red: 0, green: 0, blue: 0 })
  for edit pixel in pixels {
    pixel.red = reader.channel(depth)
    pixel.green = reader.channel(depth)
    pixel.blue = reader.channel(depth)
  }

  // Binary pixels can look like blanks or a comment, so only a last newline is let through. Even
  // that could be a pixel's, if the blank that they seemed to start with was really the header's.
  if not is_binary { reader.skip_blanks() }
  has_last_newline = reader.rest == "\n".bytes and not starts_with_blank
  if not (reader.rest.is_empty() or has_last_newline) { fail Damage.extra_data }
  Motif { width, height, pixels }
}

// Returns the start of a square picture in the binary form. Its rows follow, and nothing else.
pub fn header(size: Int, comment: Comment?) -> Text {
  claim result == plain_file.ppm_header(size, comment)

  comment_line = if comment is some(text) { "# {text}\n" } else { "" }
  "P6\n{comment_line}{size} {size}\n255\n"
}

type Reader { rest: [u8], is_binary: Bool }

fn Reader.skip_comment(edit self) {
  if @rest.starts_with("#") { @rest = @rest[(@rest.find_in(line_ends) else @rest.size)..] }
}

fn Reader.skip_blanks(edit self) {
  loop {
    @skip_comment()
    end = @rest.skip(0, blank)
    if end == 0 { return }
    @rest = @rest[end..]
  }
}

fn Reader.number(edit self) -> Int {
  @skip_blanks()
  if @rest.is_empty() { fail Damage.cut_short }
  end = @rest.skip(0, digits)
  number = @rest[..end].to_int() else fail Damage.bad_number
  @rest = @rest[end..]
  number
}

// Just one blank ends the header, since binary pixels may look like more of them.
fn Reader.end_header(edit self) {
  @skip_comment()
  if not blank.has(@byte()) { fail Damage.bad_number }
}

fn Reader.byte(edit self) -> u8 {
  byte = @rest.first() else fail Damage.cut_short
  @rest = @rest[1..]
  byte
}

// Reads one color value, and scales it to run from 0 to 255.
fn Reader.channel(edit self, depth: Depth) -> u8 {
  value = if not @is_binary {
    @number()
  } else if depth < 256 {
    Int(@byte())
  } else {
    high = Int(@byte())
    high * 256 + @byte()
  }

  if not (0 <= value <= depth) { fail Damage.too_bright }
  u8((value * 255 + depth / 2) / depth)
}
