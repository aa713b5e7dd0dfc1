// What the user asks for, and the two ways in which that can fail. The comments in `Options` are
// the help.
import cli
import ./poster { StripHeight }
import ./scene { PictureSize }

// A recipe leaves these out, so a change to one would change what old recipes paint.
pub const default_size = 2000
pub const default_limit = 1000

// Paints a hyperbolic tiling in a disk.
pub data Options {
  sides: Int,                        // how many sides each polygon has
  meeting: Int,                      // how many polygons meet at each corner
  motif: cli.File,                   // a small PPM picture, to decorate the tiles
  picture: cli.File,                 // where to save the result, as .png or .ppm
  next: List<cli.File>,              // another motif, to take its turn around each corner
  size: PictureSize = default_size,  // the picture's width and height, in pixels
  limit: Size = default_limit,       // the most reflections that a pixel may take
  strip_height: StripHeight = 256,   // how many rows to paint at a time
  recipe: Bool,                      // store and print a command that paints it again
}

pub Options is cli.Cli {
  sides as "SIDES",
  meeting as "MEETING",
  motif as "MOTIF",
  picture as "PICTURE",
  next as "--next MOTIF"
}

// Returns every motif's file, in the order that they take turns.
pub fn Options.motif_files(self) -> List<cli.File> {
  claim result.size == 1 + @next.size and identical(result[0], @motif)
  claim every i in 0..@next.size { identical(result[1 + i], @next[i]) }

  [@motif] + @next
}

// Each case holds the message for the user.
pub type Failure = refused(Text) | not_saved(Text)
