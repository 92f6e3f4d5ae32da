// The command line. The comments here are its help.
import cli
import settings

// Shows how the luck of page placement changes a trace's cache misses.
pub data Options {
  cache: ByteCount = ByteCount { bytes: 256 * 1024 },  // the size of the direct-mapped cache
  page: ByteCount = ByteCount { bytes: 4096 },  // the size of a page
  line: ByteCount = ByteCount { bytes: 64 },  // the size of a cache line
  frames: FrameCount?,  // make frames 0 to N-1 available, in place of the first 1,048,576
  frame_list: cli.File?,  // make only the frames that this file lists available
  save: cli.File?,  // write the suggested or replayed placement, or the pins, to this file
  command: Command,
} where frames is none or frame_list is none, "give --frames or --frame-list, and not both"

pub const default_frame_count = 1 << 20
const default_placements = 1000
const default_seed = 1
const default_blame = 256

pub type Command =
  | find(trace: cli.FileOrDash, Find)      // try many random placements, and suggest a coloring
  | replay(trace: cli.FileOrDash, Replay)  // replay one placement
  | pin(trace: cli.FileOrDash, Pin)        // choose a few pages to pin, to stay within a budget

pub data Find {
  placements: Count = default_placements,  // how many random placements to try
  seed: Seed = default_seed,  // the first placement's seed, from which the others count up
  blame: Count = default_blame,  // how many of the worst placements to build the graph from
  top: Size = 10,  // how many pairs to print
  budget: Size?,  // the most misses that the timing test can have and still pass
  pins: cli.File?,  // hold the pages that this file lists to their frames
} where placements - 1 <= Int.max_value() - seed, "--seed is too large for that many placements"

pub data Replay {
  seed: Seed?,           // replay the random placement that has this seed
  placement: cli.File?,  // replay the placement in this file
  pins: cli.File?,       // with --seed, hold the pages that this file lists to their frames
}
  where (seed is none) != (placement is none), "give either --seed or --placement",
    pins is none or placement is none, "give --pins with --seed, and not with --placement"

pub data Pin {
  // how many random placements to try, and then how many fresh ones
  placements: Count = default_placements,
  seed: Seed = default_seed,     // the first placement's seed, from which the others count up
  blame: Count = default_blame,  // how many of the worst placements to build the graph from
  budget: Size,                  // the most misses that the timing test can have and still pass
  pins: cli.File?,               // keep the pins that this file lists, and add to them
}
  where 2 * placements - 1 <= Int.max_value() - seed,
    "--seed is too large for that many placements, and as many fresh ones"

pub Options is cli.Cli {
  cache as "--cache SIZE", page as "--page SIZE", line as "--line SIZE", command as "COMMAND"
}

pub Find is cli.Cli { budget as "--budget MISSES" }
pub Replay is cli.Cli
pub Pin is cli.Cli { budget as "--budget MISSES" }

type Count = Int where 1 <= it <= 1 << 56
type FrameCount = Int where 1 <= it <= 1 << 56
pub type Seed = Int where 0 <= it

pub data ByteCount { bytes: Int }

pub ByteCount is Shown {
  fn text(self) -> Text {
    if @bytes % (1 << 20) == 0 { return "{@bytes >> 20}M" }
    if @bytes % (1 << 10) == 0 { "{@bytes >> 10}K" } else { "{@bytes}" }
  }
}

pub ByteCount is FromText {
  misfit = "must be a size, such as 64, 4K or 2M"

  fn read(text: Str) -> ByteCount? {
    ByteCount { bytes: try settings.SizeBase.binary.parse_size(text) }
  }
}
