import ./board { Aim, Board, repeat_pattern }
import ./bolts { Challenge }
import ./link
import ./panel { Kind, Pair }

pub const zigzag = Pair([1, 7], [7, 1])
pub const ramps = Pair([1, 5, 7], [8, 2, 1])

pub fn stacked(pair: Pair, pattern: Str, aim: Aim = 0) -> Board {
  Board { pair, order: repeat_pattern(pattern) else panic("that's no pattern"), aim }
}

// There are 8,192 orders. This one has a B for each bit that's set, with the lowest on top.
pub fn numbered(pair: Pair, bits: Int, aim: Aim) -> Board {
  Board { pair, order: List.filled_by(13, row => Kind.all[(bits >> row) & 1]), aim }
}

pub fn challenge_of(text: Str) -> Challenge {
  link.parse_challenge(text) else panic("that's no challenge")
}
