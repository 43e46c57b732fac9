import ./board { Aim, Board, repeat_pattern }
import ./panel { Pair }

pub const zigzag = Pair([1, 7], [7, 1])
pub const ramps = Pair([1, 5, 7], [8, 2, 1])

pub fn stacked(pair: Pair, pattern: Str, aim: Aim = 0) -> Board {
  Board { pair, order: repeat_pattern(pattern) else panic("that's no pattern"), aim }
}
