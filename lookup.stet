// The check at the counter, which spends most of its time waiting for memory.
//
// So it reckons from a token's value where it should be, and reads only a few cache lines there.
// Each guess is checked against the list, and a wrong one falls back on a binary search. Tokens
// that aren't evenly spread can make a lookup slower, but can't change its answer.

import ./batch { Token }
import ./cache { line_has, line_size, prefetch_all }
import ./order { is_rising }
import ./slots { Slots, directory_stride }

// Among random tokens, a guess within a page is about 6 slots out, so a window of this many slots
// around it holds the right place 97 times in 100.
const window_size = 32

// A ruler's marks are this much finer than the directory's pages.
const marks_per_page = 32

// A straight line through the directory, from tokens to marks. It's only used to make guesses.
pub type Ruler { slope: u64, first_mark: Mark }

type Mark = Int where 0 <= it < 1 << 62

// The ruler for a list that gives nothing to go by. Its lookups search the directory.
pub fn Ruler.flat() -> Ruler { Ruler { slope: 0, first_mark: 0 } }

// Draws the line through the first and last of the directory's keys.
pub fn Ruler.new(keys: [Token]) -> Ruler {
  if keys.size < 2 or keys[0] >= keys[keys.size - 1] { return Ruler.flat() }
  span = keys[keys.size - 1] - keys[0]
  marks = u64((keys.size - 1) * marks_per_page)
  if marks >= span / 4 { return Ruler.flat() }

  // A mark is a quarter of the product's high half, which makes it fit in an Int.
  sloped = Ruler { slope: (4 * marks).div_wide(0, span).0, first_mark: 0 }
  Ruler { ..sloped, first_mark: sloped.mark(keys[0]) }
}

inline fn Ruler.mark(self, token: Token) -> Mark { Int(token.mul_high(@slope) >> 2) }

// Says whether a token is in the first `size` slots, which have to be sorted.
pub simd fn is_listed(slots: Slots, size: Size, ruler: Ruler, token: Token) -> Bool {
  require size <= slots.tokens.size
  claim if is_rising(slots.tokens[..size]) { result == slots.tokens[..size].has(token) }

  tokens = slots.tokens[..size]
  keys = slots.keys(size)
  page = guess_page(keys, ruler, token) else return search_directory(tokens, keys, token)
  guess_window(tokens, keys, page, token)
}

// The page that a token belongs in, if the ruler leads to it. It's never the last one.
inline fn guess_page(keys: [Token], ruler: Ruler, token: Token) -> Int? {
  mark = ruler.mark(token)
  rough = (mark - ruler.first_mark).floor_div(marks_per_page)
  if not (0 <= rough < keys.size) { return none }

  // Measuring again from a key that's close by gives the nearest key, nearly always.
  distance = mark - ruler.mark(keys[rough])
  nearest = rough + (distance + marks_per_page / 2).floor_div(marks_per_page)
  if not (1 <= nearest < keys.size - 1) { return none }
  page = nearest - Int(token < keys[nearest])
  if keys[page] <= token < keys[page + 1] { page } else { none }
}

// The way for a token that the ruler has missed, as it will in a list that's bunched up.
simd fn search_directory(tokens: [Token], keys: [Token], token: Token) -> Bool {
  proved require are_keys_of(keys, tokens)
  claim if is_rising(tokens) { result == tokens.has(token) }

  pages = keys.partition_point(key => key <= token)
  if pages == 0 { return false }
  if pages == keys.size { return search_page(tokens, pages - 1, token) }
  guess_window(tokens, keys, pages - 1, token)
}

// Looks for a token that belongs in this page, first in the few lines where it's likely to be.
inline fn guess_window(tokens: [Token], keys: [Token], page: Size, token: Token) -> Bool {
  require page + 1 < keys.size, keys[page] <= token < keys[page + 1]
  proved require are_keys_of(keys, tokens)
  claim if is_rising(tokens) { result == tokens.has(token) }

  guess = page * directory_stride + guess_in_page(keys[page], keys[page + 1], token)
  start = (guess - (window_size - line_size) / 2) & ~(line_size - 1)
  if check_window(tokens, start, token) is some(answer) { return answer }

  // The place is then nearly always just outside. A line of overlap leaves no gap between the two.
  step = window_size - line_size
  beside = if tokens.get(start) is some(lowest) and token < lowest {
    start - step
  } else {
    start + step
  }

  check_window(tokens, beside, token) else search_page(tokens, page, token)
}

// Says whether a token is listed, if the window at `start` settles that.
inline fn check_window(tokens: [Token], start: Int, token: Token) -> Bool? {
  claim if is_rising(tokens) and result is some(answer) { answer == tokens.has(token) }

  if not (0 <= start <= tokens.size - window_size) { return none }
  for line in 0..window_size / line_size {
    if line_has(tokens, start + line * line_size, token) { return true }
  }

  if tokens[start] < token < tokens[start + window_size - 1] { false } else { none }
}

// Where a token would be in a page whose tokens rose evenly from `first` to `next`.
inline fn guess_in_page(first: Token, next: Token, token: Token) -> Int {
  require first <= token < next

  Int((token - first) / ((next - first - 1) / directory_stride + 1))
}

fn search_page(tokens: [Token], page: Size, token: Token) -> Bool {
  proved require page * directory_stride <= tokens.size
  claim if is_rising(tokens) and belongs_in(tokens, page, token) { result == tokens.has(token) }

  contents = tokens[page * directory_stride..min((page + 1) * directory_stride, tokens.size)]

  // Loading the whole page at once is quicker than waiting for each probe in turn.
  prefetch_all(contents)
  at = contents.partition_point(listed => listed < token)
  at < contents.size and contents[at] == token
}

// The keys are the first token of each page.
spec fn are_keys_of(keys: [Token], tokens: [Token]) -> Bool {
  keys.size == tokens.size.ceil_div(directory_stride)
    and every page, key in keys { key == tokens[page * directory_stride] }
}

// The token is at least the page's first, and below the next page's.
spec fn belongs_in(tokens: [Token], page: Size, token: Token) -> Bool {
  (start, end) = (page * directory_stride, (page + 1) * directory_stride)
  start < tokens.size and tokens[start] <= token and (end >= tokens.size or token < tokens[end])
}
