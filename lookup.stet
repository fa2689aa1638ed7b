// The check at the counter, which spends most of its time waiting for memory.
//
// So it reckons from a token's value where it should be, and reads only a few cache lines there.
// Each guess is checked against the list, and a wrong one falls back on a binary search. Tokens
// that aren't evenly spread can make a lookup slower, but can't change its answer.

import hint
import masks
import ./batch { Token }
import ./cache { line_size, prefetch_all }
import ./slots { Slots, directory_stride, is_rising }

// Among random tokens, a guess within a page is about 6 slots out, so a window of this many slots
// around it holds the right place 97 times in 100.
const window_size = 32

// A ruler's marks are this much finer than the directory's pages.
const marks_per_page = 32

// A straight line through the directory, from tokens to marks. It's only used to make guesses.
pub type Ruler { slope: u64 = 0, first_mark: Mark = 0 }

pub fn Ruler.flat() -> Ruler { Ruler {} }

type Mark = Int where 0 <= it < 1 << 62

// Draws the line through the first and last of the directory's keys.
pub fn Ruler.new(keys: [Token]) -> Ruler {
  if keys.size < 2 or keys[0] >= keys[keys.size - 1] { return Ruler {} }
  span = keys[keys.size - 1] - keys[0]
  marks = u64((keys.size - 1) * marks_per_page)
  if marks >= span / 4 { return Ruler {} }

  // A mark is a quarter of the product's high half, which makes it fit in an Int.
  sloped = Ruler { slope: (4 * marks).div_wide(0, span).0 }
  Ruler { ..sloped, first_mark: sloped.mark(keys[0]) }
}

inline fn Ruler.mark(self, token: Token) -> Mark { Int(token.mul_high(@slope) >> 2) }

// Says whether a token is in the first `size` slots, which have to be sorted.
pub simd fn is_listed(slots: Slots, size: Size, ruler: Ruler, token: Token) -> Bool {
  require size <= slots.tokens.size
  tested claim if is_rising(slots.tokens[..size]) { result == slots.tokens[..size].has(token) }

  tokens = slots.tokens[..size]
  keys = slots.keys(size)
  pages = count_pages(keys, ruler, token)
  if pages == 0 { return false }
  page_start = (pages - 1) * directory_stride
  if pages < keys.size and keys[pages - 1] <= token < keys[pages] {
    guess = page_start + guess_in_page(keys[pages - 1], keys[pages], token)
    start = (guess - (window_size - line_size) / 2) & ~(line_size - 1)
    if 0 <= start <= size - window_size {
      window = tokens[start..start + window_size]
      if window[0] <= token <= window[window_size - 1] {
        return masks.bitmask_x32(k => window[k] == token) != 0
      }
    }
  }

  search_page(tokens[page_start..min(page_start + directory_stride, size)], token)
}

// Counts the pages that start at or below a token.
inline fn count_pages(keys: [Token], ruler: Ruler, token: Token) -> Size {
  mark = ruler.mark(token)
  rough = (mark - ruler.first_mark).floor_div(marks_per_page)
  if 0 <= rough < keys.size {
    // Measuring again from a key that's close by gives the nearest key, nearly always.
    nearest =
      rough + (mark - ruler.mark(keys[rough]) + marks_per_page / 2).floor_div(marks_per_page)
    if 1 <= nearest < keys.size - 1 {
      pages = nearest + Int(keys[nearest] <= token)
      if keys[pages - 1] <= token < keys[pages] { return pages }
    }
  }

  keys.partition_point(key => key <= token)
}

// Where a token would be in a page whose tokens rose evenly from `first` to `next`.
inline fn guess_in_page(first: Token, next: Token, token: Token) -> Int {
  require first <= token < next

  Int((token - first) / ((next - first - 1) / directory_stride + 1))
}

fn search_page(page: [Token], token: Token) -> Bool {
  hint.no_inline()

  // Loading the whole page at once is quicker than waiting for each probe in turn.
  prefetch_all(page)
  at = page.partition_point(listed => listed < token)
  at < page.size and page[at] == token
}
