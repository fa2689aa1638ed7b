// Reads valgrind's trace of batches.stet, and checks which of the list's slots each batch stored
// in. A line of the trace is L for a load, S for a store or M for both, then an address and a size.

import io

// Nothing else is read this often, since whatever else the loop reads, it reads on every pass.
pub const reads_of_first = 131
pub const reads_of_second = 69

const slot_bytes = 8

fn number(digits: Str?, radix: Int = 10) -> Int {
  Int(digits?.parse_digits(radix) else panic("a line of the trace is damaged"))
}

// The start and end of an access such as "4a2c0,8".
fn addresses(access: Str) -> (Int, Int) {
  (address, size) = access.cut(',')
  start = number(address, 16)
  (start, start + number(size))
}

fn find_slots(loads: Map<Int, Int>) -> Int {
  [start] = loads.keys().filter(at => {
    loads[at] == reads_of_first and loads.get(at + slot_bytes) == reads_of_second
  }) else panic("the trace doesn't show where the slots are")

  start
}

fn compare(name: Str, stored: Set<Int>, expected: Set<Int>) {
  if stored.difference(expected).keys().min() is some(slot) {
    panic("{name}: slot {slot} was stored in, and needed nothing")
  }

  if expected.difference(stored).keys().min() is some(slot) {
    panic("{name}: the trace has no store in slot {slot}")
  }
}

fn main() {
  var loads = Map<Int, Int>(), base = 0, capacity = 0
  var name = "", stored = Set<Int>(), expected = Set<Int>()
  for line in io.read_stdin().utf8_lossy().split('\n') {
    (kind, after) = line.trim_start().cut(' ')
    rest = after else ""
    match kind {
      "find" => {
        capacity = number(rest)
        loads.clear()
      }
      "L" => loads.increment(addresses(rest).0)
      "found" => base = find_slots(loads)
      "start" => {
        name = rest
        stored.clear()
        expected.clear()
      }
      "S" | "M" => {
        (start, end) = addresses(rest)
        for at in max(start, base)..min(end, base + capacity * slot_bytes) {
          _ = stored.add((at - base) / slot_bytes)
        }
      }
      "expect" => {
        (start, end) = rest.cut_text("..")
        for slot in number(start)..number(end) { _ = expected.add(slot) }
      }
      "check" => compare(name, stored, expected)
      "end" => return
      else => {}
    }
  }

  panic("the trace was cut short")
}
