// The solver's counters all grow through here, so that a claim can set their overflow aside.

pub fn plus(count: Int, more: Int) -> Int {
  count.checked_add(more) else panic("no run lasts long enough to fill a 64-bit counter")
}
