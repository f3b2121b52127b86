// What it means for a listing to hold one page of the circulars, or of the proposals, and how
// to build one.

pub const page_size = 100

// Whether these are the first `page_size` keys that belong in a listing, or else all of them.
pub spec fn is_page<K: Copy + Ordered>(keys: [K], belongs: fn(K) -> Bool) -> Bool {
  are_first(page_size, keys, belongs)
}

// Whether these are all the keys that belong, in order.
pub spec fn are_all<K: Copy + Ordered>(keys: [K], belongs: fn(K) -> Bool) -> Bool {
  are_rising(keys) and every key: K { keys.has(key) == belongs(key) }
}

spec fn are_first<K: Copy + Ordered>(limit: Int, keys: [K], belongs: fn(K) -> Bool) -> Bool {
  keys.size <= limit
    and are_rising(keys)
    and (every key in keys { belongs(key) })
    and every key: K {
      if belongs(key) {
        keys.has(key) or (keys.size == limit and keys.last() is some(last) and last < key)
      }
    }
}

pub spec fn are_rising<K: Copy + Ordered>(keys: [K]) -> Bool {
  every i in 0..keys.size {
    every j in 0..i { keys[j] < keys[i] }
  }
}

// The page has this key, or is full and ends before it.
pub spec fn accounts_for<K: Copy + Ordered>(page: [K], key: K) -> Bool {
  page.has(key) or (page.size == page_size and page.last() is some(last) and last < key)
}

// Puts a key in its place, which may push the last one off the page.
pub fn add<K: Copy + Ordered + Owned>(edit page: List<K>, key: K) {
  from key

  proved require page.size <= page_size and are_rising(page)
  claim page.size <= page_size and are_rising(page)
  claim every kept in page { kept == key or (old page).has(kept) }
  claim every other: K {
    if other == key or accounts_for(old page, other) { accounts_for(page, other) }
  }

  if page.has(key) { return }
  page.insert(page.find_where(it => key < it) else page.size, key)
  page.truncate(page_size)
}

pub proof fn page_is_unique<K: Copy + Ordered>(a: [K], b: [K], belongs: fn(K) -> Bool) {
  require is_page(a, belongs), is_page(b, belongs)
  claim a == b

  starts_agree(page_size, a, b, belongs, min(a.size, b.size))
}

pub proof fn whole_is_unique<K: Copy + Ordered>(a: [K], b: [K], belongs: fn(K) -> Bool) {
  require are_all(a, belongs), are_all(b, belongs)
  claim a == b

  starts_agree(max(a.size, b.size), a, b, belongs, min(a.size, b.size))
}

proof fn starts_agree<K: Copy + Ordered>(
  limit: Int,
  a: [K],
  b: [K],
  belongs: fn(K) -> Bool,
  count: Int,
) {
  require are_first(limit, a, belongs), are_first(limit, b, belongs)
  require 0 <= count <= min(a.size, b.size)
  decreases count
  claim every i in 0..count { a[i] == b[i] }

  if count > 0 { starts_agree(limit, a, b, belongs, count - 1) }
}
