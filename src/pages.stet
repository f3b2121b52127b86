// What it means for a listing to hold one page of the circulars.
import ./state { EditionKey }

pub const page_size = 100

// Whether these are the first `page_size` keys that belong in a listing, or else all of them.
pub spec fn is_page(keys: [EditionKey], belongs: fn(EditionKey) -> Bool) -> Bool {
  keys.size <= page_size
    and are_rising(keys)
    and (every key in keys { belongs(key) })
    and every key: EditionKey {
      if belongs(key) {
        keys.has(key) or (keys.size == page_size and keys[page_size - 1] < key)
      }
    }
}

pub spec fn are_rising(keys: [EditionKey]) -> Bool {
  every i in 0..keys.size {
    every j in 0..i { keys[j] < keys[i] }
  }
}

pub proof fn page_is_unique(a: [EditionKey], b: [EditionKey], belongs: fn(EditionKey) -> Bool) {
  require is_page(a, belongs), is_page(b, belongs)
  claim a == b

  starts_agree(a, b, belongs, min(a.size, b.size))
}

proof fn starts_agree(
  a: [EditionKey],
  b: [EditionKey],
  belongs: fn(EditionKey) -> Bool,
  count: Int,
) {
  require is_page(a, belongs), is_page(b, belongs), 0 <= count <= min(a.size, b.size)
  decreases count
  claim every i in 0..count { a[i] == b[i] }

  if count > 0 { starts_agree(a, b, belongs, count - 1) }
}
