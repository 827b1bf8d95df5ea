// The order in which a player cites clues or makes marks doesn't matter.
pub fn have_same_items<T: Equal>(a: [T], b: [T]) -> Bool {
  claim result == ((every item in a { b.has(item) }) and (every item in b { a.has(item) }))

  a.all(item => b.has(item)) and b.all(item => a.has(item))
}
