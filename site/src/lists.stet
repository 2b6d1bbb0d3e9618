// Like `items.has(item)`, for claims about values that hold floats, where `==` isn't exact.
pub spec fn is_among<T: Exact>(item: T, items: [T]) -> Bool {
  any other in items { identical(other, item) }
}
