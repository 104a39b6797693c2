// What the process's memory limit has room for. README.md gives these rules.
import runtime
import serving

// The bytes that the orders being worked out may use between them, or none if there's no limit.
// Other requests' memory isn't taken off, so waiting for them wouldn't make this any more.
pub fn room_for_orders() -> Size? {
  limit = try runtime.read(:memory_limit)
  lasting = (try runtime.read(:memory_long_lived)) + (try runtime.read(:code_memory))
  max(serving.may_hold(lasting, limit), 0)
}
