// The limits that keep a crowd or a flood from closing the game: the least memory, how many
// accounts and retry keys it takes, and how long work waits while memory is short. slow/flood.sh
// tries them at full size, and README.md gives them to whoever runs the game.
import runtime
import tasks
import server/config
import server/saved_state

const megabyte = 1 << 20

// ## Memory

// With less than 112 MB, the library sets none aside for logins.
const least_mb = 128

pub fn check_memory() {
  if runtime.read(:memory_limit) is some(memory) and memory < least_mb * megabyte {
    fail config.invalid("STET_MEMORY", "the game needs at least {least_mb}M of memory")
  }
}

// ## Accounts

// Under a flood of retry keys, the disk's caches and indexes take about 40% of memory, and joins
// fail from 70%. These accounts fit in between.
const reserved_mb = 44
const accounts_per_mb = 24

// The most that the library can count.
const unlimited: saved_state.Count = 1_000_000_000

pub fn max_accounts() -> saved_state.Count {
  accounts_for(runtime.read(:memory_limit) else return unlimited)
}

fn accounts_for(memory: Int) -> saved_state.Count {
  ((memory / megabyte - reserved_mb) * accounts_per_mb).clamp(0, unlimited)
}

expect accounts_for(128 * megabyte) == 2016 and accounts_for(256 * megabyte) == 5088

// ## Retry keys

// Each key keeps its reply on the disk, and a reply is the whole ship.
pub const key_lifetime = 24h
pub const max_keys_per_player = 1000

// ## Waiting for memory

pub const longest_join_wait = 10s
const longest_order_wait = 2s

// What's bound for the disk is in memory until it has been written and merged. So while memory is
// short, an order with a retry key gives the disk time to catch up, and leaves the rest to others.
pub fn pace_retry_keys() {
  spare = 2 * megabyte
  if config.has_memory_for_growth(spare) { return }
  _ = wait_for_memory(Clock.monotonic() + longest_order_wait, spare)
}

// Returns whether, by the deadline, memory is under 70% with this much to spare.
pub fn wait_for_memory(deadline: MonotonicTime, spare: Int = 0) -> Bool {
  while Clock.monotonic() < deadline and tasks.sleep(100ms) is :woke {
    if config.has_memory_for_growth(spare) { return true }
  }

  false
}
