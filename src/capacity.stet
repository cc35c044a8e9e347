// How many players the server's memory has room for. The numbers come from slow/flood.sh, and
// README.md gives them to whoever runs the game.
import runtime
import server/config
import server/saved_state

const megabyte = 1 << 20

// With less than 112 MB, the library sets none aside for logins.
const least_mb = 128

// Under a flood of retry keys, the disk's caches and indexes take about 40% of memory, and joins
// fail from 70%. These accounts fit in between.
const reserved_mb = 44
const accounts_per_mb = 24

// The most that the library can count.
const unlimited: saved_state.Count = 1_000_000_000

pub fn check_memory() {
  if runtime.read(:memory_limit) is some(memory) and memory < least_mb * megabyte {
    fail config.invalid("STET_MEMORY", "the game needs at least {least_mb}M of memory")
  }
}

pub fn max_accounts() -> saved_state.Count {
  accounts_for(runtime.read(:memory_limit) else return unlimited)
}

fn accounts_for(memory: Int) -> saved_state.Count {
  ((memory / megabyte - reserved_mb) * accounts_per_mb).clamp(0, unlimited)
}

expect accounts_for(128 * megabyte) == 2016 and accounts_for(256 * megabyte) == 5088
