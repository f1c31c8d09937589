// How a tournament is played: in how many pools, and with what knockout after them.

pub table Pool | title: Str {
  a            | "Pool A"
  b            | "Pool B"
  c            | "Pool C"
  d            | "Pool D"
}

pub type PoolCount = Int where it == 1 or it == 2 or it == 4, "Choose one, two or four pools."

// This is 0 if there's no knockout.
pub type KnockoutSize = Int
  where it == 0 or it == 2 or it == 4 or it == 8, "Choose a knockout of 2, 4 or 8 teams, or none."

pub data Format { pool_count: PoolCount = 1, knockout_size: KnockoutSize = 0 }
  where knockout_size % pool_count == 0, "Four pools can't share a knockout of 2 teams equally."

pub fn Format.pools(self) -> List<Pool> { Pool.all[..@pool_count] }

pub fn Format.has(self, pool: Pool) -> Bool { Int(pool) < @pool_count }

// How many teams go through from each pool.
pub fn Format.places_through(self) -> Int { @knockout_size / @pool_count }

// A tournament that has one pool says nothing of pools.
pub fn Format.name_of(self, pool: Pool) -> Text? {
  if @pool_count > 1 { Text(pool.title) } else { none }
}
