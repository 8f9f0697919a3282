// Runs a test on every combination of its settings, and gives each run a seed of its own. The seeds
// are fixed, so the rare cases that they draw are always tried.

// The number of this run's combination, among those of the settings so far.
pub type Grid { combination: Int, combinations: Int }

pub fn Grid.new() -> Grid { Grid { combination: 0, combinations: 1 } }

// Tries each choice with every choice of the other settings. One that's listed twice is tried twice
// as often.
pub fn Grid.each<T: Copy>(edit self, choices: [T]) -> T {
  at = each(0..choices.size)
  @combination += at * @combinations
  @combinations *= choices.size
  choices[at]
}

// Tries each combination with so many seeds. This comes after all of the settings.
pub fn Grid.seeds(self, count: Int) -> u64 { u64(@combination + each(0..count) * @combinations) }
