// The orders that the allocator ranks apps in. Each is named for the app that comes first, by its
// cores and then by what it's owed. Ties go in order of arrival.

import ./ranking { Entry }

// Only differences in what's owed matter, so a ranking may count it from any starting point.
type RelativeTicks = Int where it >= -Int.max_value()

pub data Rank { app: Size, cores: Size, owed: RelativeTicks, arrival: Int }

pub fn Rank.fewest_cores_most_owed(self) -> Entry {
  Entry { key: @app, major: u64(@cores), minor: -@owed, arrival: @arrival }
}

pub fn Rank.most_cores_least_owed(self) -> Entry {
  Entry { key: @app, major: most_first(@cores), minor: @owed, arrival: @arrival }
}

pub fn Rank.most_cores_most_owed(self) -> Entry {
  Entry { key: @app, major: most_first(@cores), minor: -@owed, arrival: @arrival }
}

fn most_first(cores: Size) -> u64 { u64.max_value() - u64(cores) }
