// Figures about the whole migration, for the page to show.
import ./flock { full_strength }
import ./shirkers
import ./sky { Sky }

pub const band_count = 25

// `bands` counts the birds in each equal range of strength, from the weakest up.
pub data Census {
  birds: Int,
  percent_in_wakes: Int,
  longest_line: Int,
  shirkers: Int,
  refusals: Int,
  names_cleared: Int,
  bands: List<Int>,
}

pub fn Census.of(sky: Sky) -> Census {
  Census {
    birds: sky.birds.size,
    percent_in_wakes: sky.flock.helpers.count(helper => helper is not none) * 100
      / max(sky.birds.size, 1),
    longest_line: sky.skeins.map(skein => skein.line.size()).max() else 0,
    shirkers: shirkers.count(sky),
    refusals: sky.refusals,
    names_cleared: sky.reputations.cleared,
    bands: bands_of(sky.flock.strengths),
  }
}

// Whether the flock can take any more shirkers.
pub fn Census.has_room(self) -> Bool { @shirkers < shirkers.most_shirkers }

fn bands_of(strengths: [flock.Strength]) -> List<Int> {
  var bands = List.filled(band_count, 0)
  for strength in strengths {
    bands[min(strength * band_count / full_strength, band_count - 1)] += 1
  }

  bands
}
