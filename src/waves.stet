// The operator's settings for waves, and who is chosen for one.
import ./clock { Time }
import ./orders { Name }

pub type WaveSize = Int where 1 <= it <= 1_000_000
pub type WaveSeconds = Int where 1 <= it <= 86_400
pub type LeadSeconds = Int where 0 <= it <= 86_400

// What the operator chose at startup.
pub data Setup { wave_size: WaveSize, wave_seconds: WaveSeconds, lead_seconds: LeadSeconds }

// A courier whom the order fits.
pub data Candidate { name: Name, detour: Int, waiting_since: Time }

pub spec fn has_no_repeats(candidates: [Candidate]) -> Bool {
  every later in 0..candidates.size {
    every earlier in 0..later { candidates[earlier].name != candidates[later].name }
  }
}

// Returns the `count` candidates with the smallest detours. A tie goes to whoever has waited
// longest.
pub fn best_few(candidates: [Candidate], count: Size) -> List<Candidate> {
  claim result.size == min(count, candidates.size)
  claim every chosen in result { candidates.has(chosen) }

  claim if result.size < count {
    every candidate in candidates { result.has(candidate) }
  }

  claim if has_no_repeats(candidates) { has_no_repeats(result) }

  // Nobody is passed over for someone who needs a longer detour.
  claim every candidate in candidates {
    result.has(candidate) or every chosen in result { chosen.detour <= candidate.detour }
  }

  var ranked = candidates.sorted_by(each => (each.detour, each.waiting_since))
  ranked.truncate(count)
  ranked
}

test "a tie goes to the courier who has waited longest" {
  candidates = [
    Candidate { name: "ann", detour: 60, waiting_since: 9 },
    Candidate { name: "bo", detour: 61, waiting_since: 1 },
    Candidate { name: "cy", detour: 60, waiting_since: 5 },
    Candidate { name: "di", detour: -5, waiting_since: 9 },
  ]
  expect best_few(candidates, 2).map(each => each.name) == ["di", "cy"]
  expect best_few(candidates, 9).size == 4
}
