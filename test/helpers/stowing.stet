// Stows a load for any test or script that doesn't care where it goes.
import /src/hull { Hold, Tons }
import /src/lading { Stowage }

// Shares a load evenly between all twelve holds, with the odd tons on the centreline.
pub fn spread(tons: Int) -> Stowage {
  Map.of(Hold.all, hold => (hold, Tons(tons / 12 + if hold == :upper_2 { tons % 12 } else { 0 })))
}
