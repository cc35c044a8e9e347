// Helpers that several modules' tests share.
import ./chart { Port }
import ./hull { Hold, Tons }
import ./lading { Stowage }
import ./market { Commodity, Offer }

// A load from Saltwick that pays 10 crowns a ton.
pub fn load_for(destination: Port, tons: Tons, commodity: Commodity = :iron_ore) -> Offer {
  id = "{tons}-{commodity}-{destination}"
  Offer { id, commodity, tons, origin: :saltwick, destination, freight: 10 * tons }
}

pub fn stow(parts: [(Hold, Tons)]) -> Stowage { Map.of_pairs(parts) }
