// Grain for the other tests.
import ./grain { Crop, Grain, Kg, Layer, Percent, Ticket }

pub fn load(delivery: Ticket, kg: Kg, moisture: Percent = 14, crop: Crop = "corn") -> Layer {
  Layer { grain: Grain { delivery, crop, moisture, damage: 0 }, kg }
}
